import ./likeness { best_match }
import ./tree { tree_of }

test "every diagram fits together and has 16 bones, so each theory can reach 48 points" {
  for creature in Creature.all {
    diagram = tree_of(creature.diagram())
    expect creature.parts().size == 16 and best_match(diagram, diagram).score == 48
  }
}

test "no skeleton could satisfy two theories" {
  for one in Creature.all {
    for other in Creature.all.filter(it => it != one) {
      expect best_match(tree_of(one.diagram()), tree_of(other.diagram())).score <= 38
    }
  }
}

test "a diagram can be read aloud" {
  expect Creature.goose.description()
    .starts_with("From the hips, body: ribcage. From the ribcage, neck: taper, shin, beak. ")
}
