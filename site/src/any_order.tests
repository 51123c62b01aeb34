import ./helpers { built, grown, put }
import ./likeness { best_match }
import ./tree { tree_of }

test "a skeleton that's built in another order is a copy, so the proofs apply to it" {
  one = tree_of(built([put(:thigh, 0, 0), put(:claw, 1, 0), put(:spine, 0, 1), put(:thigh, 3, 0)]))
  other =
    tree_of(built([put(:spine, 0, 3), put(:thigh, 0, 1), put(:thigh, 1, 0), put(:claw, 2, 0)]))
  (there, back) = (best_match(one, other), best_match(other, one))
  claim is_copy(there, one, other) and is_copy(back, other, one)
}

test "a skeleton has a copy in itself once it has more bones" (picks: [u8; 9]) {
  (small, large) = (tree_of(grown(picks[..6], 9)), tree_of(grown(picks, 9)))
  found = best_match(small, large)
  claim is_copy(found, small, large)
}
