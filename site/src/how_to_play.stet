// The rules, in a dialog.
import widgets/dialog
import ./matches { exact_points, stand_in_points }

pub view HowToPlay(on.close) {
  <dialog.Dialog class="reading-dialog" aria-label="The rules" on.close={on.close()}>
    <h2 tabindex="-1" autofocus>"How to play"</h2>
    <p>"The museum has one crate of bones, and two curators who can't agree on what it was."</p>
    <ol>
      <li>
        <strong>"Take turns to attach a bone. "</strong>
        "A ● ball fits a round socket, and a ◆ peg fits a diamond. "
        "That's the only limit, so a skull makes a perfectly good foot."
      </li>
      <li>
        <strong>"Both diagrams score every bone, "</strong>
        "whoever attached it. Counting outward from the hips, the very bone that a diagram shows "
        "earns {exact_points}, and a stand-in earns {stand_in_points}. "
        "A bone that a diagram has no place for earns nothing."
      </li>
      <li>
        <strong>"Directions don't matter. "</strong>
        "Each theory reads the branches in whatever way suits it best, so your tail may be your "
        "rival's neck. The buttons above the mount show how each one sees it."
      </li>
      <li>
        <strong>"Play dirty. "</strong>
        "End a promising neck with a hoof, or waste the last skull."
      </li>
      <li>
        <strong>"When nothing else fits, "</strong>
        "the higher score names the beast. A tie goes to whoever moved second."
      </li>
    </ol>
    <h3>"Debates"</h3>
    <ul>
      <li>
        <strong>"Argue both sides. "</strong>
        "After a game, press Play the return. You exchange creatures, and whoever moved second "
        "starts. The two games make a debate: the larger total wins it, and equal totals draw."
      </li>
      <li>
        <strong>"Only the first finish counts "</strong>
        "in the standings, under Escaped. A win is marked \"with help\" if Hint or Take back was "
        "used in either game. Take back goes no further than the start of the return."
      </li>
    </ul>
    <h3>"Good to know"</h3>
    <ul>
      <li>
        "There's one saved game, from whichever tab was played in last. Opening a new crate "
        "abandons an unfinished game or debate."
      </li>
      <li>
        "Under Escaped, Bring it back puts a poster's game on the mount, and its beast walks out "
        "again. You can then pose it, take back its ending, or play a single game's return. "
        "It asks first if that would abandon an unfinished game or debate."
      </li>
      <li>"If you take back an ending and finish again, the new beast replaces the old one."</li>
      <li>"The creatures aren't evenly matched, which a debate makes up for."</li>
      <li>"If several matches are as good, a card shows any one of them."</li>
    </ul>
    <footer><button class="primary" on.click={on.close()}>"Got it"</button></footer>
  </dialog.Dialog>
}
