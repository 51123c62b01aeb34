// The rules, in a dialog.
import widgets/dialog
import ./matches { exact_points, stand_in_points }

pub view HowToPlay(on.close) {
  <dialog.Dialog class="reading-dialog" aria-label="The rules" on.close={on.close()}>
    <h2 tabindex="-1" autofocus>"How to play"</h2>
    <p>"The museum has one crate of bones, and two curators who can't agree on what it was."</p>
    <ol>
      <li>
        <strong>"Take turns to attach a bone. "</strong>
        "A ● ball fits a round socket, and a ◆ peg fits a diamond. "
        "That's the only limit, so a skull makes a perfectly good foot."
      </li>
      <li>
        <strong>"Both diagrams score every bone, "</strong>
        "whoever attached it. Counting outward from the hips, the very bone that a diagram shows "
        "earns {exact_points}, and a stand-in earns {stand_in_points}. "
        "A bone that a diagram has no place for earns nothing."
      </li>
      <li>
        <strong>"Directions don't matter. "</strong>
        "Each theory reads the branches in whatever way suits it best, so your tail may be your "
        "rival's neck. The buttons above the mount show how each one sees it."
      </li>
      <li>
        <strong>"Play dirty. "</strong>
        "End a promising neck with a hoof, or waste the last skull."
      </li>
      <li>
        <strong>"When nothing else fits, "</strong>
        "the higher score names the beast. A tie goes to whoever moved second."
      </li>
    </ol>
    <footer><button class="primary" on.click={on.close()}>"Got it"</button></footer>
  </dialog.Dialog>
}
