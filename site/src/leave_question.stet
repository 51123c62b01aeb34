// The question that's asked before bringing a beast back abandons the game on the mount.
import widgets/dialog
import ./session
import ./wording { abandon_warning }

type Answer = awaited | agreed | declined
var answer = Answer.declined

pub fn agrees_to_leave() -> Bool {
  @answer = :awaited
  await until @answer != :awaited
  @answer == :agreed
}

// dialog.confirm's words are fixed, and these have to follow a game that goes on behind them.
// Page draws it, to keep it outside the wall's dialog. In there its focusin events would bubble up,
// and that dialog would forget which beast to give the focus back to.
pub view LeaveQuestion() {
  live warning = session.stake().map(it => abandon_warning("Bringing a beast back", it))

  if @answer != :awaited { return }
  <dialog.AlertDialog
    class="confirm"
    aria-labelledby="question"
    aria-describedby="warning"
    on.close={@answer = :declined}
  >
    <h2 id="question">"Leave the game that's on the mount?"</h2>
    <p id="warning" aria-live="polite">{@warning else "This game has now finished."}</p>
    <div class="confirm-buttons">
      <button autofocus on.click={@answer = :declined}>"Cancel"</button>
      <button
        class={if @warning is none { "primary" } else { "danger" }}
        on.click={@answer = :agreed}
      >
        "Bring it back"
      </button>
    </div>
  </dialog.AlertDialog>
}
