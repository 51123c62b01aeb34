// The dialog that Escaped opens, which shows the standings and the wall.
import widgets/dialog
import ./drawing { Portrait }
import ./interpretation { theory_pose }
import ./leave_question { agrees_to_leave }
import ./record { BeastId, Record }
import ./session
import ./standings_table { StandingsTable }
import ./viewing
import ./wall { wall_size }
import ./wording { debate_verdict, poster_verdict }

pub view WallDialog(on.close) {
  // The beast whose button has the focus, or had it before the question did. Two focusin handlers
  // keep this: a poster's sets it, and the dialog's clears it when anything else in there gets the
  // focus. A focusout wouldn't do, since the focus also leaves a poster for the question.
  var focused_beast: BeastId? = none

  // A game may finish at any time, in this tab or another, and so change the wall.
  task keep_focus {
    run while not bring_back.running
    restart on session.wall

    beast = @focused_beast else return
    at = session.wall.find_where(it => it.beast_id() == beast)
    Window.focus(if at is some(it) { "poster-{it}" } else { "wall-heading" })
  }

  action bring_back(poster: Record) {
    skip if running

    if session.stake() is not none and not await agrees_to_leave() { return }
    session.bring_back(poster)
    viewing.encore()
    on.close()
  }

  <dialog.Dialog
    class="wide-dialog"
    aria-label="Escaped beasts"
    on.close={on.close()}
    on.focusin={@focused_beast = none}
  >
    <h2 id="wall-heading" tabindex="-1" autofocus>"Last seen leaving the building"</h2>
    <StandingsTable/>
    <h3>"The wall"</h3>
    if session.wall.is_empty() {
      <p>"Nothing has escaped yet. Finish a skeleton, and its picture will hang here."</p>
    } else {
      <p>"This browser keeps your latest {wall_size} beasts."</p>
    }
    <ul>
      for at, poster in session.wall key poster.beast_id() {
        <Poster
          poster={poster}
          id="poster-{at}"
          on.click={bring_back(poster)}
          on.focusin={
            @focused_beast = poster.beast_id()

            // Otherwise the dialog's handler would run next, and clear it.
            event.stop_propagation()
          }
        />
      }
    </ul>
    <footer><button class="primary" on.click={on.close()}>"Close"</button></footer>
  </dialog.Dialog>
}

view Poster(poster: Record, ...button) {
  live game = poster.game()

  side = @game.winner() else return

  nickname = @game.creature(side).nickname
  verdict = poster_verdict(poster.setup.name_of(side), @game.score(side), @game.score(side.other()))

  <li class="poster {poster.setup.style_of(side)}">
    <Portrait placed={theory_pose(@game, side).placed()}/>
    <strong>{nickname}</strong>
    <span>{verdict}</span>
    if poster.debate() is some(debate) {
      <p class="debate">{debate_verdict(debate, @game, poster.setup)}</p>
    }
    <small>"Not a {@game.creature(side.other()).nickname}"</small>
    <button class="primary" aria-label="Bring it back: {nickname}, {verdict}" ...>
      "Bring it back"
    </button>
  </li>
}
