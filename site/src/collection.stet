// The beasts that have walked out so far.
import widgets/dialog
import ./drawing { Portrait }
import ./interpretation { theory_pose }
import ./record { Record, shelf_size }
import ./remarks { debate_verdict }
import ./session
import ./standings_table { StandingsTable }
import ./viewing

pub view Collection(on.close) {
  action bring_back(poster: Record) {
    skip if running

    if session.abandon_warning("Bringing a beast back") is some(detail) {
      question = "Leave the game that's on the mount?"
      if not await dialog.confirm(
        question,
        detail: detail,
        accept: "Bring it back",
        is_destructive: true,
      ) {
        return
      }
    }

    session.bring_back(poster)
    viewing.encore()
    on.close()
  }

  <dialog.Dialog class="wide-dialog" aria-label="Escaped beasts" on.close={on.close()}>
    <h2 tabindex="-1" autofocus>"Last seen leaving the building"</h2>
    <StandingsTable/>
    <h3>"The wall"</h3>
    if session.escaped.is_empty() {
      <p>"Nothing has escaped yet. Finish a skeleton, and its picture will hang here."</p>
    } else {
      <p>"This browser keeps your latest {shelf_size} beasts."</p>
    }
    <ul>
      for at, record in session.escaped key at {
        <Poster record={record} on.bring_back={bring_back(record)}/>
      }
    </ul>
    <footer><button class="primary" on.click={on.close()}>"Close"</button></footer>
  </dialog.Dialog>
}

view Poster(record: Record, on.bring_back) {
  live game = record.game()

  side = @game.winner() else return

  (high, low) = (@game.score(side), @game.score(side.other()))
  margin = if high == low { "the tie at {high}" } else { "{high} to {low}" }
  nickname = @game.creature(side).nickname
  verdict = "{record.setup.name_of(side)} won {margin}"

  <li class="poster {record.setup.style_of(side)}">
    <Portrait placed={theory_pose(@game, side).placed()}/>
    <strong>{nickname}</strong>
    <span>{verdict}</span>
    if record.debate() is some(debate) {
      <p class="debate">{debate_verdict(debate, @game, record.setup)}</p>
    }
    <small>"Not a {@game.creature(side.other()).nickname}"</small>
    <button
      class="primary"
      aria-label="Bring it back: {nickname}, {verdict}"
      on.click={on.bring_back()}
    >
      "Bring it back"
    </button>
  </li>
}
