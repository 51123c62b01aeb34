// The lines under the mount: what just happened, and what to do next.
import ./session
import ./viewing
import ./wording { debate_verdict, game_verdict, remark }

const opening = "One crate of bones, and two theories. Make the fossil look more like yours."

pub view Caption(on.play_again) {
  <div class="caption {session.setup.style_of(session.winner else session.game.turn())}">
    <div role="status">
      <p class="prompt">{first_line()}</p>
      if session.winner is not none and session.debate is some(debate) {
        <p class="debate">
          {debate_verdict(debate, session.game, session.setup)}
          if session.is_uncounted { " This finish isn't counted." }
        </p>
      }
      <p class="remark">
        if viewing.is_walking_out and session.winner is some(side) {
          "The {session.game.creature(side).nickname}. {session.game.creature(side).habits}"
        } else if session.held is not none
            and session.game.mount.moves.size < 2
            and not session.offers.is_empty() {
          "Each tag shows the points that the blue theory and the red one would gain."
        } else {
          {remark(session.game, session.setup) else opening}
        }
      </p>
    </div>
    if session.winner is not none { <Afterward on.play_again={on.play_again()}/> }
  </div>
}

view Afterward(on.play_again) {
  <div class="afterward">
    if viewing.is_walking_out {
      <button on.click={viewing.look_through(none)}>"Back to the mount"</button>
    } else {
      <button on.click={viewing.walk_out()}>"Let it walk"</button>
    }
    <button class.primary={not session.offers_return} on.click={on.play_again()}>
      "Play again"
    </button>
    if session.offers_return {
      <button
        class="primary"
        on.click={
          session.begin_return()
          Window.focus("crate")
        }
      >
        "Play the return"
      </button>
    }
  </div>
}

fn first_line() -> Text {
  if session.winner is some(side) {
    (high, low) = (session.reading(side).score, session.reading(side.other()).score)
    return game_verdict(session.setup.name_of(side), high, low)
  }

  name = session.setup.name_of(session.game.turn())
  if session.is_rivals_turn { return "{name} is rummaging in the crate…" }

  whose = if session.setup.rival is none { "{name}'s move." } else { "Your move." }
  bone = session.held else return "{whose} Pick a bone from the crate."
  if session.offers.is_empty() {
    socket = if bone.plug == :ball { "● ball" } else { "◆ peg" }
    return "The {bone.name} needs a {socket} socket, and none is free."
  }

  if session.hinted is not none { return "{whose} Try the {bone.name} at the star." }
  "{whose} Choose a socket for the {bone.name}."
}
