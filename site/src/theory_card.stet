// A curator's public diagram, with the bones that the mount matches filled in.
import ./drawing { Flesh, PlacedBone }
import ./game { Side }
import ./matches
import ./pose { bounds, diagram_pose }
import ./reading { reading_of }
import ./session

pub view TheoryCard(side: Side) {
  live creature = session.game.creature(side)
  live placed = diagram_pose(@creature).placed()
  live now = session.reading(side)
  live shown = if session.preview is some(move) {
    reading_of(session.game.after(move), side)
  } else {
    @now
  }

  <section
    class="theory {session.setup.style_of(side)}"
    class.to-move={session.winner is none and session.game.turn() == side}
    aria-label="The theory of the {@creature.nickname}"
  >
    <header>
      <div>
        <p class="curator">{session.setup.name_of(side)}</p>
        <h2>{@creature.nickname}</h2>
        if session.debate is some(debate) {
          <p class="running">
            <span class="first-score">"First game {debate.first_score(side)}"</span>
            <strong class="total">"Total {debate.total(session.game, side)}"</strong>
          </p>
        }
      </div>
      <p class="score">
        if session.preview is not none { <span class="gain">"+{@shown.score - @now.score}"</span> }
        <strong>"{@now.score}"</strong>
        <span class="sr-only">" points"</span>
      </p>
    </header>
    <svg
      viewBox={bounds(@placed).padded(16.0).view_box()}
      role="img"
      aria-label="Diagram of the {@creature.nickname}. {@creature.description()}"
    >
      <Flesh placed={@placed}/>
      for piece, it in @placed key piece {
        <PlacedBone
          placed={it}
          data-tip={it.bone.label}
          class="fit-{@shown.fits[piece].name}"
          class.changing={@shown.fits[piece] != @now.fits[piece]}
          class.sought={
            session.held == it.bone and @now.fits[piece] != :exact and session.preview is none
          }
        />
      }
    </svg>
    <ul class="tally">
      <li class="fit-exact">"{@now.count(:exact)} exact × {matches.exact_points}"</li>
      <li class="fit-stand_in">
        "{@now.count(:stand_in).with_noun("stand-in", "stand-ins")} × {matches.stand_in_points}"
      </li>
      <li class="fit-missing">"{@now.count(:missing)} missing"</li>
    </ul>
  </section>
}
