// The two curators, who watch from either end of the hall, and what each of them imagines.
import ./camera { Camera }
import ./drawing { Flesh, PlacedBone }
import ./pose { diagram_pose }
import ./session
import ./setup { Color }

pub view Curator(color: Color) {
  live side = session.setup.side_of(color)
  live mood: HtmlName = match session.winner {
    some(winner) => if winner == @side { "cheering" } else { "crushed" }
    none => if session.game.turn() == @side { "pointing" } else { "waiting" }
  }

  // Each is drawn facing right, so the red one is a mirror image.
  <g
    class="figure {color.style} {@mood}"
    transform={if color == :blue { "translate(-400 22)" } else { "translate(400 22) scale(-1 1)" }}
    aria-hidden="true"
  >
    <ellipse class="shadow" rx="30" ry="5"/>
    <path class="trousers" d="M-8-44V-4h8M8-44V-4h9"/>
    <g class="torso">
      <path class="arm far" d="M0-94v38"/>
      <path class="coat" d="M-14-100Q0-108 14-100L21-38Q0-32-22-38Z"/>
      <path class="collar" d="M2-104L14-100L10-80Z"/>
      <g class="head">
        <circle class="face" cx="3" cy="-119" r="15"/>
        if color == :blue {
          <path
            class="hair"
            d="M-12-113C-19-136 12-143 18-125Q2-130-3-116ZM-14-143a8 8 0 1 0 .1 0Z"
          />
        } else {
          <path class="hair" d="M-12-126Q-2-126-3-115Q8-108 18-113Q17-92 6-92Q-16-106-12-126Z"/>
        }
        <path class="spectacles" d="M-2-122H7a5 5 0 1 0 0-.1"/>
      </g>
      <path class="arm near" d="M0-94v38"/>
    </g>
  </g>
}

// Before the first move, both creatures hover round the bare hips, back to back.
pub view Daydreams(camera: Camera) {
  for color in Color.all key color.name {
    placed = diagram_pose(session.game.creature(session.setup.side_of(color))).placed()
    <g
      class="daydream {color.style}"
      transform="{camera.transform()} scale({if color == :blue { 1 } else { -1 }} 1)"
    >
      <Flesh placed={placed}/>
      for piece, it in placed key piece { <PlacedBone placed={it}/> }
    </g>
  }
}
