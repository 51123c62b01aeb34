// The winner's label, which the beast carries out on a pole.
import ./camera { Frame }
import ./game { Side }
import ./point { Point }
import ./session
import ./viewing

const width = 340.0
const height = 98.0

pub view Placard(side: Side, hips: Point, frame: Frame) {
  creature = session.game.creature(side)
  scale = min(1.0, frame.floor * 0.26 / height)
  half = width * scale / 2.0
  middle = hips.x.clamp(half + 8.0, frame.width - half - 8.0)

  // It rides up and down with the hips.
  top = 14.0 + (hips.y - viewing.resting.camera.hips.y) / 2.0

  <g class="placard {session.setup.style_of(side)}">
    <path class="pole" d="M{hips.svg()}V{top + 20.0}"/>
    <g transform="translate({middle} {top}) scale({scale})">
      <rect class="board" x={-width / 2.0} width={width} height={height} rx="7"/>
      <rect
        class="border"
        x={6.0 - width / 2.0}
        y="6"
        width={width - 12.0}
        height={height - 12.0}
        rx="3"
      />
      <text class="nickname" y="38">{creature.nickname}</text>
      <text class="latin" y="61">{creature.latin}</text>
      <text class="credit" y="82">"Identified by {session.setup.name_of(side)}"</text>
    </g>
  </g>
}
