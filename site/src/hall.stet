// The scenery. It's drawn about the foot of the mount, so the floor is at y = 0.

pub view Hall() {
  <defs>
    <radialGradient id="spotlight">
      <stop offset="0" stop-color="#ffe9b0" stop-opacity="0.2"/>
      <stop offset="1" stop-color="#ffe9b0" stop-opacity="0"/>
    </radialGradient>
  </defs>
  <rect class="wall" x="-1500" y="-1500" width="2300" height="1500"/>
  for bay in -4..=2 {
    <g transform="translate({bay * 320} 0)">
      <path class="window" d="M-70-130V-360A70 70 0 0 1 70-360V-130Z"/>
      <path class="glazing" d="M0-430V-130M-70-360H70M-70-245H70"/>
      <path class="pilaster" d="M140 0V-1500H180V0Z"/>
      <rect class="panel" x="-120" y="-66" width="240" height="46"/>
    </g>
  }
  <path class="rail" d="M-1500-86H800"/>
  <ellipse fill="url(#spotlight)" cy="-190" rx="520" ry="340"/>
  <rect class="boards" x="-1500" width="2300" height="200"/>
  <path class="seams" d="M-1500 12H800M-1500 28H800M-1500 47H800"/>
  <ellipse class="pool" cy="16" rx="300" ry="15"/>
}
