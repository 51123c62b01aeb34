// The scenery. It's drawn about the foot of the mount, so the floor is at y = 0.

pub view Hall() {
  <defs>
    <radialGradient id="spotlight">
      <stop offset="0" stop-color="#ffe9b0" stop-opacity="0.2"/>
      <stop offset="1" stop-color="#ffe9b0" stop-opacity="0"/>
    </radialGradient>
  </defs>
  <rect class="wall" x="-1500" y="-1500" width="2300" height="1500"/>
  for bay in -4..=1 {
    <g transform="translate({bay * 320} 0)">
      <path class="window" d="M-70-130V-360A70 70 0 0 1 70-360V-130Z"/>
      <path class="glazing" d="M0-430V-130M-70-360H70M-70-245H70"/>
      <path class="pilaster" d="M140 0V-1500H180V0Z"/>
      <rect class="panel" x="-120" y="-66" width="240" height="46"/>
    </g>
  }
  <path class="rail" d="M-1500-86H800"/>
  <ellipse fill="url(#spotlight)" cy="-190" rx="520" ry="340"/>
  <rect class="boards" x="-1500" width="2300" height="200"/>
  <path class="seams" d="M-1500 12H800M-1500 28H800M-1500 47H800"/>
  <ellipse class="pool" cy="16" rx="300" ry="15"/>
  <g transform="translate(640 -270)">
    <rect class="exit" x="-70" y="-24" width="140" height="48" rx="6"/>
    <text class="exit-word" y="9" aria-hidden="true">"EXIT →"</text>
  </g>
  <path class="portico" d="M770 0V-26H782V-1500H858V-26H870V0Z"/>
  <path class="fluting" d="M801-34V-1500M820-34V-1500M839-34V-1500"/>
}

// What's outside. Far things slide by more slowly than the pavement does.
pub view Street(distance: F64) {
  <defs>
    <linearGradient id="dusk" gradientUnits="userSpaceOnUse" x1="0" y1="-480" x2="0" y2="0">
      <stop offset="0" stop-color="#0f1733"/>
      <stop offset="0.65" stop-color="#2c2c58"/>
      <stop offset="1" stop-color="#7b5068"/>
    </linearGradient>
  </defs>
  <rect fill="url(#dusk)" x="-1500" y="-1500" width="3000" height="1500"/>
  for star in 0..70 {
    <circle
      class="star"
      cx={star * 397 % 1500 - 750}
      cy={-170 - star * star * 61 % 520}
      r={0.8 + F64(star % 3) * 0.5}
    />
  }
  <circle class="moon" cx="335" cy="-375" r="36"/>
  <g transform="translate({-distance * 0.35} 0)">
    for house in 0..22 {
      (x, height) = (house * 84 - 400, 70 + house * house * 37 % 110)
      <rect class="house" x={x} y={-height} width="78" height={height}/>
      <rect class="lit" x={x + 12 + house * 17 % 40} y={18 - height} width="9" height="13"/>
    }
  </g>
  <g transform="translate({-distance} 0)">
    <rect class="pavement" x="800" width="2000" height="200"/>
    for slab in 0..18 { <path class="joint" d="M{900 + slab * 90} 0l-26 60"/> }
    for x in [1010, 1600] {
      <g transform="translate({x} 0)">
        <circle fill="url(#spotlight)" cy="-232" r="120"/>
        <path class="lamp-post" d="M0 0V-215M-12-2H12M-14-250H14"/>
        <path class="lit" d="M-8-215L-13-247H13L8-215Z"/>
      </g>
    }
  </g>
}
