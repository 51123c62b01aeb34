.wall { fill: #1c3633 }
.window { fill: #1a2f36; stroke: #264541; stroke-width: 8 }
.glazing { fill: none; stroke: #264541; stroke-width: 4 }
.pilaster { fill: #203d39 }
.panel { fill: none; stroke: #182f2c; stroke-width: 3 }
.rail { stroke: #27463f; stroke-width: 7 }
.boards { fill: #43301c }
.seams { stroke: #33230f; stroke-width: 1.5 }
.pool { fill: #ffe9b0; opacity: 0.1 }
.exit { fill: #0f2a1a; stroke: #3fbf76; stroke-width: 2 }
.exit-word { fill: #6cf0a5; font-size: 26px; font-weight: 700; text-anchor: middle }
.portico { fill: #8f8a7b }
.fluting { stroke: #6f6b5f; stroke-width: 5; stroke-linecap: round }

.star { fill: #fff; opacity: 0.7 }
.moon { fill: #f7eecb }
.house { fill: #1a1a36 }
.lit { fill: #ffd980 }
.pavement { fill: #3a3a4d }
.joint { stroke: #2b2b3b; stroke-width: 2 }
.lamp-post { stroke: #0d0d1c; stroke-width: 7; stroke-linecap: round }
