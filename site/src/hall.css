.wall { fill: #1c3633 }
.window { fill: #1a2f36; stroke: #264541; stroke-width: 8 }
.glazing { fill: none; stroke: #264541; stroke-width: 4 }
.pilaster { fill: #203d39 }
.panel { fill: none; stroke: #182f2c; stroke-width: 3 }
.rail { stroke: #27463f; stroke-width: 7 }
.boards { fill: #43301c }
.seams { stroke: #33230f; stroke-width: 1.5 }
.pool { fill: #ffe9b0; opacity: 0.1 }
