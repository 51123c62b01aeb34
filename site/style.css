@import "stet/look";

@palette { color: #d9a948; gray: warm }

:root {
  --font-heading: "Iowan Old Style", "Palatino Linotype", Palatino, "Book Antiqua", Georgia, "Liberation Serif", serif;
  --night: #111c1b;
  --ivory: #f6ecd4;
  --brass: #e9bc5c;
  --paper: #f2e7cd;
  --ink: #33271a;

  /* A drawing sets these to color the bones in it. */
  --bone: var(--ivory);
  --edge: #2b2116;
}

:root, body { background: var(--night); color: var(--ivory) }

/* Either player may move first, so these never say whose turn comes when. */
.player-blue { --player: #22649b; --player-pale: #a5c8e4; --player-bright: #6db6f0 }
.player-red { --player: #b2451e; --player-pale: #f0b596; --player-bright: #f58f60 }

/* Bones */

.body { fill: var(--bone); stroke: var(--edge); stroke-width: 1.6; stroke-linejoin: round }
.rod, .rod-edge { fill: none; stroke-linecap: round }
.rod { stroke: var(--bone); stroke-width: 4 }
.rod-edge { stroke: var(--edge); stroke-width: 7 }
.hole { fill: var(--edge) }
.body, .rod, .rod-edge, .hole { transition: fill 0.3s, stroke 0.3s }
.flesh { fill: var(--player) }
.eye { fill: white; stroke: var(--edge); stroke-width: 1.6 }
.pupil { fill: #14100a; stroke: none }

.plug { fill: var(--brass); stroke: #2b2116; stroke-width: 1.5 }
.socket { fill: #15110b; stroke: var(--brass); stroke-width: 3 }

.carried { position: fixed; z-index: 1; width: 120px; translate: -50% -50%; pointer-events: none; filter: drop-shadow(0 6px 4px #0008) }

/* The page */

.museum {
  display: grid;
  grid-template:
    "masthead masthead" auto
    "stage blue" minmax(0, 1fr)
    "stage red" minmax(0, 1fr)
    "crate crate" auto / minmax(0, 1fr) clamp(280px, 29vw, 480px);
  gap: 10px;
  height: 100dvh;
  min-height: 620px;
  max-width: 1800px;
  margin: 0 auto;
  padding: 8px 14px 14px;
  background: none;
}

.masthead { grid-area: masthead; display: flex; align-items: center; gap: 6px; flex-wrap: wrap }
.masthead h1 { margin: 0 auto 0 2px; font-size: 1.65rem; font-weight: 600; letter-spacing: 0.01em }

.stage {
  grid-area: stage;
  position: relative;
  display: flex;
  flex-direction: column;
  overflow: hidden;
  border-radius: 10px;
  background: #1d3835;
}

dialog { background: #182826; color: var(--ivory) }

/* A dialog scrolls to its focus as it opens, so one that's only read gives that to its heading. */
dialog h2 { outline: none; font: 700 1.5rem var(--font-heading) }
dialog h3 { font: 700 1.15rem var(--font-heading) }
dialog footer { display: flex; justify-content: end }
.wide-dialog { width: min(900px, 100vw - 16px); max-width: none }
.reading-dialog { width: min(580px, 100vw - 16px); max-width: none; font-size: 1rem }
.reading-dialog li { margin-block: 0.6em }
.reading-dialog strong { color: var(--brass) }

@media (max-width: 1000px) {
  .masthead button { flex: none; width: 34px; padding: 0 }
  .masthead button span { display: none }
}

@media (max-width: 860px) {
  .museum {
    grid-template:
      "masthead masthead" auto
      "blue red" auto
      "stage stage" auto
      "crate crate" auto / minmax(0, 1fr) minmax(0, 1fr);
    align-content: start;
    gap: 6px;
    height: auto;
    padding: 6px 6px 12px;
  }

  .masthead { gap: 0; flex-wrap: nowrap }
  .masthead h1 { font-size: clamp(0.85rem, 3.9vw, 1.4rem); line-height: 1.05 }
}

/* A phone that's held sideways. The other sheets and viewing.stet have this condition too. */
@media (max-height: 500px) and (min-width: 621px) {
  .museum {
    grid-template:
      "masthead masthead masthead" auto
      "blue stage crate" minmax(0, 1fr)
      "red stage crate" minmax(0, 1fr) / clamp(160px, 23vw, 280px) minmax(0, 1fr) auto;
    gap: 6px;
    height: 100dvh;
    min-height: 300px;
    padding: 2px 6px 6px;
  }

  .masthead h1 { font-size: 1.2rem }
}
