#!/usr/bin/env node
// The bones on the mount are solid, so that they can't be taken for the outlines of offered ones.
import assert from "node:assert/strict"
import { setTimeout as sleep } from "node:timers/promises"
import { withPage } from "./support/chromium.mjs"

// Four thighs on the hips and four hooves on them, as far as this many bones.
function footstool(count) {
  const moves = [
    ...[0, 1, 2, 3].map(slot => ({ bone: "thigh", socket: { piece: 0, slot } })),
    ...[1, 2, 3, 4].map(piece => ({ bone: "hoof", socket: { piece, slot: 0 } })),
  ]
  const setup = { first: "periscope", second: "sailback", rival: null }
  return { setup, moves: moves.slice(0, count) }
}

// This runs in the page. It gives each bone's opacity, with that of all that's around it.
function strengths() {
  const strength = it => it ? getComputedStyle(it).opacity * strength(it.parentElement) : 1
  return [...document.querySelectorAll(".picture :is([id^=piece-], .beast) .body")].map(strength)
}

await withPage(async ({ open, run }) => {
  await open(footstool(6))
  for (let look = 0; look < 40; look++) {
    assert.deepEqual(await run(strengths), Array(7).fill(1))
    await sleep(250)
  }
})
