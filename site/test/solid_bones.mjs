#!/usr/bin/env node
// The bones on the mount are solid, so that they can't be taken for the outlines of offered ones.
import assert from "node:assert/strict"
import { setTimeout as sleep } from "node:timers/promises"
import { withPage } from "./support/chromium.mjs"

// Four thighs on the hips and four hooves on them, as far as this many bones.
function footstool(count) {
  const moves = [
    ...[0, 1, 2, 3].map(slot => ({ bone: "thigh", socket: { piece: 0, slot } })),
    ...[1, 2, 3, 4].map(piece => ({ bone: "hoof", socket: { piece, slot: 0 } })),
  ]
  const setup = { first: "periscope", second: "sailback", rival: null }
  return { setup, moves: moves.slice(0, count) }
}

// The next three functions run in the page.

// Each bone's opacity, with that of all that's around it.
function strengths() {
  const strength = it => it ? getComputedStyle(it).opacity * strength(it.parentElement) : 1
  return [...document.querySelectorAll(".picture :is([id^=piece-], .beast) .body")].map(strength)
}

// Waits for the brief animations that bear on a bone, and gives the names of any others.
async function lastingAnimations() {
  const bones = [...document.querySelectorAll(".picture :is([id^=piece-], .beast) path")]
  const all = document.getAnimations()
    .filter(it => bones.some(bone => it.effect.target.contains(bone)))
  const isBrief = it => it.effect.getComputedTiming().endTime <= 1200
  await Promise.allSettled(all.filter(isBrief).map(it => it.finished))
  return all.filter(it => !isBrief(it)).map(it => it.animationName)
}

// Waits until something matches `awaited`, and gives how long its animations are, in milliseconds.
// With `words`, it first presses the first button whose text has them.
async function arrival(awaited, words) {
  if (words) {
    const buttons = [...document.querySelectorAll("button, [role=button]")]
    const button = buttons.find(it => it.textContent.includes(words))
    button.dispatchEvent(new MouseEvent("click", { bubbles: true }))
  }

  while (!document.querySelector(awaited)) await new Promise(requestAnimationFrame)
  const animations = document.querySelector(awaited).getAnimations()
  return animations.map(it => it.effect.getComputedTiming().endTime)
}

await withPage(async ({ open, run }) => {
  // Once the glows are over, nothing is left that could change a bone, however long one watched.
  async function expectSolid(count, scene) {
    assert.deepEqual(await run(lastingAnimations), [], `the bones are animated ${scene}`)
    assert.deepEqual(await run(strengths), Array(count + 1).fill(1), `a bone is faint ${scene}`)
  }

  for (const count of [0, 1, 7]) {
    await open(footstool(count))
    await expectSolid(count, `with ${count} on the mount`)
    for (const [name, color] of [["Periscope", "player-blue"], ["Sailback", "player-red"]]) {
      await run(arrival, `.${color} .imagined`, name)
      await expectSolid(count, `in the ${name}'s pose, with ${count}`)
    }
  }

  await run(arrival, ".tag", "Hoof")
  await expectSolid(7, "beside an outline")
  assert.deepEqual(await run(arrival, "#piece-8", "+"), [1200], "a new bone glows")
  assert.deepEqual(await run(arrival, ".picture .beast"), [1200], "a waking beast glows")
  await expectSolid(8, "in the walk")

  await open(footstool(6))
  for (let look = 0; look < 40; look++) {
    assert.deepEqual(await run(strengths), Array(7).fill(1))
    await sleep(250)
  }
})
