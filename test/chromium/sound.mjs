// The samples that the real speaker makes.
import assert from "node:assert/strict"

// At a crawl the first curb doesn't lift the lid, and in slow motion its clacks don't overlap.
// The sound starts out in `state`. After the second clack, `wakeBy` is used, if it's given: a kind
// of pointer that lifts, or a button that's clicked twice.
async function crawlOffTheCurb({ state, wakeBy }) {
  player.soundState = state
  await player.slide("Pace", 30)
  await player.slide("Handle height", 80)
  const isPressed = wakeBy == "touch" || wakeBy == "pen"
  await (isPressed ? player.point("pointerdown", wakeBy) : player.click(".take"))
  await player.playUntilVerdict("Knocked")
  await player.click('[aria-label="Slow motion"]')
  await player.playUntil(() => player.landings.length == 2)
  if (isPressed) await player.point("pointerup", wakeBy)
  else if (wakeBy) for (const _ of ["off", "on"]) await player.click(wakeBy)
  await player.playUntilVerdict("No waddle")
  return { landings: player.landings, sounds: await player.listen() }
}

// A sound starts within the frame in which its landing is counted.
function expectOneSoundEach(landings, sounds) {
  assert.ok(landings.length >= 3, `only ${landings.length} landings`)
  assert.equal(sounds.length, landings.length, "there's one sound for each landing")
  for (const [index, { start, peak }] of sounds.entries()) {
    const delay = start - landings[index]
    assert.ok(0 <= delay && delay < 0.1, `sound ${index} is ${delay} s after its landing`)
    assert.ok(0.03 < peak && peak < 1, `sound ${index} peaks at ${peak}`)
  }
}

export async function checkEachLandingIsHeard(browser) {
  const { landings, sounds } = await browser.play(crawlOffTheCurb, { state: "running" })
  expectOneSoundEach(landings, sounds)
}

// The two clacks from before the sound was allowed are dropped, and don't pile up.
export async function checkSoundThatWakesLate(browser) {
  for (const state of ["suspended", "interrupted"]) {
    for (const wakeBy of [".take", '[aria-label="Sound"]', "touch", "pen"]) {
      const late = await browser.play(crawlOffTheCurb, { state, wakeBy })
      assert.ok(late.sounds.length > 0, `${wakeBy} doesn't wake sound that's ${state}`)
      expectOneSoundEach(late.landings.slice(2), late.sounds)
    }
  }
}
