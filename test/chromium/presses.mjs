// Presses on the picture: how they end, and the tap that wakes the sound on a phone.
import assert from "node:assert/strict"
import { setTimeout as sleep } from "node:timers/promises"

// A right click asks for the browser's menu, and so may holding a finger or a pen still. A menu
// that opens takes the pointer, so the page is never told that it was released.
async function endEachKindOfPress() {
  const stuck = []
  for (const pointer of ["mouse", "touch", "pen"]) {
    for (const end of ["pointerup", "pointercancel", "contextmenu"]) {
      await player.point("pointerdown", pointer)
      const isHeld = player.text(".take") == "Let go", isAllowed = await player.point(end, pointer)
      if (end == "contextmenu" && !isAllowed) await player.point("pointerup", pointer)
      if (!isHeld || player.text(".take") != "Take the handle") stuck.push(`${pointer} ${end}`)
      await player.point("pointerup", pointer)
    }
  }

  return { stuck, hasMenuOtherwise: await player.point("contextmenu", "mouse") }
}

export async function checkEachPressEnds(browser) {
  assert.deepEqual(await browser.play(endEachKindOfPress), { stuck: [], hasMenuOtherwise: true })
}

// This runs after takeOverPage, and gives the page the real audio back, so that it's Chromium that
// decides when sound is allowed. Only a clack has a square wave.
function useRealAudio() {
  let audio = null
  player.clacksHeard = 0
  window.AudioContext = class extends player.RealAudioContext {
    constructor() { super(); audio = this }
  }

  const start = OscillatorNode.prototype.start
  OscillatorNode.prototype.start = function (time) {
    if (this.type == "square" && audio.state == "running") player.clacksHeard += 1
    start.call(this, time)
  }

  // The audio takes real time to start, which the frames that are handed out don't leave it.
  player.waitForSound = async () => {
    const deadline = performance.now() + 15_000
    const pause = () => new Promise(resolve => setTimeout(resolve, 20))
    while (audio?.state != "running" && performance.now() < deadline) await pause()
    await pause()
  }
}

async function towOffTheCurb() {
  await player.waitForSound()
  await player.playUntil(() => player.landings.length == 2)
  return { heard: player.clacksHeard, button: player.text(".take") }
}

// These are the ways in which a player might answer "Tap to begin".
const taps = {
  quick: phone => phone.tap("#scene"),
  async dragged(phone) {
    await phone.touch("touchStart", "#scene")
    await sleep(3000)
    await phone.touch("touchMove", "#scene", 80)
    await phone.touch("touchEnd")
  },
}

// Whatever was tapped before, a player who does as the picture says hears every clack.
export async function checkFirstTouch(browser) {
  const [sound, startOver] = ['[aria-label="Sound"]', '[aria-label="Start over"]']
  const openings = [
    ...Object.keys(taps).map(answer => ({ earlier: [], answer })),
    ...[[sound, sound], [startOver], [".take", startOver], [".bag button"], ["input"], ["h1"]]
      .map(earlier => ({ earlier, answer: "quick" })),
  ]

  for (const opening of openings) {
    const phone = await browser.openPhone(useRealAudio)
    for (const selector of opening.earlier) {
      await phone.tap(selector)
      await phone.run(() => player.waitForSound())
    }

    const isAsked = await phone.text(".invitation") == "Tap to begin"
    assert.equal(isAsked, opening.earlier.length == 0, `asking for a tap after ${opening.earlier}`)
    if (isAsked) await taps[opening.answer](phone)
    await phone.touch("touchStart", "#scene")
    const towed = await phone.run(towOffTheCurb)
    assert.deepEqual({ ...opening, ...towed }, { ...opening, heard: 2, button: "Let go" })
    await phone.close()
  }
}

// This runs after takeOverPage, whose audio is otherwise running from the start.
function refuseSound() {
  player.soundState = "suspended"
  AudioContext.prototype.resume = async () => { throw new DOMException("", "NotAllowedError") }
}

// Presses the picture twice, and starts over after each. Says what the picture asked for, and
// whether the press towed.
async function pressTwice(pointer) {
  const presses = []
  for (const _ of ["first", "second"]) {
    const asked = player.text(".invitation strong").split(" ")[0]
    await player.point("pointerdown", pointer)
    const isHeld = player.text(".take") == "Let go"
    if (await player.point("contextmenu", pointer)) throw new Error("the menu took the pointer")
    await player.point("pointerup", pointer)
    await player.click('[aria-label="Start over"]')
    presses.push(`${asked}: ${isHeld ? "tows" : "stays"}`)
  }

  return presses
}

export async function checkWhenATapIsAskedFor(browser) {
  const cases = [
    [refuseSound, "touch", ["Tap: stays", "Press: tows"]],
    [refuseSound, "pen", ["Tap: stays", "Press: tows"]],
    [undefined, "touch", ["Press: tows", "Press: tows"]],
    [() => delete window.AudioContext, "touch", ["Press: tows", "Press: tows"]],
  ]

  for (const [setUp, pointer, presses] of cases) {
    const phone = await browser.openPhone(setUp)
    assert.deepEqual(await phone.run(pressTwice, pointer), presses)
    await phone.close()
  }
}
