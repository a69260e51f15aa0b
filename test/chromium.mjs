#!/usr/bin/env node
// Checks what a page test can't: the samples that the real speaker makes, when the browser allows
// them, the colors that the style sheet gives, when the browser's menu may open, every pixel of a
// moment that's gone back to or repacked, and how long going back takes. It opens the built site in
// Chromium, and hands out the frames itself, so that only that last check depends on how fast the
// machine is.
import assert from "node:assert/strict"
import { spawn } from "node:child_process"
import { once } from "node:events"
import { mkdtemp, readFile, rm } from "node:fs/promises"
import { createServer } from "node:http"
import { tmpdir } from "node:os"
import { join } from "node:path"
import { setTimeout as sleep } from "node:timers/promises"

// This runs in the page, before its own script.
function takeOverPage() {
  let now = 0, waiting = new Map(), lastId = 0
  window.requestAnimationFrame = callback => (waiting.set(++lastId, callback), lastId)
  window.cancelAnimationFrame = id => waiting.delete(id)

  // Web Audio plays into a recording, and not into the air. It can start out suspended, as before a
  // browser allows sound, or interrupted, as Safari leaves it after a call.
  let recording = null
  const RealAudioContext = AudioContext
  window.AudioContext = class extends OfflineAudioContext {
    #state = player.soundState ?? "running"
    constructor() { super(1, 20 * 22050, 22050); recording = this }
    get state() { return this.#state }
    get currentTime() { return now / 1000 }
    async resume() { this.#state = "running" }
  }

  const find = selector => document.querySelector(selector)
  const settle = () => scheduler.postTask(() => {}, { priority: "background" })
  const player = window.player = {
    RealAudioContext,
    landings: [],
    text: selector => find(selector).textContent,
    style: (selector, part) => getComputedStyle(find(selector), part),
    async click(selector) { find(selector).click(); await settle() },

    // Returns false if the page stops the browser from acting on the event.
    async point(type, pointerType) {
      const pointer = { pointerId: 1, pointerType, bubbles: true, cancelable: true }
      const isAllowed = find("#scene").dispatchEvent(new PointerEvent(type, pointer))
      await settle()
      return isAllowed
    },

    async slide(label, value) {
      const slider = find(`[aria-label="${label}"]`)
      slider.value = value
      slider.dispatchEvent(new Event("input", { bubbles: true }))
      await settle()
    },

    // Gives the page a frame, a tenth of a second after the last.
    async frame() {
      now += 100
      const due = [...waiting.values()]
      waiting.clear()
      for (const callback of due) callback(now)
      await settle()
    },

    // Notes the time of each clack that the tally counts.
    async playUntil(isDone) {
      while (!isDone()) {
        if (now > 19000) throw new Error(`never happened: ${isDone}`)
        await this.frame()
        while (this.landings.length < Number(this.text("#clacks"))) this.landings.push(now / 1000)
      }
    },

    // Plays until the verdict is this word.
    async colorOf(word) {
      await this.playUntil(() => this.text(".verdict strong") == word)
      return this.style(".verdict strong").color
    },

    // When each sound starts and how loud it gets. Sounds are parted by 20 ms of silence.
    async listen() {
      const samples = (await recording.startRendering()).getChannelData(0), sounds = []
      let lastHeard = -Infinity
      for (const [index, sample] of samples.entries()) {
        if (Math.abs(sample) < 0.002) continue
        const time = index / recording.sampleRate
        if (time - lastHeard > 0.02) sounds.push({ start: time, peak: 0 })
        sounds.at(-1).peak = Math.max(sounds.at(-1).peak, Math.abs(sample))
        lastHeard = time
      }
      return sounds
    },
  }
}

// This runs after takeOverPage, and gives the page the real audio back, so that it's Chromium that
// decides when sound is allowed. Only a clack has a square wave.
function useRealAudio() {
  let audio = null
  player.clacksHeard = 0
  window.AudioContext = class extends player.RealAudioContext {
    constructor() { super(); audio = this }
  }

  const start = OscillatorNode.prototype.start
  OscillatorNode.prototype.start = function (time) {
    if (this.type == "square" && audio.state == "running") player.clacksHeard += 1
    start.call(this, time)
  }

  // The audio takes real time to start, which the frames that are handed out don't leave it.
  player.waitForSound = async () => {
    const deadline = performance.now() + 15_000
    const pause = () => new Promise(resolve => setTimeout(resolve, 20))
    while (audio?.state != "running" && performance.now() < deadline) await pause()
    await pause()
  }
}

// At a crawl the first curb doesn't lift the lid, and in slow motion its clacks don't overlap.
// The sound starts out in `state`. After the second clack, `wakeBy` is used, if it's given: a kind
// of pointer that lifts, or a button that's clicked twice.
async function crawlOffTheCurb({ state, wakeBy }) {
  player.soundState = state
  await player.slide("Pace", 30)
  await player.slide("Handle height", 80)
  const isPressed = wakeBy == "touch" || wakeBy == "pen"
  await (isPressed ? player.point("pointerdown", wakeBy) : player.click(".take"))
  await player.playUntil(() => player.text(".verdict strong") == "Knocked")
  await player.click('[aria-label="Slow motion"]')
  await player.playUntil(() => player.landings.length == 2)
  if (isPressed) await player.point("pointerup", wakeBy)
  else if (wakeBy) for (const _ of ["off", "on"]) await player.click(wakeBy)
  await player.playUntil(() => player.text(".verdict strong") == "No waddle")
  return { landings: player.landings, sounds: await player.listen() }
}

async function watchVerdictColors() {
  await player.click(".take")
  const knocked = await player.colorOf("Knocked"), growing = await player.colorOf("Growing")
  await player.slide("Handle height", 60)
  const key = ["growing", "fading", "left", "right", "pace", "handle"]
    .map(name => player.style(`.record .${name}`, "::before").backgroundColor)
  return { knocked, growing, fading: await player.colorOf("Fading"), key }
}

// Let go at 8 s, this waddle rocks itself out unevenly, and has a tie near its end.
async function watchNeutralColors() {
  await player.slide("Pace", 75)
  await player.click(".take")
  await player.playUntil(() => player.text("#time") == "8.0 s")
  await player.click(".take")
  return {
    uneven: await player.colorOf("Uneven"),
    steady: await player.colorOf("Steady"),
    key: player.style(".record .bar:last-child", "::before").backgroundColor,
    name: player.text(".record .bar:last-child"),
  }
}

// A right click asks for the browser's menu, and so may holding a finger or a pen still. A menu that
// opens takes the pointer, so the page is never told that it was released.
async function endEachKindOfPress() {
  const stuck = []
  for (const pointer of ["mouse", "touch", "pen"]) {
    for (const end of ["pointerup", "pointercancel", "contextmenu"]) {
      await player.point("pointerdown", pointer)
      const isHeld = player.text(".take") == "Let go", isAllowed = await player.point(end, pointer)
      if (end == "contextmenu" && !isAllowed) await player.point("pointerup", pointer)
      if (!isHeld || player.text(".take") != "Take the handle") stuck.push(`${pointer} ${end}`)
      await player.point("pointerup", pointer)
    }
  }

  return { stuck, hasMenuOtherwise: await player.point("contextmenu", "mouse") }
}

// Tows into a waddle, changes the pull twice, and then goes back to each moment, latest first.
async function compareEachMoment() {
  const look = () => JSON.stringify([
    ...["#scene", ".cutaway canvas"].map(canvas => document.querySelector(canvas).toDataURL()),
    ...[".verdict", ".tally", ".ahead", "#pace", "#height"].map(player.text),
  ])

  const seen = []
  await player.click(".take")
  await player.playUntil(() => player.text("#moment") == "2.0 s")
  for (let step = 21; step <= 70; step++) {
    if (step == 45) await player.slide("Pace", 80)
    if (step == 60) await player.slide("Handle height", 70)
    await player.frame()
    seen.unshift({ step, then: look() })
  }

  await player.frame()
  const changed = []
  for (const { step, then } of seen) {
    await player.slide("Moment", step)
    if (look() != then) changed.push(step)
  }

  return { changed, different: new Set(seen.map(it => it.then)).size }
}

// Parks at 10 m, swaps the load for heavy bags alone, and tows on until the bin spills. Says which
// pictures the repack changed, which bags lie in the lane, and which moments come back changed.
async function repackAndSpill() {
  const canvases = ["#scene", "#chart", ".cutaway canvas"]
  const picture = canvas => document.querySelector(canvas).toDataURL()
  const look = () => ["#scene", ".cutaway canvas"].map(picture) + player.text(".packing")
  const seen = []
  async function watch(frames) {
    for (let frame = 0; frame < frames; frame++) {
      await player.frame()
      const step = Number(document.querySelector('[aria-label="Moment"]').value)
      if (document.querySelector(".bin[inert]")) seen.unshift({ step, then: look() })
    }
  }

  await player.click(".take")
  await player.playUntil(() => player.text("#time") == "6.0 s")
  await player.click(".take")
  await watch(40)
  const before = canvases.map(picture)
  for (const _ of ["top", "third"]) await player.click(".bag-light button")
  for (const _ of ["third", "top"]) await player.click(".add button")
  const repainted = canvases.filter((canvas, index) => picture(canvas) != before[index])

  await player.slide("Pace", 120)
  await player.click(".take")
  await player.playUntil(() => document.querySelector(".summary"))
  const scene = document.querySelector("#scene")
  const { data } = scene.getContext("2d").getImageData(0, 0, scene.width, scene.height)
  const pixels = new Uint32Array(data.buffer)
  const spilled = Object.entries({ heavy: 0xff332023, light: 0xfff5e9ef })
    .filter(([, color]) => pixels.filter(pixel => pixel == color).length > 100)
    .map(([weight]) => weight)

  const changed = []
  for (const { step, then } of seen) {
    await player.slide("Moment", step)
    if (look() != then) changed.push(step)
  }

  return { repainted, spilled, changed, compared: seen.length }
}

// Creeps down the lane for five minutes, with a new pull at each tug, and then drags Moment about.
// Gives the median time of a move, in milliseconds, which includes painting the canvases.
async function dragThroughFiveMinutes() {
  // A canvas that's hidden isn't painted, which makes the trip quick.
  const canvases = [...document.querySelectorAll("canvas")]
  for (const canvas of canvases) canvas.style.display = "none"
  for (let tug = 0; parseFloat(player.text("#moment")) < 300; tug++) {
    await player.slide("Handle height", 60 + tug % 46)
    for (const _ of ["take", "let go"]) {
      await player.click(".take")
      await player.frame()
      await player.frame()
    }
  }

  for (const canvas of canvases) canvas.style.display = ""
  const times = []
  for (let step = 2999; step > 2000; step -= 30) {
    const start = performance.now()
    await player.slide("Moment", step)
    times.push(performance.now() - start)
  }

  return { time: player.text("#time"), median: times.sort((a, b) => a - b)[times.length >> 1] }
}

// A sound starts within the frame in which its landing is counted.
function expectOneSoundEach(landings, sounds) {
  assert.ok(landings.length >= 3, `only ${landings.length} landings`)
  assert.equal(sounds.length, landings.length, "there's one sound for each landing")
  for (const [index, { start, peak }] of sounds.entries()) {
    const delay = start - landings[index]
    assert.ok(0 <= delay && delay < 0.1, `sound ${index} is ${delay} s after its landing`)
    assert.ok(0.03 < peak && peak < 1, `sound ${index} peaks at ${peak}`)
  }
}

async function towOffTheCurb() {
  await player.waitForSound()
  await player.playUntil(() => player.landings.length == 2)
  return { heard: player.clacksHeard, button: player.text(".take") }
}

// These are the ways in which a player might answer "Tap to begin".
const taps = {
  quick: phone => phone.tap("#scene"),
  async dragged(phone) {
    await phone.touch("touchStart", "#scene")
    await sleep(3000)
    await phone.touch("touchMove", "#scene", 80)
    await phone.touch("touchEnd")
  },
}

// Whatever was tapped before, a player who does as the picture says hears every clack.
async function checkFirstTouch(openPhone) {
  const [sound, startOver] = ['[aria-label="Sound"]', '[aria-label="Start over"]']
  const openings = [
    ...Object.keys(taps).map(answer => ({ earlier: [], answer })),
    ...[[sound, sound], [startOver], [".take", startOver], [".bag button"], ["input"], ["h1"]]
      .map(earlier => ({ earlier, answer: "quick" })),
  ]

  for (const opening of openings) {
    const phone = await openPhone(useRealAudio)
    for (const selector of opening.earlier) {
      await phone.tap(selector)
      await phone.run(() => player.waitForSound())
    }

    const isAsked = await phone.text(".invitation") == "Tap to begin"
    assert.equal(isAsked, opening.earlier.length == 0, `asking for a tap after ${opening.earlier}`)
    if (isAsked) await taps[opening.answer](phone)
    await phone.touch("touchStart", "#scene")
    const towed = await phone.run(towOffTheCurb)
    assert.deepEqual({ ...opening, ...towed }, { ...opening, heard: 2, button: "Let go" })
    await phone.close()
  }
}

// This runs after takeOverPage, whose audio is otherwise running from the start.
function refuseSound() {
  player.soundState = "suspended"
  AudioContext.prototype.resume = async () => { throw new DOMException("", "NotAllowedError") }
}

// Presses the picture twice, and starts over after each. Says what the picture asked for, and
// whether the press towed.
async function pressTwice(pointer) {
  const presses = []
  for (const _ of ["first", "second"]) {
    const asked = player.text(".invitation strong").split(" ")[0]
    await player.point("pointerdown", pointer)
    const isHeld = player.text(".take") == "Let go"
    if (await player.point("contextmenu", pointer)) throw new Error("the menu took the pointer")
    await player.point("pointerup", pointer)
    await player.click('[aria-label="Start over"]')
    presses.push(`${asked}: ${isHeld ? "tows" : "stays"}`)
  }

  return presses
}

async function checkWhenATapIsAskedFor(openPhone) {
  const cases = [
    [refuseSound, "touch", ["Tap: stays", "Press: tows"]],
    [refuseSound, "pen", ["Tap: stays", "Press: tows"]],
    [undefined, "touch", ["Press: tows", "Press: tows"]],
    [() => delete window.AudioContext, "touch", ["Press: tows", "Press: tows"]],
  ]

  for (const [setUp, pointer, presses] of cases) {
    const phone = await openPhone(setUp)
    assert.deepEqual(await phone.run(pressTwice, pointer), presses)
    await phone.close()
  }
}

async function check(inPage) {
  const heard = await inPage(crawlOffTheCurb, { state: "running" })
  expectOneSoundEach(heard.landings, heard.sounds)

  // The two clacks from before the sound was allowed are dropped, and don't pile up.
  for (const state of ["suspended", "interrupted"]) {
    for (const wakeBy of [".take", '[aria-label="Sound"]', "touch", "pen"]) {
      const late = await inPage(crawlOffTheCurb, { state, wakeBy })
      assert.ok(late.sounds.length > 0, `${wakeBy} doesn't wake sound that's ${state}`)
      expectOneSoundEach(late.landings.slice(2), late.sounds)
    }
  }

  assert.deepEqual(await inPage(endEachKindOfPress), { stuck: [], hasMenuOtherwise: true })

  // The chart's key has the colors that the page tests find in its bars, tracks and lines.
  const [growing, fading] = ["rgb(255, 143, 125)", "rgb(143, 232, 180)"]
  const [left, right] = ["rgb(127, 227, 240)", "rgb(255, 196, 107)"]
  const [pace, handle] = ["rgb(127, 168, 255)", "rgb(229, 143, 224)"]
  const [white, gray] = ["rgb(255, 255, 255)", "rgb(195, 187, 220)"]
  assert.deepEqual(
    await inPage(watchVerdictColors),
    { knocked: white, growing, fading, key: [growing, fading, left, right, pace, handle] },
  )

  assert.deepEqual(
    await inPage(watchNeutralColors),
    { uneven: white, steady: white, key: gray, name: "first, steady or uneven" },
  )
}

async function checkGoingBack(inPage) {
  assert.deepEqual(await inPage(compareEachMoment), { changed: [], different: 50 })

  assert.deepEqual(
    await inPage(repackAndSpill),
    { repainted: [".cutaway canvas"], spilled: ["heavy"], changed: [], compared: 27 },
  )

  // A move takes about 20 ms, nearly all of it painting. A tenth of a second would be felt.
  const { time, median } = await inPage(dragThroughFiveMinutes)
  assert.equal(time, "200.9 s")
  assert.ok(median < 100, `moving Moment takes ${median} ms`)
}

async function serveSite() {
  const server = createServer(async (request, response) => {
    const path = new URL(request.url, "http://site").pathname.replace(/\/$/, "/index.html")
    const body = await readFile(join(process.env.SITE, path)).catch(() => null)
    const type = path.endsWith(".js") ? "text/javascript" : "text/html"
    response.writeHead(body ? 200 : 404, { "content-type": type }).end(body)
  })

  await once(server.listen(0, "127.0.0.1"), "listening")
  return server
}

// Chromium keeps its sandbox, unless whoever runs the tests has turned it off for Stet's own.
function startChromium(profile) {
  const flags = [
    "--headless",
    "--autoplay-policy=document-user-activation-required",
    "--disable-background-networking",
    "--remote-debugging-pipe",
    `--user-data-dir=${profile}`,
  ]

  if (process.env.STET_NO_BROWSER_SANDBOX == "1") flags.push("--no-sandbox")
  return spawn(process.env.CHROME_PATH ?? process.env.CHROME ?? "chromium", flags, {
    stdio: ["ignore", "ignore", "ignore", "pipe", "pipe"],
    timeout: 300_000,
  })
}

// Returns a function that sends one command of the DevTools protocol, and waits for its result.
function connect(chromium) {
  const replies = []
  let unread = ""
  chromium.stdio[4].setEncoding("utf8").on("data", text => {
    const messages = (unread + text).split("\0")
    unread = messages.pop()
    for (const message of messages.map(it => JSON.parse(it))) replies[message.id]?.(message)
  })

  chromium.on("exit", () => replies.forEach(reply => reply({ error: { message: "it has quit" } })))
  return (method, params, sessionId) => new Promise((resolve, reject) => {
    const id = replies.push(({ result, error }) =>
      error ? reject(new Error(`Chromium, ${method}: ${error.message}`)) : resolve(result)) - 1
    chromium.stdio[3].write(JSON.stringify({ id, method, params, sessionId }) + "\0")
  })
}

// Opens the page in a new tab, and waits for it to start. `setUp` runs there before the page does.
async function openTab(send, url, { isPhone = false, setUp = () => {} } = {}) {
  const { targetId } = await send("Target.createTarget", { url: "about:blank" })
  const { sessionId } = await send("Target.attachToTarget", { targetId, flatten: true })
  const tell = (method, params) => send(method, params, sessionId)
  const tab = {
    close: () => send("Target.closeTarget", { targetId }),
    text: selector => tab.run(it => player.text(it), selector),

    // Returns what a function gives in the page.
    async run(work, argument) {
      const expression = `(${work})(${JSON.stringify(argument)})`
      const request = { expression, awaitPromise: true, returnByValue: true }
      const { result, exceptionDetails } = await tell("Runtime.evaluate", request)
      if (exceptionDetails) throw new Error(exceptionDetails.exception.description)
      return result.value
    },

    async middleOf(selector) {
      const box = await tab.run(it => {
        document.querySelector(it).scrollIntoView({ block: "nearest" })
        return document.querySelector(it).getBoundingClientRect().toJSON()
      }, selector)
      return { x: box.x + box.width / 2, y: box.y + box.height / 2 }
    },

    // Unlike an event that a script makes, this counts with the browser as a person's.
    async touch(type, selector, right = 0) {
      const middles = selector ? [await tab.middleOf(selector)] : []
      const touchPoints = middles.map(({ x, y }) => ({ x: x + right, y }))
      await tell("Input.dispatchTouchEvent", { type, touchPoints })
    },

    async tap(selector) {
      await tab.touch("touchStart", selector)
      await tab.touch("touchEnd")
    },
  }

  await tell("Page.enable")
  if (isPhone) await tell("Emulation.setTouchEmulationEnabled", { enabled: true })
  const source = `(${takeOverPage})(); (${setUp})()`
  await tell("Page.addScriptToEvaluateOnNewDocument", { source })
  await tell("Page.navigate", { url })
  await tab.run(async () => {
    while (!document.querySelector("#scene[width]")) await new Promise(it => setTimeout(it, 20))
  })

  return tab
}

async function runInNewTab(send, url, work, argument) {
  const tab = await openTab(send, url), result = await tab.run(work, argument)
  await tab.close()
  return result
}

const server = await serveSite()
const profile = await mkdtemp(join(tmpdir(), "bins-"))
const chromium = startChromium(profile)
const hasQuit = once(chromium, "exit")
try {
  const send = connect(chromium), url = `http://127.0.0.1:${server.address().port}/`
  const inPage = (work, argument) => runInNewTab(send, url, work, argument)
  await check(inPage)
  await checkGoingBack(inPage)
  const openPhone = setUp => openTab(send, url, { isPhone: true, setUp })
  await checkFirstTouch(openPhone)
  await checkWhenATapIsAskedFor(openPhone)
} finally {
  chromium.kill()
  await hasQuit
  server.close()
  await rm(profile, { recursive: true, force: true, maxRetries: 10 })
}
