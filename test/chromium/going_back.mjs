// Every pixel of a moment that's gone back to, and how long going back takes.
import assert from "node:assert/strict"

// Tows into a waddle, changes the pull twice, and then goes back to each moment.
async function compareEachMoment() {
  const notebook = player.notebook(() => JSON.stringify([
    ...["#scene", ".cutaway canvas"].map(player.picture),
    ...[".verdict", ".tally", ".ahead", "#pace", "#height"].map(player.text),
  ]))

  await player.click(".take")
  await player.playUntil(() => player.text("#moment") == "2.0 s")
  for (let step = 21; step <= 70; step++) {
    if (step == 45) await player.slide("Pace", 80)
    if (step == 60) await player.slide("Handle height", 70)
    await player.frame()
    notebook.note(step)
  }

  await player.frame()
  const different = new Set(notebook.notes.map(it => it.then)).size
  return { changed: await notebook.findChangedSteps(), different }
}

export async function checkMomentsLookAsTheyDid(browser) {
  assert.deepEqual(await browser.play(compareEachMoment), { changed: [], different: 50 })
}

// Creeps down the lane for five minutes, with a new pull at each tug, and then drags Moment about.
// Gives the median time of a move, in milliseconds, which includes painting the canvases.
async function dragThroughFiveMinutes() {
  // A canvas that's hidden isn't painted, which makes the trip quick.
  const canvases = [...document.querySelectorAll("canvas")]
  for (const canvas of canvases) canvas.style.display = "none"
  for (let tug = 0; parseFloat(player.text("#moment")) < 300; tug++) {
    await player.slide("Handle height", 60 + tug % 46)
    for (const _ of ["take", "let go"]) {
      await player.click(".take")
      await player.frame()
      await player.frame()
    }
  }

  for (const canvas of canvases) canvas.style.display = ""
  const times = []
  for (let step = 2999; step > 2000; step -= 30) {
    const start = performance.now()
    await player.slide("Moment", step)
    times.push(performance.now() - start)
  }

  return { time: player.text("#time"), median: times.sort((a, b) => a - b)[times.length >> 1] }
}

// A move takes about 20 ms, nearly all of it painting. A tenth of a second would be felt.
export async function checkGoingBackIsQuick(browser) {
  const { time, median } = await browser.play(dragThroughFiveMinutes)
  assert.equal(time, "200.9 s")
  assert.ok(median < 100, `moving Moment takes ${median} ms`)
}
