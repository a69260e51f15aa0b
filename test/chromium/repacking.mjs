// Every pixel that a repack changes, and every one that it should leave alone.
import assert from "node:assert/strict"

// Parks at 10 m, swaps the load for heavy bags alone, and tows on until the bin spills. Says which
// pictures the repack changed, which bags lie in the lane, and which moments come back changed.
async function repackAndSpill() {
  const notebook = player.notebook(
    () => ["#scene", ".cutaway canvas"].map(player.picture) + player.text(".packing"),
  )

  await player.click(".take")
  await player.playUntil(() => player.text("#time") == "6.0 s")
  await player.click(".take")
  for (let frame = 0; frame < 40; frame++) {
    await player.frame()
    const step = Number(document.querySelector('[aria-label="Moment"]').value)
    if (document.querySelector(".bin[inert]")) notebook.note(step)
  }

  const canvases = ["#scene", "#chart", ".cutaway canvas"], before = canvases.map(player.picture)
  for (const _ of ["top", "third"]) await player.click(".bag-light button")
  for (const _ of ["third", "top"]) await player.click(".add button")
  const repainted = canvases.filter((canvas, index) => player.picture(canvas) != before[index])

  await player.slide("Pace", 120)
  await player.click(".take")
  await player.playUntil(() => document.querySelector(".summary"))
  const scene = document.querySelector("#scene")
  const { data } = scene.getContext("2d").getImageData(0, 0, scene.width, scene.height)
  const pixels = new Uint32Array(data.buffer)
  const spilled = Object.entries({ heavy: 0xff332023, light: 0xfff5e9ef })
    .filter(([, color]) => pixels.filter(pixel => pixel == color).length > 100)
    .map(([weight]) => weight)

  const changed = await notebook.findChangedSteps()
  return { repainted, spilled, changed, compared: notebook.notes.length }
}

export async function checkRepackChangesOnlyTheLoad(browser) {
  assert.deepEqual(
    await browser.play(repackAndSpill),
    { repainted: [".cutaway canvas"], spilled: ["heavy"], changed: [], compared: 27 },
  )
}
