// The colors that the style sheets give the verdict and the chart's key.
import assert from "node:assert/strict"

// The page tests find these same colors in the chart's bars, tracks and lines.
const [growing, fading] = ["rgb(255, 143, 125)", "rgb(143, 232, 180)"]
const [left, right] = ["rgb(127, 227, 240)", "rgb(255, 196, 107)"]
const [pace, handle] = ["rgb(127, 168, 255)", "rgb(229, 143, 224)"]
const [white, gray] = ["rgb(255, 255, 255)", "rgb(195, 187, 220)"]

async function watchVerdictColors() {
  await player.click(".take")
  const knocked = await player.colorOf("Knocked"), growing = await player.colorOf("Growing")
  await player.slide("Handle height", 60)
  const key = ["growing", "fading", "left", "right", "pace", "handle"]
    .map(name => player.style(`.chart-panel .${name}`, "::before").backgroundColor)
  return { knocked, growing, fading: await player.colorOf("Fading"), key }
}

export async function checkVerdictColors(browser) {
  assert.deepEqual(
    await browser.play(watchVerdictColors),
    { knocked: white, growing, fading, key: [growing, fading, left, right, pace, handle] },
  )
}

// Let go at 8 s, this waddle rocks itself out unevenly, and has a tie near its end.
async function watchNeutralColors() {
  await player.slide("Pace", 75)
  await player.click(".take")
  await player.playUntil(() => player.text("#time") == "8.0 s")
  await player.click(".take")
  return {
    uneven: await player.colorOf("Uneven"),
    steady: await player.colorOf("Steady"),
    key: player.style(".chart-panel .bar:last-child", "::before").backgroundColor,
    name: player.text(".chart-panel .bar:last-child"),
  }
}

export async function checkNeutralColors(browser) {
  assert.deepEqual(
    await browser.play(watchNeutralColors),
    { uneven: white, steady: white, key: gray, name: "first, steady or uneven" },
  )
}
