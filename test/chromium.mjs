#!/usr/bin/env node
// Checks what a page test can't, on the built site in Chromium. Each topic has a file in chromium/,
// where a scenario that runs in the page is followed by the check of what it should find. Every
// function that a topic exports is a check.
import * as colors from "./chromium/colors.mjs"
import { withBrowser } from "./chromium/devtools.mjs"
import * as goingBack from "./chromium/going_back.mjs"
import * as presses from "./chromium/presses.mjs"
import * as repacking from "./chromium/repacking.mjs"
import * as sound from "./chromium/sound.mjs"

await withBrowser(async browser => {
  for (const topic of [sound, presses, colors, goingBack, repacking]) {
    for (const check of Object.values(topic)) {
      console.log(check.name)
      await check(browser)
    }
  }
})
