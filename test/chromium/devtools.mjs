// Serves the built site, starts Chromium, and works its tabs through the DevTools protocol.
import { spawn } from "node:child_process"
import { once } from "node:events"
import { mkdtemp, readFile, rm } from "node:fs/promises"
import { createServer } from "node:http"
import { tmpdir } from "node:os"
import { join } from "node:path"
import { takeOverPage } from "./player.mjs"

async function serveSite() {
  const server = createServer(async (request, response) => {
    const path = new URL(request.url, "http://site").pathname.replace(/\/$/, "/index.html")
    const body = await readFile(join(process.env.SITE, path)).catch(() => null)
    const type = path.endsWith(".js") ? "text/javascript" : "text/html"
    response.writeHead(body ? 200 : 404, { "content-type": type }).end(body)
  })

  await once(server.listen(0, "127.0.0.1"), "listening")
  return server
}

// Chromium keeps its sandbox, unless whoever runs the tests has turned it off for Stet's own.
function startChromium(profile) {
  const flags = [
    "--headless",
    "--autoplay-policy=document-user-activation-required",
    "--disable-background-networking",
    "--remote-debugging-pipe",
    `--user-data-dir=${profile}`,
  ]

  if (process.env.STET_NO_BROWSER_SANDBOX == "1") flags.push("--no-sandbox")
  return spawn(process.env.CHROME_PATH ?? process.env.CHROME ?? "chromium", flags, {
    stdio: ["ignore", "ignore", "ignore", "pipe", "pipe"],
    timeout: 300_000,
  })
}

// Returns a function that sends one command of the DevTools protocol, and waits for its result.
function connect(chromium) {
  const replies = []
  let unread = ""
  chromium.stdio[4].setEncoding("utf8").on("data", text => {
    const messages = (unread + text).split("\0")
    unread = messages.pop()
    for (const message of messages.map(it => JSON.parse(it))) replies[message.id]?.(message)
  })

  chromium.on("exit", () => replies.forEach(reply => reply({ error: { message: "it has quit" } })))
  return (method, params, sessionId) => new Promise((resolve, reject) => {
    const id = replies.push(({ result, error }) =>
      error ? reject(new Error(`Chromium, ${method}: ${error.message}`)) : resolve(result)) - 1
    chromium.stdio[3].write(JSON.stringify({ id, method, params, sessionId }) + "\0")
  })
}

// Opens the page in a new tab, and waits for it to start. `setUp` runs there before the page does.
async function openTab(send, url, { isPhone = false, setUp = () => {} } = {}) {
  const { targetId } = await send("Target.createTarget", { url: "about:blank" })
  const { sessionId } = await send("Target.attachToTarget", { targetId, flatten: true })
  const tell = (method, params) => send(method, params, sessionId)
  const tab = {
    close: () => send("Target.closeTarget", { targetId }),
    text: selector => tab.run(it => player.text(it), selector),

    // Returns what a function gives in the page. It's sent there as text, so it can use `player`
    // and its one argument, but nothing else from its own file.
    async run(work, argument) {
      const expression = `(${work})(${JSON.stringify(argument)})`
      const request = { expression, awaitPromise: true, returnByValue: true }
      const { result, exceptionDetails } = await tell("Runtime.evaluate", request)
      if (exceptionDetails) throw new Error(exceptionDetails.exception.description)
      return result.value
    },

    async middleOf(selector) {
      const box = await tab.run(it => {
        document.querySelector(it).scrollIntoView({ block: "nearest" })
        return document.querySelector(it).getBoundingClientRect().toJSON()
      }, selector)
      return { x: box.x + box.width / 2, y: box.y + box.height / 2 }
    },

    // Unlike an event that a script makes, this counts with the browser as a person's.
    async touch(type, selector, right = 0) {
      const middles = selector ? [await tab.middleOf(selector)] : []
      const touchPoints = middles.map(({ x, y }) => ({ x: x + right, y }))
      await tell("Input.dispatchTouchEvent", { type, touchPoints })
    },

    async tap(selector) {
      await tab.touch("touchStart", selector)
      await tab.touch("touchEnd")
    },
  }

  await tell("Page.enable")
  if (isPhone) await tell("Emulation.setTouchEmulationEnabled", { enabled: true })
  const source = `(${takeOverPage})(); (${setUp})()`
  await tell("Page.addScriptToEvaluateOnNewDocument", { source })
  await tell("Page.navigate", { url })
  await tab.run(async () => {
    while (!document.querySelector("#scene[width]")) await new Promise(it => setTimeout(it, 20))
  })

  return tab
}

// Gives `use` a browser that has the site, and cleans up afterward.
export async function withBrowser(use) {
  const server = await serveSite()
  const profile = await mkdtemp(join(tmpdir(), "bins-"))
  const chromium = startChromium(profile)
  const hasQuit = once(chromium, "exit")
  try {
    const send = connect(chromium), url = `http://127.0.0.1:${server.address().port}/`
    await use({
      openPhone: setUp => openTab(send, url, { isPhone: true, setUp }),

      // Returns what a scenario gives on a fresh page.
      async play(scenario, argument) {
        const tab = await openTab(send, url), result = await tab.run(scenario, argument)
        await tab.close()
        return result
      },
    })
  } finally {
    chromium.kill()
    await hasQuit
    server.close()
    await rm(profile, { recursive: true, force: true, maxRetries: 10 })
  }
}
