// Opens the built page in Chromium, for the scripts in the folder above.
import { spawn } from "node:child_process"
import { on, once } from "node:events"
import { mkdtemp, readFile, rm } from "node:fs/promises"
import { createServer } from "node:http"
import { tmpdir } from "node:os"
import { join } from "node:path"
import { json } from "node:stream/consumers"

// What a watcher is given, in the page.
const helpers = `{
  next_frame: () => new Promise(requestAnimationFrame),
  texts: selector => [...document.querySelectorAll(selector)].map(it => it.textContent),
  slide(slider, value) {
    slider.value = value
    slider.dispatchEvent(new Event("input", { bubbles: true }))
  },
  // The screen's own pixels, from the page's top left corner.
  async screenshot() {
    const picture = await createImageBitmap(await (await fetch("/screenshot")).blob())
    const pen = new OffscreenCanvas(picture.width, picture.height).getContext("2d")
    pen.drawImage(picture, 0, 0)
    return pen.getImageData(0, 0, picture.width, picture.height)
  },
  // Works the browser's own mouse or pen, as Input.dispatchMouseEvent does.
  send_pointer: step => fetch("/pointer", { method: "POST", body: JSON.stringify(step) }),
}`

// Asks Chromium something over its debugging pipe, one question at a time.
async function ask(browser, method, params, sessionId) {
  browser.stdio[3].write(JSON.stringify({ id: 1, method, params, sessionId }) + "\0")
  let unread = ""
  for await (const [chunk] of on(browser.stdio[4], "data")) {
    const messages = (unread + chunk).split("\0")
    unread = messages.pop()
    const reply = messages.map(it => JSON.parse(it)).find(it => it.id == 1)
    if (reply) return reply.result
  }
}

async function ask_tab(browser, method, params) {
  const { targetInfos } = await ask(browser, "Target.getTargets")
  const { targetId } = targetInfos.find(it => it.url.endsWith("/frame"))
  const { sessionId } = await ask(browser, "Target.attachToTarget", { targetId, flatten: true })
  return ask(browser, method, params, sessionId)
}

// Runs `watch(helpers, given)` in the page, ahead of its own script. This returns the fields of its
// answer, and how often each path was requested. The page is in a frame of 1440 by 900, which a
// watcher can resize through `frameElement`. `scale` is the display's.
export async function visit(query, watch, { given = null, has_worker = true, scale = 1 } = {}) {
  const reported = Promise.withResolvers()
  const requests = new Map()
  const server = createServer(async (request, response) => {
    const send = (status, type, body) =>
      response.writeHead(status, { "content-type": type }).end(body)
    const path = new URL(request.url, "http://127.0.0.1").pathname
    requests.set(path, (requests.get(path) ?? 0) + 1)
    if (path == "/report") {
      const answer = await json(request)
      if (answer.error) reported.reject(new Error(answer.error))
      else reported.resolve({ ...answer, requests })
      send(200, "text/plain", "")
    } else if (path == "/screenshot") {
      const { data } = await ask_tab(browser, "Page.captureScreenshot", { optimizeForSpeed: true })
      send(200, "image/png", Buffer.from(data, "base64"))
    } else if (path == "/pointer") {
      await ask_tab(browser, "Input.dispatchMouseEvent", await json(request))
      send(200, "text/plain", "")
    } else if (path == "/frame") {
      const place = "position: absolute; top: 0; left: 0; border: 0"
      send(200, "text/html", `<iframe src="/?${query}" width="1440" height="900" style="${place}"></iframe>`)
    } else if (path == "/") {
      const page = await readFile(join(process.env.SITE, "index.html"), "utf8")
      send(200, "text/html", page.replace("</title>", `</title><script src="/watch.js"></script>`))
    } else if (path == "/watch.js") {
      send(200, "text/javascript", `(${watch})(${helpers}, ${JSON.stringify(given)})
        .catch(error => ({ error: error.stack }))
        .then(answer => fetch("/report", { method: "POST", body: JSON.stringify(answer) }))`)
    } else if (path.startsWith("/assets/") && (has_worker || !path.includes("worker"))) {
      send(200, "text/javascript", await readFile(join(process.env.SITE, path)))
    } else {
      send(404, "text/plain", "")
    }
  })

  await once(server.listen(0, "127.0.0.1"), "listening")
  const profile = await mkdtemp(join(tmpdir(), "asteroids-"))
  const browser = spawn(process.env.CHROME_PATH ?? "chromium", [
    "--headless",
    "--disable-background-networking",
    "--remote-debugging-pipe",
    "--window-size=1460,1100",
    `--force-device-scale-factor=${scale}`,
    `--user-data-dir=${profile}`,
    ...(process.env.STET_NO_BROWSER_SANDBOX == "1" ? ["--no-sandbox"] : []),
    `http://127.0.0.1:${server.address().port}/frame`,
  ], { stdio: ["ignore", "ignore", "ignore", "pipe", "pipe"], timeout: 240_000 })

  // The timeout ends Chromium, so this also covers a watcher that never finishes.
  const ended = once(browser, "exit").then(() => reported.reject(new Error("no report came")))
  try {
    return await Promise.race([reported.promise, ended])
  } finally {
    browser.kill()
    await ended
    server.close()
    await rm(profile, { recursive: true, maxRetries: 10 })
  }
}
