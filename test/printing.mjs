// Prints the built site to PDF in Chromium, since a page test isn't split into sheets of paper.
// Every card has to be whole on one page, in the screen's order and as wide as the others.
import assert from "node:assert/strict"
import { spawn } from "node:child_process"
import { once } from "node:events"
import { mkdtempSync, readFile, rmSync } from "node:fs"
import { createServer } from "node:http"
import { tmpdir } from "node:os"
import { extname, join } from "node:path"

const sheets = { "A4": [8.27, 11.69], "Letter": [8.5, 11], "A4 on its side": [11.69, 8.27] }
const views = { Books: 0, Cutting: 1, Compare: 3 }
const usual = "lang=en&plan=135.205.82.300.10.5.10-full_sheet-mixed---v1"
// It has the longest page maps and figures, two cuts, a chosen fold and sheets on hand.
const large =
  "lang=es-CL&plan=135.205.796.10000.100.5.10-full_sheet-mixed-alerce.folio--sewn_12-alerce.10000-v3"

const printouts = [
  ["Compare", usual, ["A4", "Letter"]],
  ["Compare", large, ["Letter", "A4 on its side"]],
  ["Books", usual, ["A4"]],
  ["Cutting", large, ["Letter"]],
]

const types = { ".html": "text/html", ".js": "text/javascript", ".css": "text/css" }
const server = createServer((request, response) => {
  const path = new URL(request.url, "http://site").pathname
  readFile(join(process.env.SITE, path), (error, body) => {
    response.writeHead(error ? 404 : 200, { "content-type": types[extname(path)] ?? "text/plain" })
    response.end(body)
  })
})
await once(server.listen(0, "127.0.0.1"), "listening")

const profile = mkdtempSync(join(tmpdir(), "printing-"))
const chromium = spawn(
  process.env.CHROME_PATH ?? "chromium",
  ["--headless", "--remote-debugging-pipe", `--user-data-dir=${profile}`]
    .concat(process.env.STET_NO_BROWSER_SANDBOX ? ["--no-sandbox"] : []),
  { stdio: ["ignore", "ignore", "ignore", "pipe", "pipe"], timeout: 300_000 },
)

const waiting = []
let unread = ""
chromium.stdio[4].setEncoding("utf8").on("data", text => {
  const messages = (unread + text).split("\0")
  unread = messages.pop()
  for (const message of messages.map(JSON.parse)) waiting[message.id]?.(message)
})

async function send(method, params, sessionId) {
  const reply = await new Promise(resolve => {
    const id = waiting.push(resolve) - 1
    chromium.stdio[3].write(JSON.stringify({ id, method, params, sessionId }) + "\0")
  })
  assert.ifError(reply.error ?? reply.result.exceptionDetails)
  return reply.result
}

// This runs in the page. It ticks every paper, opens a view, and puts a link in two opposite corners
// of each card, since a PDF says plainly where its links are. It returns the cards' names in order.
async function markCards(view) {
  const all = selector => [...document.querySelectorAll(selector)]
  const nextFrame = () => new Promise(requestAnimationFrame)
  while (all(".paper-card").length === 0) await nextFrame()
  for (const box of all(".paper-card input")) box.click()
  all("[role=tab]")[view].click()
  await nextFrame()
  await nextFrame()

  return all(".paper-card").map(card => {
    for (const [corner, inset] of [["start", "4px auto auto 4px"], ["end", "auto 4px 4px auto"]]) {
      const link = card.appendChild(document.createElement("a"))
      link.href = `card:${card.dataset.stock}:${corner}`
      Object.assign(link.style, { position: "absolute", inset, width: "4px", height: "4px" })
    }
    return card.dataset.stock
  })
}

// Where each link is, by its address. A PDF measures up from the foot of the page.
function linksIn(pdf) {
  const links = new Map()
  const objects = new Map(pdf.matchAll(/(\d+) 0 obj\n(.*?)endobj/gs).map(found => found.slice(1)))
  const pages = [...objects.values()].filter(object => object.startsWith("<</Type /Page\n"))
  for (const [page, object] of pages.entries()) {
    for (const [, id] of (object.match(/\/Annots \[(.*?)\]/s)?.[1] ?? "").matchAll(/(\d+) 0 R/g)) {
      const [x, y] = objects.get(id).match(/\/Rect \[(.*?)\]/)[1].split(" ").map(Number)
      links.set(objects.get(id).match(/\/URI \((.*?)\)/)?.[1], { page, x, y })
    }
  }
  return links
}

function check(pdf, stocks) {
  const links = linksIn(pdf)
  const cards = stocks.map(stock => {
    const [start, end] = ["start", "end"].map(corner => links.get(`card:${stock}:${corner}`))
    assert(start && end, `${stock} is missing or cut off`)
    assert(start.page === end.page, `${stock} is split between two pages`)
    return { stock, ...start, width: end.x - start.x }
  })

  assert.equal(cards.length, 21)
  assert(cards.every(card => Math.abs(card.width - cards[0].width) < 2), "the scales differ")
  const printed = cards.toSorted((a, b) => a.page - b.page || b.y - a.y || a.x - b.x)
  assert.deepEqual(printed.map(card => card.stock), stocks)
}

try {
  for (const [view, job, sheetNames] of printouts) {
    const { targetId } = await send("Target.createTarget", { url: "about:blank" })
    const { sessionId } = await send("Target.attachToTarget", { targetId, flatten: true })
    const url = `http://127.0.0.1:${server.address().port}/index.html?${job}`
    await send("Page.navigate", { url }, sessionId)
    const marked = await send(
      "Runtime.evaluate",
      { expression: `(${markCards})(${views[view]})`, awaitPromise: true, returnByValue: true },
      sessionId,
    )

    for (const sheet of sheetNames) {
      const [paperWidth, paperHeight] = sheets[sheet]
      const { data } = await send("Page.printToPDF", { paperWidth, paperHeight }, sessionId)
      try {
        check(Buffer.from(data, "base64").toString("latin1"), marked.result.value)
      } catch (error) {
        console.log(`${view} on ${sheet}: ${error.message}, for ${job}`)
        process.exitCode = 1
      }
    }

    await send("Target.closeTarget", { targetId })
  }
} finally {
  await Promise.all([once(chromium, "exit"), send("Browser.close")])
  server.close()
  rmSync(profile, { recursive: true, maxRetries: 10 })
}
