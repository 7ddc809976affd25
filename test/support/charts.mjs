// Compares the charts' pixels with the cells that they should show. Which cells those are is proved
// in site/src/pictures/shading.stet, and this is about what reaches the screen.
import { visit } from "./chromium.mjs"

// Runs in the page. It holds up the search once the chosen asteroid has been examined, which is
// first, and then looks at its card and its large chart in each of the scenes.
async function look({ next_frame, texts, slide, screenshot }, scenes) {
  let is_held = false
  window.Worker = class extends Worker {
    postMessage(...message) {
      if (document.querySelector(".plot")) is_held = true
      else super.postMessage(...message)
    }
  }

  // The cells in the bright bands, each with its column, its row from the top, and its box.
  function bright_cells(chart) {
    const box = chart.getBoundingClientRect()
    const { width: columns, height: rows } = chart.querySelector("svg").viewBox.baseVal
    const [width, height] = [box.width / columns, box.height / rows]
    return bright_paths(chart).flatMap(path =>
      [...path.getAttribute("d").matchAll(/M(\d+) (\d+)h1v(\d+)/g)].flatMap(run => {
        const [column, top, count] = run.slice(1).map(Number)
        return Array.from({ length: count }, (_, down) => {
          const row = top + down
          const [x, y] = [box.x + (column + 0.5) * width, box.y + (row + 0.5) * height]
          return { column, row, x, y, width, height }
        })
      }))
  }

  function bright_paths(chart) {
    return [0, 1, 2, 3, 4, 5, 6, 7].map(band => chart.querySelector(`.band-${band}`))
  }

  // The middle of each pixel, on or near the chart, that has just the color of a bright band.
  async function bright_pixels(chart) {
    const colors = new Set(bright_paths(chart).map(it => getComputedStyle(it).fill))
    const { data, width } = await screenshot()
    const [box, scale, found] = [chart.getBoundingClientRect(), devicePixelRatio, []]
    for (let y = Math.floor((box.top - 3) * scale); y < (box.bottom + 3) * scale; y++) {
      for (let x = Math.floor((box.left - 3) * scale); x < (box.right + 3) * scale; x++) {
        const at = (y * width + x) * 4
        if (!colors.has(`rgb(${data[at]}, ${data[at + 1]}, ${data[at + 2]})`)) continue
        found.push({ x: (x + 0.5) / scale, y: (y + 0.5) / scale })
      }
    }

    return found
  }

  const from_middle = (cell, { x, y }) => Math.hypot(x - cell.x, y - cell.y)
  const from_edge = (cell, { x, y }) => Math.hypot(
    Math.max(Math.abs(x - cell.x) - cell.width / 2, 0),
    Math.max(Math.abs(y - cell.y) - cell.height / 2, 0),
  )

  async function compare(chart, covered) {
    chart.scrollIntoView({ block: "center", inline: "center", behavior: "instant" })
    if (covered !== undefined) put_ring_over(chart, covered)
    await next_frame()
    const [cells, pixels] = [bright_cells(chart), await bright_pixels(chart)]
    const ring = chart.querySelector(".ring.found").getBoundingClientRect()
    const middle = { x: ring.x + ring.width / 2, y: ring.y + ring.height / 2 }
    return {
      cells: cells.length,
      pixels: pixels.length,
      hidden: cells.filter(cell => !pixels.some(it => from_middle(cell, it) <= 2)).length,
      stray: pixels.filter(it => !cells.some(cell => from_edge(cell, it) <= 2)).length,
      outside_ring: pixels.filter(it => from_middle(middle, it) > ring.width / 2).length,
    }
  }

  // Points so that the line of the orange ring goes over a cell, from the side that has more room.
  function put_ring_over(chart, share) {
    const [cells, box] = [bright_cells(chart), chart.getBoundingClientRect()]
    const { x, y } = cells[Math.floor(share * cells.length)]
    const clientX = x < box.x + box.width / 2 ? x + 14 : x - 14
    chart.dispatchEvent(new PointerEvent("pointermove", { clientX, clientY: y, bubbles: true }))
  }

  while (!is_held) await next_frame()
  const trip = texts(".trip dt + dd")
  const seen = []
  for (const scene of scenes) {
    Object.assign(frameElement, { width: scene.width, height: scene.height })
    for (const button of document.querySelectorAll(".chart button")) {
      if (button.textContent == scene.side) button.click()
    }

    if ("spare" in scene) {
      slide(document.querySelector("#budget"), (parseFloat(trip[2]) + scene.spare).toFixed(2))
    }

    await next_frame()
    const card = document.querySelector("li:has(.name[aria-current=true]) .shades")
    const plot = document.querySelector(".plot .shades")
    seen.push({
      scene,
      trip: trip.join(", "),
      card: await compare(card),
      plot: await compare(plot, scene.covered),
    })
  }

  return { seen }
}

export const sides = ["Arrival date", "Days in flight"]

// A scene has the window's `width` and `height`, and the choice of `side`. It may set the budget to
// leave some to `spare`, and have a trip `covered` by the orange ring, from 0 for the first to just
// under 1 for the last. For each scene, this gives the asteroid's `trip` and, for its `card` and its
// `plot`, counts of
// - `cells` that fit, and of those `hidden`, with no bright pixel within two of their middle
// - `pixels` that are bright, those that are `stray` by more than two from any cell that fits, and
//   those `outside_ring`.
export async function see_charts(query, scenes, scale = 1) {
  return (await visit(query, look, { given: scenes, scale })).seen
}
