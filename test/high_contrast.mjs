#!/usr/bin/env node
// Checks of the built page with forced colors, which a page test can't switch on. They go by the
// screen's pixels, since forcing a color doesn't show in the page's own styles.
import assert from "node:assert/strict"
import { after, test } from "node:test"
import { closeChromium, openGame } from "./chromium.mjs"

after(closeChromium)

const limits = { timeout: 300_000 }
const contrastThemes = ["light", "dark"]

// A theme is "usual", or one of those.
function setTheme(tab, theme) {
  return tab.send("Emulation.setEmulatedMedia", {
    features: [
      { name: "forced-colors", value: theme === "usual" ? "none" : "active" },
      { name: "prefers-color-scheme", value: theme === "light" ? "light" : "dark" },
      { name: "prefers-reduced-motion", value: "reduce" },
    ],
  })
}

async function openWithOneStar(t) {
  const tab = await openGame(t, () => localStorage.setItem("record", `{"best":{"monday":1}}`))
  await tab.resize(860, 800, 2)
  await tab.click("[role=tab]:nth-child(1)")

  // No theme changes the tower, which makes a screenshot much slower.
  await tab.run(() => document.querySelectorAll("canvas").forEach(it => it.style.opacity = 0))
  return tab
}

// Draws the screen on `window.pen`, and keeps the one before it on `window.lastPen`.
async function takeScreenshot(tab) {
  // An inherited color starts to change only when its parent's has, so this takes some rounds.
  await tab.run(() => {
    while (document.getAnimations().length > 0) document.getAnimations().forEach(it => it.finish())
  })

  const { data } = await tab.send("Page.captureScreenshot", { optimizeForSpeed: true })
  await tab.run(async data => {
    const bytes = Uint8Array.from(atob(data), it => it.charCodeAt(0))
    const screen = await createImageBitmap(new Blob([bytes]))
    window.lastPen = window.pen
    window.pen = new OffscreenCanvas(screen.width, screen.height).getContext("2d")
    pen.drawImage(screen, 0, 0)
  }, data)
}

// Whether the screen differs from the last screenshot, by more than a redrawn curve might.
async function looksDifferent(tab) {
  await takeScreenshot(tab)
  return tab.run(() => {
    const { width, height } = pen.canvas
    const [before, after] = [lastPen, pen].map(it => it.getImageData(0, 0, width, height).data)
    let changes = 0
    for (let at = 0; at < before.length; at++) changes += Math.abs(before[at] - after[at]) > 20
    return changes > 12
  })
}

// A picture of each match and of `margin` around it. Each is a list of rows of colors, as 0xrrggbb.
async function pictures(tab, selector, margin = 0) {
  await takeScreenshot(tab)
  return tab.run((selector, margin) => {
    return [...document.querySelectorAll(selector)].map(element => {
      const box = element.getBoundingClientRect()
      const area = [box.x - margin, box.y - margin, box.width + 2 * margin, box.height + 2 * margin]
      const { width, height, data } = pen.getImageData(...area.map(it => it * devicePixelRatio))
      const colorAt = at => data[4 * at] << 16 | data[4 * at + 1] << 8 | data[4 * at + 2]
      return Array.from({ length: height }, (_, y) =>
        Array.from({ length: width }, (_, x) => colorAt(y * width + x)))
    })
  }, selector, margin)
}

const middle = list => list[list.length >> 1]
const centerOf = picture => middle(middle(picture))

function luminance(color) {
  const [red, green, blue] = [color >> 16, color >> 8 & 255, color & 255]
    .map(it => it <= 10 ? it / 3294 : ((it / 255 + 0.055) / 1.055) ** 2.4)
  return 0.2126 * red + 0.7152 * green + 0.0722 * blue
}

// WCAG's ratio, for the lightest and the darkest of these. It asks 3 of anything that isn't text.
function contrast(colors) {
  const levels = [...new Set(colors)].map(it => luminance(it) + 0.05)
  return Math.max(...levels) / Math.min(...levels)
}

// Reads a row of three stars, by whether each has any ink, and any in the middle of that.
function starsIn(picture) {
  const paper = picture[0][0], width = picture[0].length / 3
  const isInk = (x, y) => contrast([paper, picture[y][x]]) >= 3
  return [0, 1, 2].map(star => {
    const ink = picture.flatMap((row, y) => row.map((_, x) => [x, y]))
      .filter(([x, y]) => Math.floor(x / width) === star && isInk(x, y))
    const mean = axis => Math.round(ink.reduce((sum, it) => sum + it[axis], 0) / ink.length)
    return ink.length === 0 ? " " : isInk(mean(0), mean(1)) ? "★" : "☆"
  }).join("")
}

for (const theme of contrastThemes) {
  test(`in a ${theme} contrast theme, only the earned stars are solid`, limits, async t => {
    const tab = await openWithOneStar(t)
    await setTheme(tab, theme)
    for (const night of [2, 1]) {
      await tab.click(`[role=tab]:nth-child(${night})`)
      const [monday, tuesday] = await pictures(tab, ".week .stars")
      assert.deepEqual([starsIn(monday), starsIn(tuesday)], ["★☆☆", "☆☆☆"])
    }

    await tab.click("[role=tab]:last-child")
    assert.deepEqual((await pictures(tab, ".story .stars")).map(starsIn), ["☆☆☆"])
  })

  test(`in a ${theme} contrast theme, the gauge has its dots and warnings`, limits, async t => {
    const tab = await openWithOneStar(t)
    await setTheme(tab, theme)
    const colors = async selector => (await pictures(tab, selector)).map(centerOf)
    const [cat, owl, mouse, toad] = await colors(".orders .swatch")
    const [library] = await colors("figcaption .spilled")
    assert.equal(new Set([cat, owl, mouse, toad, library]).size, 5)
    assert.deepEqual(
      await colors(".gauge li:nth-child(7) .dot"),
      [cat, cat, owl, mouse, toad, toad, toad],
    )

    const twelve = await colors(".gauge li:nth-child(12) .dot")
    assert.equal(twelve.filter(it => it === library).length, 5)

    // No dots reach as high as this row.
    const tops = (await pictures(tab, ".gauge li", 1)).map(picture => contrast(picture[12]))
    assert.deepEqual(tops.flatMap((it, i) => it >= 3 ? [i + 1] : []), [11, 12, 13])
  })

  test(`in a ${theme} contrast theme, the button, switches and marks show`, limits, async t => {
    const tab = await openWithOneStar(t)
    await setTheme(tab, theme)
    const [button] = await pictures(tab, "#hold", 4)
    assert.ok(contrast(middle(button).slice(0, 20)) >= 3, "the big button has an edge")

    // The sound is on, and the other two switches are off.
    const switches = await pictures(tab, "header [aria-pressed]")
    const [slow, fast, sound] = switches.map(picture => middle(picture[8]))
    assert.ok(slow === fast && contrast([fast, sound]) >= 3)

    await tab.click(".recipe button")
    await tab.hold(4)
    const sizes = (await pictures(tab, ".gauge .size")).map(picture => middle(picture)[8])
    assert.ok(contrast([sizes[3], sizes[4]]) >= 3, "the size that's been reached stands out")
    const [mark] = await pictures(tab, ".gauge .tag")
    assert.ok(contrast(mark.flat()) >= 3)
  })
}

// Plays through each kind of thing that the page shows, and stops to `look` at it.
async function tour(tab, look) {
  await tab.resize(400, 1200)
  await tab.click(".recipe button")
  await look("the first visit")
  await tab.pour(7)
  await tab.hold(4)
  await look("a hold")
  await tab.frames(16)
  await look("a rattle")
  await tab.key("keyUp", " ")
  await tab.frames(80)
  await look("a wet library")
  for (const size of [7, 4, 6]) await tab.pour(size)
  await look("an empty pot")
  await tab.frames(100)
  await tab.click(".trace")
  await look("the verdict")

  await tab.click("[role=tab]:last-child")
  await tab.click(".recipe button")
  for (const size of [5, 3]) await tab.pour(size)
  await tab.click(".picker button")
  await look("a step that came too soon, and a number that's refused")
  await tab.click("[aria-label='How to play']")
  await look("the help")
}

test("in high contrast, all words, icons and colored dots can be made out", limits, async t => {
  const tab = await openWithOneStar(t)
  await tour(tab, async scene => {
    // Dots that the froth has passed are meant to fade.
    const names = await tab.run(() => {
      for (const it of document.querySelectorAll("[data-part]")) delete it.dataset.part
      const top = document.querySelector("dialog") ?? document.querySelector("main")
      return [...top.querySelectorAll(":is(svg, [style*=color], :not(:has(*), :empty))")]
        .filter(it => !it.closest(".sr-only, .passed .dots") && it.checkVisibility())
        .filter(it => it.getBoundingClientRect().bottom < innerHeight)
        .map(it => (it.dataset.part = "", it.outerHTML.slice(0, 120)))
    })

    const keys = "[data-part][style*=color]:empty:not(.drained)"
    await setTheme(tab, "usual")
    const usualColors = (await pictures(tab, keys)).map(centerOf)
    for (const theme of contrastThemes) {
      await setTheme(tab, theme)
      const parts = await pictures(tab, "[data-part]", 1)
      const faint = names.filter((_, i) => contrast(parts[i].flat()) < 3)
      assert.deepEqual(faint, [], `${scene}, ${theme}`)
      assert.deepEqual((await pictures(tab, keys)).map(centerOf), usualColors, `${scene}, ${theme}`)
    }
  })
})

// The page shows each state by a class or by an ARIA attribute. This tries taking each one away.
test("in high contrast, every state that usually shows still does", limits, async t => {
  const tab = await openWithOneStar(t)

  // Two of these only color a figure that says the same, and the third tells nothing.
  const tried = new Set(["DIV.wet", "LI.full", "BUTTON.ghost"]), lost = []
  await tour(tab, async () => {
    const names = await tab.run(() => {
      window.states = new Map()
      const top = document.querySelector("dialog") ?? document.querySelector("main")
      for (const it of top.querySelectorAll("*")) {
        for (const name of it.classList) {
          states.set(`${it.tagName}.${name}`, () => it.classList.toggle(name))
        }

        for (const name of ["aria-current", "aria-disabled", "aria-pressed", "aria-selected"]) {
          const value = it.getAttribute(name)
          if (value === null || value === "false") continue
          states.set(`${it.parentElement.parentElement.className} ${it.tagName}[${name}]`, () =>
            it.hasAttribute(name) ? it.removeAttribute(name) : it.setAttribute(name, value))
        }
      }

      return [...states.keys()]
    })

    let showing = names.filter(name => !tried.has(name))
    for (const name of showing) tried.add(name)
    for (const theme of ["usual", ...contrastThemes]) {
      await setTheme(tab, theme)
      await takeScreenshot(tab)
      const unseen = []
      for (const name of showing) {
        await tab.run(name => states.get(name)(), name)
        if (!await looksDifferent(tab)) unseen.push(name)
        await tab.run(name => { states.get(name)(); pen = lastPen }, name)
      }

      if (theme === "usual") showing = showing.filter(name => !unseen.includes(name))
      else lost.push(...unseen.map(name => `${name}, ${theme}`))
    }
  })

  for (const name of ["LI.unsafe", "LI.waiting", "LI.lit"]) assert.ok(tried.has(name), name)
  assert.deepEqual(lost, [])
})
