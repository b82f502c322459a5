#!/usr/bin/env node
// Checks of the built page that need an event which a page test can't send, or something which it
// can't observe. Every other test of the page belongs in a .tests file.
import assert from "node:assert/strict"
import { after, test } from "node:test"
import { setTimeout as sleep } from "node:timers/promises"
import { closeChromium, openGame } from "./chromium.mjs"

after(closeChromium)

const limits = { timeout: 120_000 }

// What the big button says, what's in the pot, and the pours so far.
async function state(tab) {
  return (await tab.texts("#hold, .figures dd")).slice(0, 3)
}

test("a hold pours nothing if the window loses the focus but stays in view", limits, async t => {
  const tab = await openGame(t)
  await tab.hold(4)
  assert.deepEqual(await state(tab), ["Let go to pour 4", "32", "0 / par 4"])
  await tab.run(() => window.dispatchEvent(new Event("blur")))
  await tab.frames(40)
  await tab.key("keyUp", " ")
  assert.deepEqual(await state(tab), ["Hold the lid", "36", "0 / par 4"])
})

test("letting go of the mouse's main button pours, though another is down", limits, async t => {
  const tab = await openGame(t)
  await tab.toggleButton(".stage", "left")
  await tab.frames(8)
  await tab.toggleButton(".stage", "right")
  await tab.toggleButton(".stage", "left")
  await tab.frames(30)
  assert.deepEqual(await state(tab), ["Hold the lid", "32", "1 / par 4"])
})

// Every list of up to `most` of these choices.
function sequences(choices, most) {
  if (most === 0) return [[]]
  const shorter = sequences(choices, most - 1)
  return [[], ...choices.flatMap(first => shorter.map(rest => [first, ...rest]))]
}

test("whatever the other buttons do, a hold ends just when the main one is up", limits, async t => {
  const tab = await openGame(t)
  for (const part of [".stage", "#hold"]) {
    for (const others of sequences(["right", "middle"], 3)) {
      const steps = `${part}: ${others}`
      for (const button of ["left", ...others]) {
        await tab.toggleButton(part, button)
        assert.deepEqual(await state(tab), ["Let go to pour 1", "35", "0 / par 4"], steps)
      }

      // Going through the others again leaves them all up.
      for (const button of ["left", ...others]) {
        await tab.toggleButton(part, button)
        assert.deepEqual(await state(tab), ["Hold the lid", "35", "1 / par 4"], steps)
      }

      await tab.press("r")
    }
  }
})

function recordWriting() {
  const fillText = CanvasRenderingContext2D.prototype.fillText
  window.written = []
  CanvasRenderingContext2D.prototype.fillText = function (text, ...rest) {
    written.push(text)
    fillText.call(this, text, ...rest)
  }
}

function writingInNextFrame(tab) {
  return tab.run(async () => {
    written.length = 0
    await runFrames(1)
    return written
  })
}

// The pot's number comes first, then each bowl's, and then each place's count.
async function numbersDrawn(tab) {
  return (await writingInNextFrame(tab)).filter(text => /\d/.test(text)).join(" ")
}

test("the tower's numbers are right during a hold, after it and at the end", limits, async t => {
  const tab = await openGame(t, recordWriting)
  await tab.pour(7)
  await tab.frames(80)
  assert.equal(await numbersDrawn(tab), "29 2/5 1/3 1/3 3/7")
  await tab.hold(14)
  assert.equal(await numbersDrawn(tab), "15 2/5 1/3 1/3 3/7 +2 +10 +2")
  await tab.key("keyUp", " ")
  for (const size of [14, 1]) await tab.pour(size)
  await tab.frames(80)
  assert.equal(await numbersDrawn(tab), "0 5/5 3/3 1/3 3/7 5 3 1 3 20 4")
})

test("a pour that would wet the library is counted there too", limits, async t => {
  const tab = await openGame(t, recordWriting)
  await tab.hold(12)
  assert.deepEqual(await tab.texts("#hold"), ["It’s rattling! Pour 12"])
  const counts = (await writingInNextFrame(tab)).filter(text => text.startsWith("+"))
  assert.deepEqual(counts, ["+2", "+5", "+5"])
})

test("starting over clears the splashes", limits, async t => {
  const tab = await openGame(t, recordWriting)
  await tab.hold(18)
  assert.ok((await writingInNextFrame(tab)).includes("Kaboom!"))
  await tab.press("r")
  assert.ok(!(await writingInNextFrame(tab)).includes("Kaboom!"))
})

// Each ladleful is drawn with a gleam, and one on the stairs is drawn last.
function recordGleams() {
  const ellipse = CanvasRenderingContext2D.prototype.ellipse
  CanvasRenderingContext2D.prototype.ellipse = function (x, y, radius, ...rest) {
    if (radius === 2.4) window.gleam = { x, y }
    ellipse.call(this, x, y, radius, ...rest)
  }
}

// How far a ladleful is drawn to move in each of some frames, which are much shorter than a tick.
function strides(tab) {
  return tab.run(async () => {
    const found = []
    await runFrames(2, 2)
    while (found.length < 30) {
      const before = gleam
      await runFrames(1, 2)
      found.push(Math.hypot(gleam.x - before.x, gleam.y - before.y))
    }

    return found
  })
}

test("fast soup moves in every frame, three times as far as usual", limits, async t => {
  const tab = await openGame(t, recordGleams)
  await tab.send("Emulation.setEmulatedMedia", {
    features: [{ name: "prefers-reduced-motion", value: "reduce" }],
  })

  await tab.pour(1)
  await tab.frames(20)
  const [usual] = await strides(tab)
  await tab.press("f")
  for (const stride of await strides(tab)) {
    assert.ok(Math.abs(stride / usual - 3) < 0.1, `${stride} against ${usual}`)
  }
})

// This is what a page sees when the GPU restarts, as it may after sleep or when memory is short.
function loseCanvases(tab) {
  return tab.run(() => {
    for (const canvas of document.querySelectorAll("canvas")) {
      canvas.dispatchEvent(new Event("contextlost"))
      canvas.getContext("2d").reset()
      canvas.dispatchEvent(new Event("contextrestored"))
    }
  })
}

test("the tower comes back after the browser loses its canvases", limits, async t => {
  const tab = await openGame(t)
  await loseCanvases(tab)
  await tab.frames(2)
  const pixel = await tab.run(() => backdrop.getContext("2d").getImageData(300, 300, 1, 1).data)
  assert.equal(pixel[3], 255)
})

// A tiny copy of each canvas, which is enough to tell one that's been wiped or stretched.
function thumbnails(tab) {
  return tab.run(() => [...document.querySelectorAll("canvas")].map(canvas => {
    const pen = new OffscreenCanvas(16, 16).getContext("2d")
    pen.drawImage(canvas, 0, 0, 16, 16)
    return pen.getImageData(0, 0, 16, 16).data.join()
  }))
}

test("whatever wipes the canvases, in any order, the same picture returns", limits, async t => {
  const tab = await openGame(t)
  await tab.send("Emulation.setEmulatedMedia", {
    features: [{ name: "prefers-reduced-motion", value: "reduce" }],
  })

  const andBack = (...size) => async () => {
    await tab.resize(...size)
    await tab.frames(1)
    await tab.resize(1000, 700)
  }

  const upsets = {
    loss: () => loseCanvases(tab),
    resize: andBack(390, 664),
    zoom: andBack(1000, 700, 2),
  }

  await tab.frames(1)
  const picture = await thumbnails(tab)
  for (const names of sequences(Object.keys(upsets), 2)) {
    for (const name of names) await upsets[name]()
    await tab.frames(2)
    const isSame = (await thumbnails(tab)).map((it, i) => it === picture[i])
    assert.deepEqual(isSame, [true, true], `after ${names}`)
  }
})

// Puts a meter on everything that's connected to the speakers.
function listen() {
  const connect = AudioNode.prototype.connect
  window.meters = []
  AudioNode.prototype.connect = function (target) {
    if (target instanceof AudioDestinationNode) {
      meters.push(connect.call(this, new AnalyserNode(this.context, { fftSize: 512 })))
    }

    return connect.call(this, target)
  }

  // Whether anything is heard in this much real time. It returns as soon as something is.
  window.isHeardWithin = async ms => {
    const samples = new Float32Array(512), end = performance.now() + ms
    while (performance.now() < end) {
      for (const meter of meters.filter(it => it.context.state === "running")) {
        meter.getFloatTimeDomainData(samples)
        if (samples.some(sample => sample !== 0)) return true
      }

      await new Promise(resolve => setTimeout(resolve, 10))
    }

    return false
  }
}

const isHeardWithin = (tab, ms) => tab.run(ms => isHeardWithin(ms), ms)

// Sends ten ladlefuls into the moat, which splash one after another for a second. Sound keeps real
// time, so a busy machine may miss them and have to try again.
async function startSplashing(tab, sizes = [14]) {
  for (let tries = 0; tries < 5; tries++) {
    await tab.press("r")
    for (const size of sizes) await tab.pour(size)
    await tab.frames(23)
    if (await isHeardWithin(tab, 2000)) return
  }

  assert.fail("the game makes no sound")
}

test("M silences the splashes that were about to be heard", limits, async t => {
  const tab = await openGame(t, listen)
  await startSplashing(tab)
  await tab.press("m")
  await sleep(300)
  assert.ok(!await isHeardWithin(tab, 1000))
})

test("however the sound is switched off, nothing is heard until it's back on", limits, async t => {
  const tab = await openGame(t, listen)
  const switches = {
    key: () => tab.press("m"),
    button: () => tab.click("[aria-label=Sound]"),
    "another tab": () => tab.run(() => {
      const newValue = JSON.stringify({ has_sound: false })
      localStorage.setItem("settings", newValue)
      const change = { key: "settings", newValue, storageArea: localStorage }
      dispatchEvent(new StorageEvent("storage", change))
    }),
  }

  for (const [name, switchOff] of Object.entries(switches)) {
    await startSplashing(tab)
    await switchOff()
    await sleep(300)
    assert.ok(!await isHeardWithin(tab, 300), `just after ${name}`)

    // Between them these wet the library, sweep up a trickle and blow the lid off.
    await tab.press("r")
    for (const size of [12, 1, 8, 18]) await tab.pour(size)
    await tab.frames(40)
    assert.ok(!await isHeardWithin(tab, 1000), `playing on after ${name}`)
    await tab.press("m")
  }

  await startSplashing(tab)
})

test("starting over silences the old supper's splashes", limits, async t => {
  const tab = await openGame(t, listen)
  await startSplashing(tab)
  await tab.press("r")
  await sleep(300)
  assert.ok(!await isHeardWithin(tab, 1000))
})

test("however a supper is left, only the new one is heard", limits, async t => {
  const tab = await openGame(t, listen)

  // The last two buttons are in the report, so those suppers have to empty the pot.
  const ways = [
    ["[aria-label='Start over']", [14]],
    ["[role=tab]:nth-child(7)", [14]],
    ["[role=tab]:last-child", [14]],
    [".onward button:first-child", [8, 14, 14]],
    [".onward button:last-child", [8, 14, 14]],
  ]

  for (const [button, sizes] of ways) {
    await startSplashing(tab, sizes)
    while ((await tab.texts(button)).length === 0) await tab.frames(1)
    await tab.click(button)
    await sleep(300)
    assert.ok(!await isHeardWithin(tab, 1000), button)
    await tab.click("[role=tab]:first-child")
  }

  await startSplashing(tab)
})

// The processor's time is measured, since a busy machine would stretch the clock's.
test("every guest night starts without a noticeable wait", { timeout: 300_000 }, async t => {
  const tab = await openGame(t)
  await tab.click("[role=tab]:last-child")
  await tab.send("Performance.enable", { timeDomain: "threadTicks" })
  const scriptSeconds = async () =>
    (await tab.send("Performance.getMetrics")).metrics.find(it => it.name === "TaskDuration").value

  let slowest = { seconds: 0 }
  for (let number = 999; number >= 1; number--) {
    const before = await scriptSeconds()
    const name = await tab.run(async number => {
      const field = document.querySelector("#guest-number")
      field.value = number
      field.dispatchEvent(new Event("input", { bubbles: true }))
      field.form.requestSubmit()
      await new Promise(resolve => setTimeout(resolve))
      return document.querySelector(".story h2 span").textContent
    }, number)

    assert.equal(name, `Guest night ${number}`)
    const seconds = await scriptSeconds() - before
    if (seconds > slowest.seconds) slowest = { number, seconds }
  }

  t.diagnostic(`slowest: ${JSON.stringify(slowest)}`)
  assert.ok(slowest.seconds < 0.5, JSON.stringify(slowest))
})
