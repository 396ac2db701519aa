#!/usr/bin/env node
// Reads the stars and the bars back from Chromium's pixels, as a person would see them.
import assert from "node:assert/strict"
import { withTab } from "./helpers/browser.mjs"
import { daysAgo, joined, settings, withServer } from "./helpers/server.mjs"

const forcedThemes = [["active", "light"], ["active", "dark"]]

async function setTheme(tab, [forced, scheme]) {
  const features =
    [{ name: "forced-colors", value: forced }, { name: "prefers-color-scheme", value: scheme }]
  await tab.send("Emulation.setEmulatedMedia", { features })
  console.log(`forced colors: ${forced}, ${scheme}`)
}

// Whether `color` stands out from `ground`, by WCAG's ratio of contrast.
function isInk(color, ground) {
  const [one, other] = [color, ground].map(channels => {
    const [red, green, blue] = channels.map(it => (it / 255) ** 2.2)
    return 0.2126 * red + 0.7152 * green + 0.0722 * blue + 0.05
  })
  return Math.max(one / other, other / one) > 2.3
}

// Gives the stars that are filled in each match, in tenths. It looks across each star's arms,
// inside its outline, where a fill of three to seven tenths can be told apart.
async function tenthsIn(tab, selector) {
  const readings = []
  for (const box of await tab.boxes(selector)) {
    const colorAt = await tab.pixels(box)
    const stars = Math.round(box.width / box.height)
    let tenths = 0
    for (let star = 0; star < stars; star++) {
      const filled = [0.25, 0.35, 0.45, 0.55, 0.65, 0.75].filter(across => isInk(
        colorAt(box.x + (star + across) * box.height, box.y + 0.43 * box.height),
        colorAt(box.x, box.y),
      ))
      tenths += [0, 3, 4, 5, 6, 7, 10][filled.length]
    }
    readings.push(tenths)
  }
  return readings
}

// Gives how much of each track its bar fills, to the nearest quarter.
async function barsIn(tab, selector) {
  const lengths = []
  for (const box of await tab.boxes(selector)) {
    const [colorAt, middle] = [await tab.pixels(box), box.y + box.height / 2]
    const filled = [1, 3, 5, 7].filter(eighths => {
      return isInk(colorAt(box.x + (box.width * eighths) / 8, middle), colorAt(box.x - 3, middle))
    })
    lengths.push(filled.length / 4)
  }
  return lengths
}

async function starsChosen(tab, stars) {
  await tab.click(`.picker [value="${stars}"]`)
  await tab.until(stars => document.querySelectorAll(".picker .on").length === stars, stars)
  return tenthsIn(tab, ".picker svg")
}

async function review(customer, subject, stars, days = 1) {
  const typed = { subject, day: daysAgo(days), stars, words: "That's how it went." }
  return customer("first_word/write", { typed })
}

await withServer(settings, () => withTab(async tab => {
  const window = { width: 1100, height: 2400, deviceScaleFactor: 1, mobile: false }
  await tab.send("Emulation.setDeviceMetricsOverride", window)
  const ann = await joined("Ann", "ann@example.com")
  await review(ann, "Brakes", 1, 3)
  const [chain, gears] = [await review(ann, "Chain", 1, 2), await review(ann, "Gears", 5, 1)]

  await tab.signIn(settings.OWNER_EMAIL)
  for (const theme of forcedThemes) {
    await setTheme(tab, theme)
    for (const [path, tenths] of [
      ["/to-answer", [10, 10, 50]],
      ["/", [23, 23, 50, 10, 10]],
      [`/reviews/${chain}`, [10]],
      [`/reviews/${gears}`, [50]],
    ]) {
      await tab.visit(path)
      assert.deepEqual(await tenthsIn(tab, ".stars"), tenths)
    }

    await tab.visit("/track-record")
    assert.deepEqual(await barsIn(tab, ".track"), [0.5, 0, 0, 0, 1, 0.5, 0, 0, 0, 1])
  }

  await tab.signIn("ann@example.com")
  await tab.visit("/write")
  for (const theme of forcedThemes) {
    await setTheme(tab, theme)
    assert.deepEqual(await starsChosen(tab, 2), [10, 10, 0, 0, 0])
  }
}))
