#!/usr/bin/env node
// Reads the stars and the bars back from Chromium's pixels, as a person would see them.
import assert from "node:assert/strict"
import { isDeepStrictEqual } from "node:util"
import { withTab } from "./helpers/browser.mjs"
import { daysAgo, joined, settings, signedIn, withServer } from "./helpers/server.mjs"

const forcedThemes = [["active", "light"], ["active", "dark"]]
const everyTheme = [["none", "light"], ["none", "dark"], ...forcedThemes]

async function setTheme(tab, [forced, scheme]) {
  const features =
    [{ name: "forced-colors", value: forced }, { name: "prefers-color-scheme", value: scheme }]
  await tab.send("Emulation.setEmulatedMedia", { features })
}

// Whether `color` stands out from `ground`, by WCAG's ratio of contrast.
function isInk(color, ground) {
  const [one, other] = [color, ground].map(channels => {
    const [red, green, blue] = channels.map(it => (it / 255) ** 2.2)
    return 0.2126 * red + 0.7152 * green + 0.0722 * blue + 0.05
  })
  return Math.max(one / other, other / one) > 2.3
}

// Gives the stars that are filled in each match, in tenths. It looks across each star's arms,
// inside its outline, where a fill of three to seven tenths can be told apart.
async function tenthsIn(tab, selector) {
  const [readings, boxes] = [[], await tab.boxes(selector)]
  for (const box of boxes) {
    const colorAt = await tab.pixels(box)
    const stars = Math.round(box.width / box.height)
    let tenths = 0
    for (let star = 0; star < stars; star++) {
      const filled = [0.25, 0.35, 0.45, 0.55, 0.65, 0.75].filter(across => isInk(
        colorAt(box.x + (star + across) * box.height, box.y + 0.43 * box.height),
        colorAt(box.x, box.y),
      ))
      tenths += [0, 3, 4, 5, 6, 7, 10][filled.length]
    }
    readings.push(tenths)
  }

  // A table's columns shift when the words of a time in it change, and the pictures then miss.
  return isDeepStrictEqual(await tab.boxes(selector), boxes) ? readings : tenthsIn(tab, selector)
}

// Gives how much of each track its bar fills, to the nearest tenth.
async function barsIn(tab, selector) {
  const lengths = []
  for (const box of await tab.boxes(selector)) {
    const [colorAt, middle] = [await tab.pixels(box), box.y + box.height / 2]
    const filled = range(10).filter(tenth => isInk(
      colorAt(box.x + (box.width * (tenth + 0.5)) / 10, middle),
      colorAt(box.x - 3, middle),
    ))
    lengths.push(filled.length / 10)
  }
  return lengths
}

const range = count => [...Array(count).keys()]
const distance = (one, other) => Math.hypot(...one.map((channel, at) => channel - other[at]))

// Gives the average color inside a mark, by which patterns differ too. It fails if none shows.
async function shadeOf(tab, box) {
  const [colorAt, middle] = [await tab.pixels(box), box.y + box.height / 2]
  const ground = colorAt(box.x + box.width / 2, box.y - 3)
  assert.ok([0.4, 1.5].some(inset => isInk(colorAt(box.x + inset, middle), ground)), "it's unseen")
  const inside = range(900).map(at => colorAt(
    box.x + box.width * (0.2 + (at % 30) / 50),
    box.y + box.height * (0.2 + Math.floor(at / 30) / 50),
  ))
  return range(3).map(channel => inside.reduce((sum, color) => sum + color[channel], 0) / 900)
}

async function starsChosen(tab, stars) {
  await tab.click(`.picker [value="${stars}"]`)
  await tab.until(stars => document.querySelectorAll(".picker .on").length === stars, stars)
  return tenthsIn(tab, ".picker svg")
}

async function review(customer, subject, stars, days = 1) {
  const typed = { subject, day: daysAgo(days), stars, words: "That's how it went." }
  return customer("first_word/write", { name: await customer("account/my_name"), typed })
}

async function checkThreeReviews(tab, ann) {
  await review(ann, "Brakes", 1, 3)
  const [chain, gears] = [await review(ann, "Chain", 1, 2), await review(ann, "Gears", 5, 1)]

  await tab.signIn(settings.OWNER_EMAIL)
  for (const theme of forcedThemes) {
    await setTheme(tab, theme)
    for (const [path, tenths] of [
      ["/to-answer", [10, 10, 50]],
      ["/", [23, 23, 50, 10, 10]],
      [`/reviews/${chain}`, [10]],
      [`/reviews/${gears}`, [50]],
    ]) {
      await tab.visit(path)
      assert.deepEqual(await tenthsIn(tab, ".stars"), tenths)
    }

    await tab.visit("/track-record")
    assert.deepEqual(await barsIn(tab, ".track"), [0.5, 0, 0, 0, 1, 0.5, 0, 0, 0, 1])
  }

  await tab.signIn("ann@example.com")
  await tab.visit("/write")
  for (const theme of forcedThemes) {
    await setTheme(tab, theme)
    assert.deepEqual(await starsChosen(tab, 2), [10, 10, 0, 0, 0])
  }
}

// With the three above, these have every rating and every recovery, and average 2.4 and then 2.5.
const moreRatings = [[1, 5], [2, 4], [1, "answered"], [2], [1, 3], [3, 2], [4, 1], [5, 3]]

async function addMoreReviews(owner) {
  for (const [number, [first, second]] of moreRatings.entries()) {
    const customer = await joined(`Customer ${number}`, `c${number}@example.com`)
    const id = await review(customer, "Wheel", first)
    if (!second) continue
    const { story } = await owner("feed/one", { id })
    await owner("answers/send", { seen: story.opening, remedy: "thanks", words: "Noted." })
    if (second === "answered") continue
    await customer("second_word/give", { id, typed: { stars: second, words: "" } })
  }
}

// A row of stars has its number in its label, or else beside it. The scenes check those numbers.
async function checkStars(tab) {
  const averages = await tab.boxes(".figure:has(+ .stars)")
  const told = (await tab.boxes(".stars")).map(row => parseInt(row.text) || averages.shift().text)
  assert.notEqual(told.length, 0)
  assert.deepEqual(await tenthsIn(tab, ".stars"), told.map(stars => Math.round(stars * 10)))
}

async function checkBars(tab) {
  const counts = (await tab.boxes(".track + .number")).map(it => Number(it.text))
  assert.deepEqual(await barsIn(tab, ".track"), counts.map(count => count / Math.max(...counts)))
}

// No two parts of the bar under "Won back" look alike, and each mark in its key is like its own.
async function checkRecoveries(tab) {
  const shades = []
  for (const part of await tab.boxes(".shares span")) shades.push(await shadeOf(tab, part))
  assert.equal(shades.length, 4)
  const side = await tab.run(() => {
    return parseFloat(getComputedStyle(document.querySelector(".legend li"), "::before").height)
  })

  for (const [at, { x, y, height }] of (await tab.boxes(".legend li")).entries()) {
    const mark = await shadeOf(tab, { x, y: y + (height - side) / 2, width: side, height: side })
    for (const other of shades.toSpliced(at, 1)) {
      assert.ok(distance(shades[at], other) > 60, `${shades[at]} looks like ${other}`)
      assert.ok(distance(mark, shades[at]) < distance(mark, other), `mark ${at} misleads`)
    }
  }
}

async function checkEveryScreen(tab) {
  await addMoreReviews(await signedIn(settings.OWNER_EMAIL))
  for (const [email, screens] of [
    [settings.OWNER_EMAIL, {
      "/": [checkStars, checkRecoveries],
      "/to-answer": [checkStars],
      "/track-record": [checkBars],
    }],
    ["c0@example.com", { "/my-reviews": [checkStars], "/write": [checkPicker] }],
  ]) {
    await tab.signIn(email)
    for (const [path, checks] of Object.entries(screens)) {
      await tab.visit(path)
      for (const theme of everyTheme) {
        await setTheme(tab, theme)
        for (const check of checks) await check(tab)
      }
    }
  }
}

async function checkPicker(tab) {
  for (const stars of [1, 2, 3, 4, 5]) {
    assert.deepEqual(await starsChosen(tab, stars), range(5).map(at => (at < stars ? 10 : 0)))
  }
}

await withServer(settings, () => withTab(async tab => {
  const window = { width: 1100, height: 3000, deviceScaleFactor: 1, mobile: false }
  await tab.send("Emulation.setDeviceMetricsOverride", window)
  await checkThreeReviews(tab, await joined("Ann", "ann@example.com"))
  await checkEveryScreen(tab)
}))
