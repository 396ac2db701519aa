#!/usr/bin/env node
// A real browser remembers more than a scene's does: whole pages, and what was in their fields.
// This searches in Chromium, signs out, and looks for what was typed in all that's left.
import assert from "node:assert/strict"
import { withTab } from "./helpers/browser.mjs"
import { daysAgo, joined, settings, withServer } from "./helpers/server.mjs"

const box = "[type=search]"

async function listed(tab, search, subjects) {
  await tab.until((box, search, subjects) => {
    const shown = [...document.querySelectorAll(".story h3")].map(it => it.innerText)
    return document.querySelector(box)?.value === search && shown.join(" ") === subjects
  }, box, search, subjects)
}

async function openReview(tab) {
  await tab.click(".story a", "Brakes")
  await tab.until(() => document.querySelector("h1")?.innerText === "Ann's review")
}

async function checkEachEntry(tab, part) {
  const { entries } = await tab.send("Page.getNavigationHistory")
  assert.ok(!JSON.stringify(entries).includes(part), JSON.stringify(entries.map(it => it.url)))
  for (const { id, url } of [...entries.toReversed(), ...entries]) {
    if (!url.startsWith(process.env.URL)) continue
    await tab.send("Page.navigateToHistoryEntry", { entryId: id })
    await tab.until(url => location.href === url && !!document.querySelector("h1"), url)
    const left = await tab.run(async () => {
      await new Promise(resolve => setTimeout(resolve, 200))  // for anything that's put back late
      const fields = [...document.querySelectorAll("input")].map(it => it.value)
      const kept = [history.state, { ...sessionStorage }, { ...localStorage }, document.cookie]
      return JSON.stringify([fields, kept, document.body.innerText])
    })
    assert.ok(!left.includes(part), `${url} has ${left}`)
  }
}

await withServer(settings, async () => {
  for (const [name, subject, details] of [["Ann", "Brakes", "07700 900123"], ["Bo", "Chain", ""]]) {
    const customer = await joined(name, `${name.toLowerCase()}.lee@example.com`)
    const typed = { subject, day: daysAgo(1), stars: 1, words: "It's no better." }
    const id = await customer("first_word/write", { name, typed })
    await customer("contacts/set", { id, change: { was: "", now: details } })
  }

  for (const [email, search, part] of [
    [settings.OWNER_EMAIL, "ann.lee@example.com", "ann.lee"],
    ["ann.lee@example.com", "07700 900123", "900123"],
  ]) {
    await withTab(async tab => {
      await tab.signIn(email)
      await tab.type(box, search)
      await listed(tab, search, "Brakes")
      await openReview(tab)
      await tab.run(() => history.back())
      await listed(tab, search, "Brakes")

      // Another document opens while the search is showing, so the browser may keep that one whole.
      await tab.visit("/")
      await tab.type(box, search)
      await listed(tab, search, "Brakes")
      await openReview(tab)
      await tab.click(".account-menu")
      await tab.click("[role=menuitem]", "Sign out")
      await tab.until(() => !!document.querySelector("a[href='/sign-in']"))
      await checkEachEntry(tab, part)
    })
  }
})
