#!/usr/bin/env node
// Starts the built server with no settings, and then again with an owner. It fills that one with
// the longest reviews that are allowed, from several customers at once, and reads the figures back.
// It follows up the promise on each, and searches by address and by number. Last, it disables an
// owner who has sent many invitations.
import assert from "node:assert/strict"
import {
  daysAgo, joined, logged, password, person, settings, signedIn, withServer,
} from "./helpers/server.mjs"

const customers = 200
const reviewsEach = 5
const invitations = 1000
const longest = "🚲".repeat(1000)
const contact = "📞".repeat(200)
const due = new Date(Date.now() + 90 * 86_400_000).toISOString().slice(0, 10)

const writers = new Map()  // by review id

// Every review begins with one star. Half of the customers end with five, and the rest with two.
async function complain(number, owner) {
  const name = `Customer ${number}`
  const call = await joined(name, `c${number}@example.com`)
  for (let days = 1; days <= reviewsEach; days++) {
    const typed = { subject: "Brakes", day: daysAgo(days), stars: 1, words: longest }
    const id = await call("first_word/write", { name, typed })
    writers.set(id, call)
    await call("contacts/set", { id, change: { was: "", now: contact } })
    const { story } = await owner("feed/one", { id })
    await owner("answers/send", { seen: story.opening, remedy: "redo", words: longest, due })
    await call("second_word/give", { id, typed: { stars: number % 2 ? 5 : 2, words: longest } })
  }
}

async function everyPage(call, search) {
  const ids = []
  for (let after = ""; after != null; ) {
    const page = await call("feed/list", { filter: "everything", search, after })
    ids.push(...page.stories.map(story => story.opening.id))
    after = page.next
  }
  return ids
}

await withServer({}, async () => assert.ok((await fetch(process.env.URL)).ok))

await withServer(settings, async () => {
  const [owner, visitor] = [await signedIn(settings.OWNER_EMAIL), person()]
  for (let first = 0; first < customers; first += 4) {
    await Promise.all([0, 1, 2, 3].map(offset => complain(first + offset, owner)))
  }

  console.time("figures")
  const board = await visitor("scoreboard/figures")
  console.timeEnd("figures")
  assert.equal(board.review_count, customers * reviewsEach)
  assert.deepEqual([board.first_average, board.final_average], [10, 35])
  assert.deepEqual([board.won_back, board.unhappy], [customers / 2, customers])

  console.time("search")
  const found = await visitor("feed/list", { filter: "everything", search: "unicycle", after: "" })
  console.timeEnd("search")
  assert.deepEqual(found.stories, [])

  console.time("every page")
  const listed = await everyPage(visitor, "")
  console.timeEnd("every page")
  assert.deepEqual(listed, [...writers.keys()].sort().reverse())

  console.time("to put right")
  const owed = await owner("to_put_right/list")
  console.timeEnd("to put right")
  assert.deepEqual(owed.map(row => row.id).sort(), listed.toSorted())
  assert.ok(owed.every(row => row.contact === contact))

  for (const [index, { id }] of owed.entries()) {
    await owner("promises/mark_done", { seen: { review_id: id, at: null } })
    await writers.get(id)("promises/report", { id, outcome: index % 4 ? "received" : "not_received" })
  }

  console.time("promise figures")
  const promises = await visitor("promise_figures/figures")
  console.timeEnd("promise figures")
  assert.deepEqual([promises.kept, promises.not_declined], [(owed.length * 3) / 4, owed.length])
  assert.equal(await owner("to_put_right/count"), owed.length / 4)

  console.time("search for an address")
  assert.equal((await everyPage(owner, "c0@example.com")).length, reviewsEach)
  console.timeEnd("search for an address")
  assert.deepEqual(await everyPage(owner, "📞 @example.com"), listed)

  for (const [index, id] of listed.entries()) {
    const now = `(07700) 9-${String(index).padStart(5, "0")}`.padStart(200, "1 ")
    await writers.get(id)("contacts/set", { id, change: { was: contact, now } })
  }

  // Every review has all of these numbers but the last.
  const longestSearch = "+9 ".repeat(29) + "(07700)900999"
  assert.equal(longestSearch.length, 100)
  console.time("longest search")
  assert.deepEqual(await everyPage(owner, longestSearch), [listed[999]])
  console.timeEnd("longest search")
  for (const search of [longestSearch, "@"]) assert.deepEqual(await everyPage(visitor, search), [])

  const email = "partner@example.com"
  await owner("people/invite", { name: "Partner", email, role: "owner" })
  const [, code] = await logged(/\/reset#([\w-]+)/)
  await visitor("reset/set_password", { code, password })
  const partner = await signedIn(email)
  const name = "\u200e".repeat(99) + "🚲"
  for (let number = 0; number < invitations; number++) {
    await partner("people/invite", { name, email: `i${number}@example.com`, role: "owner" })
  }

  const everyone = await owner("people/list")
  assert.equal(everyone.length, customers + 2 + invitations)
  const { id } = everyone.find(it => it.email === email)
  console.time("disabling")
  await owner("people/set_disabled", { id, is_disabled: true })
  console.timeEnd("disabling")
  assert.equal((await owner("people/list")).length, customers + 2)
})
