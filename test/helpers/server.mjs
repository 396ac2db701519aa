// Runs the built server for a script, and calls it as the page would.
import assert from "node:assert/strict"
import { spawn } from "node:child_process"
import { once } from "node:events"
import { setTimeout as sleep } from "node:timers/promises"

export const password = "a-long-password"
export const settings = { OWNER_EMAIL: "owner@example.com", OWNER_PASSWORD: password, SMTP: "log" }

let log = ""

export async function logged(pattern) {
  for (let tries = 0; tries < 3000; tries++) {
    const match = log.match(pattern)
    if (match) return match
    await sleep(20)
  }
  assert.fail(`The server never logged ${pattern}. Its log ends:\n${log.slice(-2000)}`)
}

export async function withServer(settings, work) {
  log = ""
  const env = { PORT: process.env.PORT, ...settings }
  const server = spawn(process.env.PROGRAM, { env, timeout: 300_000 })
  const exited = once(server, "exit")
  for (const stream of [server.stdout, server.stderr]) stream.on("data", text => (log += text))
  try {
    await logged(/^ready/m)
    await work()
  } finally {
    server.kill()
    await exited
  }
}

// Returns a function that calls the server as one person.
export function person() {
  const headers = { "content-type": "application/json" }
  return async (name, args = {}) => {
    const request = { method: "POST", headers, body: JSON.stringify(args) }
    const reply = await fetch(`${process.env.URL}/_calls/${name}`, request)
    const text = await reply.text()
    assert.ok(reply.ok, `${name} got ${reply.status}: ${text}`)
    const cookies = reply.headers.getSetCookie().map(cookie => cookie.split(";")[0])
    if (cookies.length > 0) headers.cookie = cookies.join("; ")
    return text && JSON.parse(text)
  }
}

export async function joined(name, email) {
  const [call, account] = [person(), { name, email, password }]
  await call("account/join", account)
  const [, code] = await logged(new RegExp(`${email}[^]*?\\b(\\w{4}-\\w{4}-\\w{4})\\b`))
  await call("account/join", { ...account, code })
  return call
}

export async function signedIn(email) {
  const call = person()
  await call("account/sign_in", { email, password })
  return call
}

export function daysAgo(days) {
  return new Date(Date.now() - days * 86_400_000).toISOString().slice(0, 10)
}
