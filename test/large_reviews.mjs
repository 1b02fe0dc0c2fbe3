#!/usr/bin/env node
// Times the built server on reviews of about 500 recipes, each of which is hard in its own way.
// Each count is then returned with every powder to weigh again, which is 505 of them in the last.
// Last, one more powder is handed in, emptied and renamed, and can't be removed.
import assert from 'node:assert/strict'
import { spawn } from 'node:child_process'
import { randomUUID } from 'node:crypto'
import { once } from 'node:events'
import { mkdtempSync, rmSync } from 'node:fs'
import { tmpdir } from 'node:os'
import { join } from 'node:path'
import { setTimeout as sleep } from 'node:timers/promises'

const { PROGRAM, PORT, URL } = process.env
const password = 'a-long-password'
const month = '2026-01'

const range = size => [...Array(size).keys()]
const bases = (size, weight) => range(size).map(p => [`Base ${p}`, weight(p)])

// Each recipe is a list of powders and their weights.
const works = [
  {
    name: 'two powders, and more combinations than can be tried',
    recipes: range(500).map(r => bases(2, p => (1000 + ((r + 1) * [18, 7919][p]) % 9001) / 1000)),
    short: () => 1000,
    stopsEarly: true,
    combines: true,
  },
  {
    name: 'any two batches fit but no three, which makes 97,460 combinations',
    recipes: range(440).map(r => bases(14, p => (9000 + (r * 37 + p * 101) % 1000) / 1000)),
    short: () => 20,
    stopsEarly: false,
    combines: false, // Two batches of the heaviest recipe are best.
  },
  {
    name: 'each recipe has a stain of its own, so all 500 are needed',
    recipes: range(500).map(r => [...bases(5, () => 1), [`Stain ${r}`, 1]]),
    short: powder => powder.startsWith('Stain') ? 5 : 1_000_000,
    stopsEarly: true,
    combines: true,
  },
]

function client() {
  let cookie = ''
  return async (call, body) => {
    const reply = await fetch(`${URL}/_calls/${call}`, {
      method: 'POST',
      headers: { 'content-type': 'application/json', 'idempotency-key': randomUUID(), origin: URL, cookie },
      body: JSON.stringify(body),
    })

    cookie = reply.headers.get('set-cookie')?.split(';')[0] ?? cookie
    const text = await reply.text()
    assert.ok(reply.ok, `${call}: ${text}`)
    return JSON.parse(text)
  }
}

async function until(what, look) {
  for (let tries = 0; tries < 300; tries++) {
    const found = await look()
    if (found) return found
    await sleep(100)
  }

  assert.fail(`gave up waiting for ${what}`)
}

async function handIn({ recipes, short }, readLog) {
  const [mia, sam] = [client(), client()]
  await until('the server', () => fetch(`${URL}/healthz`).then(reply => reply.ok, () => false))
  await mia('account/sign_in', { email: 'mia@example.com', password })
  await mia('people/invite', { name: 'Sam', email: 'sam@example.com', role: 'storekeeper' })
  const code = await until('the invitation', () => readLog().match(/reset#([\w.-]+)[^\w.-]/)?.[1])
  await sam('reset/set_password', { code, password })
  await sam('account/sign_in', { email: 'sam@example.com', password })

  const ids = new Map()
  for (const [name] of recipes.flat()) {
    if (!ids.has(name)) ids.set(name, await mia('powders/add', { details: { name, tolerance: 0.5 } }))
  }

  for (const [r, parts] of recipes.entries()) {
    const ingredients = parts.map(([name, weight]) => ({ powder_id: ids.get(name), weight }))
    await mia('recipes/add', { details: { name: `Glaze ${r}`, color: 'clear', ingredients } })
  }

  await sam('counts/start', { month })
  const weights = [...ids].map(([name, powder_id]) => ({ powder_id, book: short(name), counted: 0 }))
  await sam('weighing/paste', { seen: await sam('counts/sheet', { month }), weights })
  await sam('weighing/hand_in', { seen: await sam('counts/sheet', { month }), note: '' })
  return { mia, sam }
}

async function checkReview(mia, { name, stopsEarly, combines }) {
  const start = performance.now()
  const review = await mia('reviews/get', { month })
  const took = Math.round(performance.now() - start)
  console.log(`${name}: ${took} ms`)
  assert.ok(took < 2000, 'a review opens within two seconds')
  assert.equal(review.has_stopped_early, stopsEarly)
  assert.deepEqual(await mia('reviews/get', { month }), review)
  assert.equal('combination' in review, combines)
  if (!combines) return

  const { parts } = review.combination
  await mia('decisions/accept_combination', { seen: review.turn, seen_parts: parts })
  const { accepted } = await mia('reviews/get', { month })
  assert.deepEqual(accepted.map(it => [it.name, it.batches]), parts.map(it => [it.glaze.name, it.batches]))
}

async function checkReturn(mia, sam) {
  const { turn } = await mia('reviews/get', { month })
  const { rows, serial } = await sam('counts/sheet', { month })
  const start = performance.now()
  await mia('decisions/send_back', { seen: turn, reason: 'All of it.', ticked: rows.map(it => it.powder_id) })
  const returned = await sam('counts/sheet', { month })
  assert.deepEqual(returned.rows, rows.map(it => ({ ...it, doubted: it.counted })))
  const { what } = (await sam('overview/history', { month })).at(-1)
  assert.deepEqual(what.match(/(Base|Stain) \d+/g), rows.map(it => it.name))

  const confirm = ({ powder_id, counted }) =>
    sam('weighing/confirm', { seen: { month, serial, returns: 1, powder_id, counted } })
  const handInAgain = async () => sam('weighing/hand_in', { seen: await sam('counts/sheet', { month }), note: '' })
  for (const row of rows.slice(0, -1)) await confirm(row)
  await assert.rejects(handInAgain, new RegExp(`${rows.at(-1).name} still has to be weighed again`))
  await confirm(rows.at(-1))
  await handInAgain()
  console.log(`returning and confirming ${rows.length} powders: ${Math.round(performance.now() - start)} ms`)
}

async function checkEmptiedPowder(mia, sam) {
  const id = await mia('powders/add', { details: { name: 'Tin', tolerance: 0.1 } })
  const sendBack = async () =>
    mia('decisions/send_back', { seen: (await mia('reviews/get', { month })).turn, reason: 'Tin.', ticked: [] })
  const { serial } = await sam('counts/sheet', { month })
  const enterBoth = async change => {
    for (const column of ['book', 'counted']) await sam('weighing/enter', { month, serial, powder_id: id, column, change })
  }

  await sendBack()
  await enterBoth({ was: null, now: 5 })
  await sam('weighing/hand_in', { seen: await sam('counts/sheet', { month }), note: '' })
  await sendBack()
  await enterBoth({ was: 5, now: null })
  const details = { name: 'Tin oxide', tolerance: 0.1 }
  await mia('powders/update', { id, change: { was: { ...details, name: 'Tin' }, now: details } })
  assert.equal((await sam('overview/history', { month })).at(-1).what, 'renamed Tin to Tin oxide')
  await assert.rejects(mia('powders/remove', { seen: { id, details } }), /has been handed in/)
}

for (const one of works) {
  const folder = mkdtempSync(join(tmpdir(), 'glaze-count-'))
  const settings = { PORT, DATA: join(folder, 'data'), SMTP: 'log', ADMIN_EMAIL: 'mia@example.com', ADMIN_PASSWORD: password }
  const server = spawn(PROGRAM, { env: settings, timeout: 300_000 })
  const exited = once(server, 'exit')
  let log = ''
  for (const output of [server.stdout, server.stderr]) output.on('data', text => { log += text })
  try {
    const { mia, sam } = await handIn(one, () => log)
    await checkReview(mia, one)
    await checkReturn(mia, sam)
    await checkEmptiedPowder(mia, sam)
  } finally {
    server.kill('SIGKILL')
    await exited
    rmSync(folder, { recursive: true })
  }
}
