#!/usr/bin/env node
// If the browser won't copy the result, a notice gives the link. A page test can't refuse the clipboard.
import { deepEqual, ok } from "node:assert/strict"
import { describe, test } from "node:test"
import { withTab } from "./support/chromium.mjs"
import { waitOutDoublePress } from "./support/double_presses.mjs"
import { finishGame } from "./support/playing.mjs"
import { screens } from "./support/screens.mjs"

// A link this long, whose folder's name is one letter over and over.
function pathOf(tab, length, letter) {
  const path = name => `/games/${name}/index.html?game=7`
  return path(letter.repeat(length - (tab.address + path("")).length))
}

async function openBill(tab, path) {
  await tab.visit(path)
  await finishGame(tab)
  await tab.call("refuseClipboard")
}

async function tap(tab, label) {
  await waitOutDoublePress()
  await tab.press(await tab.call("middleOf", label), { isFinger: true, time: Date.now() })
  await tab.call("wait", 1)
}

const isNoticeInSight = async tab => await tab.call("countDrawn", ".toast") === 1
  && await tab.call("isInSight", ".toast:first-child, .toast:first-child button")
  && await tab.call("isLegible", ".toast:first-child > *")

async function readAndDismiss(tab, path) {
  await openBill(tab, path)
  await tap(tab, "Copy result")
  deepEqual(await tab.call("labels", ".toast > *"),
    [`This browser wouldn’t copy it. The link is ${tab.address}${path}`, "Dismiss"])
  ok(await isNoticeInSight(tab))

  await tap(tab, "Dismiss")
  deepEqual(await tab.call("labels", ".toast"), [])
  await tap(tab, "Play another game")
  deepEqual(await tab.call("labels", ".eyebrow"), ["Window 1 of 5"])
}

describe("the notice shows its whole link, and a tap dismisses it", { concurrency: 3 }, () => {
  for (const [width, height] of [[320, 550], [375, 667], [568, 320]]) {
    test(`at ${width} by ${height}`, () => withTab({}, async tab => {
      await tab.resize(width, height)
      await tab.addTouchScreen()
      await readAndDismiss(tab, "/games/barber/index.html?game=7")
      await readAndDismiss(tab, pathOf(tab, 200, "a"))
    }))
  }
})

async function screensThatHideIt(tab) {
  const bad = []
  for (const [width, height] of screens) {
    await tab.resize(width, height)
    if (!await isNoticeInSight(tab)) bad.push(`${width} by ${height}`)
  }
  return bad
}

// Someone who is refused may well try again, in this game or the next. "W" is the widest letter.
describe("every notice is wholly in sight on every screen, however often the copy fails", { concurrency: 3 }, () => {
  for (const [length, letter] of [[70, "-"], [130, "i"], [200, "W"]]) {
    test(`with a link of ${length} characters, full of "${letter}"`, () => withTab({}, async tab => {
      await tab.addTouchScreen()
      await openBill(tab, pathOf(tab, length, letter))
      await tab.call("click", "Copy result")
      deepEqual(await screensThatHideIt(tab), [])

      await tab.call("click", "Play another game")
      await finishGame(tab)
      for (let tries = 0; tries < 4; tries++) await tab.call("click", "Copy result")
      deepEqual(await screensThatHideIt(tab), [])

      // The first game's notice has waited its turn.
      await tap(tab, "Dismiss")
      ok(await isNoticeInSight(tab) && (await tab.call("labels", ".toast > span"))[0].endsWith("?game=7"))
      await tap(tab, "Dismiss")
      deepEqual(await tab.call("labels", ".toast"), [])
    }))
  }
})
