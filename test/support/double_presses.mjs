// What the scripts about double presses share. A page test can't look between the halves of a double
// click, or send a double tap.
import { equal, notEqual } from "node:assert/strict"
import { test } from "node:test"
import { setTimeout as sleep } from "node:timers/promises"
import { withTab } from "./chromium.mjs"
import { textOf } from "./playing.mjs"

export const laptop = { isFinger: false, screen: [1366, 768] }
export const phone = { isFinger: true, screen: [375, 667], hasTouchScreen: true }

export const byMouseAndFinger = screens =>
  screens.flatMap(screen => [false, true].map(isFinger => ({ isFinger, screen })))

// Adds a test for each device, which calls `check` with a fresh tab and whether to press by finger.
export function testOn(devices, title, check) {
  for (const { isFinger, screen, hasTouchScreen } of devices) {
    test(`${title}, with a ${isFinger ? "finger" : "mouse"} at ${screen.join(" by ")}`, () => withTab({}, async tab => {
      await tab.resize(...screen)
      if (hasTouchScreen) await tab.addTouchScreen()
      await check(tab, isFinger)
    }))
  }
}

// After this, a press isn't taken for the rest of an earlier one.
export const waitOutDoublePress = () => sleep(600)

// To the page, the presses are `gap` ms apart, however slow this machine is. The browser counts the
// second as a double click's, as it would with the system's setting at its slowest. That one comes
// down `slip` pixels higher, after `between` has run.
export async function pressTwice(tab, { x, y }, { isFinger, gap, slip = 0, between }) {
  const time = Date.now()
  await tab.press({ x, y }, { isFinger, count: 1, time })
  await sleep(gap)
  await between?.()
  await tab.press({ x, y: y - slip }, { isFinger, count: 2, time: time + gap })
}

async function state(tab) {
  await tab.call("wait", 1)
  return `${await textOf(tab, "body, .slot.open, [aria-pressed=true]")} | ${await tab.call("selection")}`
}

// Presses a control twice, and checks that the first press did something and the second did nothing.
// Give a `point` to press somewhere else, and `label` then only names it.
export async function expectOnePress(tab, isFinger, label, point) {
  point ??= await tab.call("middleOf", label)
  const before = await state(tab)
  let once

  // A finger doesn't come down in quite the same place twice.
  await tab.call("holdTimers", true)
  await pressTwice(tab, point, { isFinger, gap: 250, slip: isFinger ? 10 : 0, between: async () => once = await state(tab) })
  notEqual(once, before, `${label} did nothing`)
  equal(`${label}: ${await state(tab)}`, `${label}: ${once}`)
  await tab.call("holdTimers", false)
  await waitOutDoublePress()
}
