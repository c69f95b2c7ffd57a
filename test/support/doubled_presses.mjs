// Presses twice, and checks that the first press did something and the second did nothing.
import { equal, notEqual } from "node:assert/strict"
import { setTimeout as sleep } from "node:timers/promises"

async function state(tab) {
  await tab.call("wait", 1)
  const shown = await tab.call("labels", "body, .slot.open, [aria-pressed=true]")
  return [...shown, await tab.call("selection")].join(" | ")
}

// `double` presses a control by its label, and `pressTwice` a point on the screen.
export function doubledPresses(tab, isFinger) {
  // To the page, the presses are a quarter of a second apart, however slow this machine is. A
  // finger doesn't come down in quite the same place twice.
  async function pressTwice(name, { x, y }) {
    const before = await state(tab), time = Date.now()
    await tab.call("holdTimers", true)
    await tab.press({ x, y }, { isFinger, count: 1, time })
    await sleep(250)
    const once = await state(tab)
    notEqual(once, before, `${name} did nothing`)
    await tab.press({ x, y: isFinger ? y - 10 : y }, { isFinger, count: 2, time: time + 250 })
    equal(`${name}: ${await state(tab)}`, `${name}: ${once}`)
    await tab.call("holdTimers", false)
    await sleep(550)  // So that the next press isn't taken for a third.
  }

  const double = async label => pressTwice(label, await tab.call("middleOf", label))
  return { double, pressTwice }
}
