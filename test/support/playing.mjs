// The steps of a game. These work the page from a script, so none of them is a pointer's press.

// Moves the arrow's tip by the keys, in their steps of 5 mm/s. As on a screen, y points down.
export async function moveArrow(tab, [x, y]) {
  const presses = distance => Math.round(Math.abs(distance) / 5)
  if (x !== 0) await tab.call("pressOnDial", x < 0 ? "ArrowLeft" : "ArrowRight", presses(x))
  if (y !== 0) await tab.call("pressOnDial", y < 0 ? "ArrowUp" : "ArrowDown", presses(y))
}

// This earns 10 in game 7's first window, whose sheet slides at (32, -36).
export const goodArrow = [30, -40]

// This is for when any arrow will do.
export const straightUp = [0, -40]

export const buy = (tab, letter) => tab.call("click", `Open slot ${letter} for 1 point`)

export async function buyAll(tab) {
  for (const price of await tab.call("labels", ".price")) await tab.call("click", price)
}

export const openSlots = tab => tab.call("labels", ".slot.open")

export const study = (tab, letter) => tab.call("click", `Study slot ${letter}`)

// Chalks a slot with the arrow that's on the dial.
export async function chalk(tab, letter) {
  await study(tab, letter)
  await tab.call("click", "Chalk it")
}

export async function chalkAll(tab) {
  for (const letter of await openSlots(tab)) await chalk(tab, letter)
}

export async function rubOut(tab, letter) {
  await study(tab, letter)
  await tab.call("click", "Rub out")
}

export const liftBoard = tab => tab.call("click", "Lift the board")

// The dial has to have no arrow yet.
export async function answer(tab, arrow) {
  await moveArrow(tab, arrow)
  await liftBoard(tab)
}

// Picking a step also stops the diagram's replay.
export const showLastStep = async tab => tab.call("click", (await tab.call("labels", ".step")).at(-1))

// Goes on to the next window, or to the bill.
export const goOn = async tab => tab.call("click", (await tab.call("labels", ".paper:not(.aiming) .primary"))[0])

// Plays any windows that are left.
export async function finishGame(tab) {
  while ((await tab.call("labels", ".bill")).length === 0) {
    await answer(tab, straightUp)
    await goOn(tab)
  }
}

// Opens this game, or the next if this one is today's, so that the page links to today's.
export async function visitOtherThanToday(tab, game) {
  await tab.visit(`/?game=${game}`)
  if ((await tab.call("labels", ".today")).length === 0) await tab.visit(`/?game=${game + 1}`)
}

// The text of all that a selector matches, in the page's order.
export const textOf = async (tab, selector) => (await tab.call("labels", selector)).join(" | ")

// All that the moves so far have left on the screen.
export const standing = tab => textOf(tab, ".score, .slot.open, .eyebrow, h2, #dial .chalk-letter")
