// Finds what's on the page, reads it, and works it without a pointer.

const all = selector => [...document.querySelectorAll(selector)]
const labelOf = element => element.ariaLabel ?? element.textContent

async function until(find) {
  while (!find()) await nextFrame()
  return find()
}

const control = label => until(() => all("button, a").find(one => !one.disabled && labelOf(one) === label))

Object.assign(probe, {
  async start(zoom) {
    await until(() => all(".glass, .bill")[0])
    await settle()
    if (Math.abs(devicePixelRatio - zoom) > 0.001) throw new Error("the zoom wasn't set")
  },

  labels: selector => all(selector).map(labelOf),

  style: (selector, property) => getComputedStyle(all(selector)[0]).getPropertyValue(property),

  selection: () => getSelection().toString(),

  localTexts: () => ({ ...localStorage }),

  async click(label) {
    (await control(label)).click()
    await settle()
  },

  async pressOnDial(key, times) {
    for (let i = 0; i < times; i++) {
      all("#dial")[0].dispatchEvent(new KeyboardEvent("keydown", { key, bubbles: true }))
    }
    await settle()
  },
})
