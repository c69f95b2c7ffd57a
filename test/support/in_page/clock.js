// Takes over the page's time, so that a slow machine sees what a fast one does.

// The game's frames go on coming, but its clock only moves in `wait`.
let now = 0, holdsFades = false
const realFrame = requestAnimationFrame.bind(window)
const nextFrame = () => new Promise(realFrame)
window.requestAnimationFrame = callback => realFrame(() => callback(now))

// A timer that comes due while timers are held waits until they're let go.
let timersHeld = Promise.withResolvers()
timersHeld.resolve()
const realTimeout = setTimeout.bind(window)
window.setTimeout = (callback, ms) => realTimeout(() => timersHeld.promise.then(callback), ms)

// Lets the page draw, and skips to the end of any fade or shutter that's under way, unless
// those are being held.
async function settle() {
  await nextFrame()
  await nextFrame()
  for (const animation of document.getAnimations()) {
    if (animation.effect.getTiming().iterations === Infinity || holdsFades) animation.pause()
    else animation.finish()
  }
}

Object.assign(probe, {
  async wait(ms) {
    for (const end = now + ms; now < end; await settle()) now = Math.min(now + 250, end)
  },

  // While this is on, a fade or a shutter that starts gets no further.
  async holdFades(isOn) {
    holdsFades = isOn
    await settle()
  },

  holdTimers(isOn) {
    if (isOn) timersHeld = Promise.withResolvers()
    else timersHeld.resolve()
  },

  // The classes of each element that has an animation.
  animated: () => document.getAnimations().map(animation => animation.effect.target.getAttribute("class")),

  // Sets the time of the animations that loop, which the game's clock doesn't drive.
  async seek(ms) {
    for (const animation of document.getAnimations()) {
      if (animation.playState === "paused") animation.currentTime = ms
    }
    await settle()
  },
})
