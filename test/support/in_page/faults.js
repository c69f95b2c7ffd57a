// Fakes the ways that a browser can let the game down.

Object.assign(probe, {
  slowDatabase(ms) {
    indexedDB.open = (...values) => {
      delete indexedDB.open
      const request = indexedDB.open(...values)
      request.addEventListener("success", event => {
        event.stopImmediatePropagation()
        realTimeout(() => request.dispatchEvent(new Event("success")), ms)
      }, { once: true })
      return request
    }
  },

  // Leaves localStorage as a crash does, with only what had reached the disk.
  rollBackTo(texts) {
    localStorage.clear()
    Object.assign(localStorage, texts)
  },

  refuseClipboard() {
    navigator.clipboard.write = navigator.clipboard.writeText =
      () => Promise.reject(new DOMException("Write permission denied.", "NotAllowedError"))
  },
})
