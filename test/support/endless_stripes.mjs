// A plain model of what a slot should show: stripes that have no ends, and slide for ever.

// How far a color's red, green or blue may be from what it should be, out of 255.
const colorSlack = 3

// A pixel is smoothed if a stripe's edge crosses it, and its corners are 0.71 from its middle.
const smoothedPixels = 1

// The channels of "rgb(1, 2, 3)", and of 0xAABBGGRR.
const channelsOfText = text => text.match(/\d+/g).map(Number)
const channelsOf = color => [color & 255, color >> 8 & 255, color >> 16 & 255]

// `across` is the stripes' direction of advance, in degrees clockwise from straight up. `points`
// are the middles of the slot's pixels, and `pixel` is the width of one.
export function endlessStripes({ motion, across, period, ink, cloth, points, pixel }) {
  const radians = across * Math.PI / 180
  const advance = ([x, y]) => x * Math.sin(radians) - y * Math.cos(radians)
  const positions = points.map(advance)
  const [dark, light] = [ink, cloth].map(channelsOfText)
  const contrast = dark.map((channel, i) => channel - light[i])
  const dot = (a, b) => a[0] * b[0] + a[1] * b[1] + a[2] * b[2]

  // How many pixels a point is inside a dark stripe, or outside one if it's negative.
  function depth(at, ms, start) {
    const periods = (positions[at] - advance(motion) * ms / 1000 - start) / period
    return (0.25 - Math.abs(periods - Math.round(periods))) * period / pixel
  }

  // From 0 for bare cloth to 1 for full ink.
  function inkiness(color) {
    const share = dot(channelsOf(color).map((channel, i) => channel - light[i]), contrast) / dot(contrast, contrast)
    return Math.min(Math.max(share, 0), 1)
  }

  function isRight(color, depth) {
    const share = Math.abs(depth) <= smoothedPixels ? inkiness(color) : Number(depth > 0)
    return channelsOf(color).every((channel, i) => Math.abs(light[i] + share * contrast[i] - channel) <= colorSlack)
  }

  // No rule says where the stripes start, so that's taken from the first picture.
  function bestStart(ms, colors) {
    const shares = colors.map(color => inkiness(color) - 0.5)
    const misfit = start => shares.reduce((sum, share, at) =>
      sum + (Math.min(Math.max(depth(at, ms, start), -0.5), 0.5) - share) ** 2, 0)
    const starts = Array.from({ length: 200 }, (_, step) => step * period / 200)
    const misfits = starts.map(misfit)
    return starts[misfits.indexOf(Math.min(...misfits))]
  }

  let start
  return {
    // How many of the slot's pixels differ from the model's at this time.
    countWrong(ms, colors) {
      start ??= bestStart(ms, colors)
      return colors.filter((color, at) => !isRight(color, depth(at, ms, start))).length
    },
  }
}
