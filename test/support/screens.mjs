// The screens that a round has to fit.

// A layout is tightest where it starts or ends, so these have both sides of each breakpoint.
const widths = [320, 375, 543, 544, 568, 639, 640, 703, 704, 844, 991, 992, 1366, 2560]
const heights = [320, 390, 543, 544, 550, 639, 640, 703, 704, 850, 1440]

export const screens = widths.flatMap(width => heights.map(height => [width, height]))
  .filter(([width, height]) => height >= 550 || width >= 568)
