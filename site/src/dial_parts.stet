// What the dial and the diagram have in common. Their units are millimetres a second, so a point on
// either stands for a motion.
import ./arrow { top_speed }
import ./point { Point, polar }
import ./vector { Vector }

pub const dial_size = 240
pub const view_box = "-120 -120 240 240"

const rim = F64(top_speed)

// Its children are drawn on the disc, under the scale.
pub view DialFace(children: view() = view() {}) {
  <g class="dial-face" aria-hidden="true">
    <circle class="disc" r={top_speed}/>
    children()
    for speed in 25..top_speed by 25 { <circle class="ring" r={speed}/> }
    <path class="ring" d="M {-top_speed} 0 H {top_speed} M 0 {-top_speed} V {top_speed}"/>
    for degrees in 0..360 by 10 { <Tick degrees={degrees}/> }
    <text x="50" dy="-0.6em">"50"</text>
    <text class="top-speed" x="96" dy="0.7em">"100 mm/s"</text>
    for degrees in 0..360 by 90 { <Bearing degrees={degrees}/> }
  </g>
}

view Tick(degrees: Int) {
  <path
    class="tick"
    d="M {polar(F64(degrees), rim).svg()} L {polar(F64(degrees), rim + 3.0).svg()}"
  />
}

// The figures at the sides are placed by their outer ends, and the others by their middles.
view Bearing(degrees: Int) {
  live at = polar(F64(degrees), if degrees % 180 == 0 { rim + 11.0 } else { rim + 19.0 })

  <text class="bearing-{degrees}" x={@at.x} y={@at.y}>"{degrees}°"</text>
}

pub type Owner = player | truth

// An arrow from the middle of the dial. It's drawn pointing up, and then turned.
pub view ArrowMark(tip: Vector, owner: Owner, weight: F64 = 1.0) {
  <path
    class="arrow {owner.name}"
    transform="rotate({Point.of(tip).bearing()})"
    stroke-width={0.8 * weight}
    d={upward_arrow(Point.of(tip).length(), weight)}
  />
}

pub view ArrowOutline(tip: Vector, owner: Owner) {
  <path
    class="outline of-{owner.name}"
    transform="rotate({Point.of(tip).bearing()})"
    d={upward_arrow(Point.of(tip).length(), 1.0)}
  />
}

fn upward_arrow(length: F64, weight: F64) -> Text {
  (head, shaft) = (min(length, 9.0 * weight), 1.3 * weight)
  "M 0 {-length} l {head / 2.0} {head} H {shaft} V 0 H {-shaft} V {head - length} H {-head / 2.0} Z"
}

// Says which arrow is whose.
pub view Legend(truth: Str, player: Str) {
  <p class="legend"><span class="truth">{truth}</span><span class="player">{player}</span></p>
}
