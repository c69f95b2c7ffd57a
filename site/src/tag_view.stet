import ./point { Point }
import ./sheet { Place }

// A slot's letter on a disc of its ink. It marks the slot, its patch and its part of the diagram.
pub view Tag(place: Place, at: Point, scale: F64 = 1.0, is_dim: Bool = false) {
  <g class="tag ink-{place}" class.dim={is_dim} transform="translate({at.svg()}) scale({scale})">
    <circle r="14"/>
    <text>{sheet.letter(place)}</text>
  </g>
}
