// The explanation, with a demonstration of the illusion.
import widgets/dialog
import ./narrowing { tolerance_percent }
import ./round { best_aim, miss_per_point }
import ./sheet { board_size }

pub view Help(on.close) {
  <dialog.Dialog class="help" aria-labelledby="help-title" on.close={on.close()}>
    <h2 id="help-title" tabindex="-1" autofocus>"Why the slots disagree"</h2>
    <p>
      "A stripe that slides along its own length looks as if it’s standing still. So a slot only "
      "shows how fast the stripes move " <em>"across"</em> " themselves, and your eye makes up the "
      "rest from the slot’s shape. That’s why a barber’s pole seems to climb."
    </p>
    <Demonstration/>
    <h3>"How to see through it"</h3>
    <p>
      "Each slot allows a whole line of motions, and the lines of two stripe angles cross at just "
      "one. The sheet slides nearly along the stripes that crawl, and squarely across those that "
      "race. The diagram widens each line to a band, for an eye that’s out by {tolerance_percent}%."
    </p>
    <h3>"Working it out in chalk"</h3>
    <p>
      "Press an open slot to study it, and press it again to stop. Once you have an arrow, the "
      "lights become bars that lie along that slot’s stripes, and cross at the speed that your "
      "arrow would give them. So would any arrow that ends on the dial’s dashed line."
    </p>
    <p>
      "Move your arrow until the bars keep pace with the stripes, and press “Chalk it” to keep "
      "that line. To change it, study the slot again, and chalk it afresh or press “Rub out”. With "
      "two lines or more, “Aim at my chalk” gives you the arrow that fits them best."
    </p>
    <p>
      "Nothing says whether your lines are right until the board lifts, when the diagram compares "
      "them with the truth. Chalk is free, but a window that you used it in gets a † on your bill."
    </p>
    <h3>"If your thumb slips"</h3>
    <p>
      "Until the board lifts, “Undo” takes back your latest change to the arrow or the chalk, and "
      "pressing it again goes further back. Ctrl+Z or ⌘Z does the same. There’s no redo, and a "
      "slot that you’ve paid for stays open."
    </p>
    <h3>"Scoring"</h3>
    <p>
      "An arrow earns {best_aim} points, less one for each full {miss_per_point} mm/s that it’s "
      "out, measured from its tip to the true one’s. It can’t earn less than none, but each extra "
      "slot then costs one point. Speeds take the board to be {board_size} mm wide."
    </p>
    <p>
      "On the dial, the arrow keys move the tip, Shift makes their steps finer, and Enter lifts "
      "the board. Tab goes to the slots and the buttons, and there Enter presses them."
    </p>
    <footer><button class="primary" on.click={on.close()}>"Back to the window"</button></footer>
  </dialog.Dialog>
}

// One ribbon slides to the right, behind an upright slot, a round one and a level one.
view Demonstration() {
  var has_board = true

  <figure>
    <svg
      viewBox="0 0 480 170"
      role="img"
      aria-label="One striped ribbon seems to move in three directions, through three slots"
    >
      <clipPath id="help-slots"><path d={slots}/></clipPath>
      <g class="behind" class.bare={not @has_board}>
        <g class="ribbon">
          <path class="stripes" d="M 0 -400 V 400" transform="translate(240 85) rotate(45)"/>
          <path class="hem" d="M -60 0 H 480 M -60 170 H 480"/>
          <path class="studs" d="M -60 7 H 510 M -60 163 H 510"/>
        </g>
      </g>
      <g class="cover" class.gone={not @has_board}>
        <path class="wood" fill-rule="evenodd" d="M 0 0 H 480 V 170 H 0 Z {slots}"/>
        <text x="70" y="156">"Up?"</text>
        <text x="210" y="156">"Slantwise?"</text>
        <text x="380" y="156">"Sideways?"</text>
      </g>
      <path class="rims" d={slots}/>
    </svg>
    <figcaption>
      <span>
        if @has_board { "Three slots, one ribbon." } else { "It only ever slides to the right." }
      </span>
      <button class="small" on.click={@has_board = not @has_board}>
        if @has_board { "Take the board away" } else { "Put the board back" }
      </button>
    </figcaption>
  </figure>
}

const slots = "M 54 38 a 16 16 0 0 1 32 0 v 82 a 16 16 0 0 1 -32 0 Z "
  + "M 160 79 a 50 50 0 0 1 100 0 a 50 50 0 0 1 -100 0 Z "
  + "M 330 63 h 100 a 16 16 0 0 1 0 32 h -100 a 16 16 0 0 1 0 -32 Z"
