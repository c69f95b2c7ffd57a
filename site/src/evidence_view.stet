// The diagram, with the list that steps through it a slot at a time.
import ./arrow { Arrow }
import ./blame { Culprit }
import ./diagram_view { Diagram }
import ./narrowing
import ./round { Round }
import ./sheet { Place, letter }
import ./wording

// The slots are added over this long, however many there are.
const replay_time = 3s

// This steps through one list of slots, so give it a key that changes with them. Even an answered
// window's can change, if another tab's moves take the place of this one's.
pub view Evidence(round: Round, answer: Arrow) {
  live places = round.open_places()
  live counts = narrowing.arrows_left(round)
  live culprit = blame.culprit(round, answer)
  live lines = round.chalk_lines()
  live chalk_points = round.chalk_points()
  var shown = 0
  var is_replaying = true

  task replay {
    run while @is_replaying

    while @shown < @places.size {
      await sleep(replay_time / @places.size)
      @shown += 1
    }
  }

  fn show(count: Int) {
    @is_replaying = false
    @shown = count
  }

  <figure>
    <Diagram
      puzzle={round.puzzle}
      places={@places[..@shown]}
      lines={@lines}
      answer={answer}
      culprit={@culprit}
    />
    <figcaption class.chalked={not @lines.is_empty()}>
      {caption(round, @places[..@shown].last())}
    </figcaption>
  </figure>
  <div class="notes">
    <Blame round={round} answer={answer} culprit={@culprit}/>
    if @chalk_points is some(points) {
      <p class="chalk-worth">"Your chalk alone would have earned {points} for aim."</p>
    }
    <div>
      <h3 id="narrowing">"Arrows that still fit"</h3>
      <ol aria-labelledby="narrowing">
        for step, count in @counts key step {
          <li>
            <button
              class="plain step"
              class.ahead={step > @shown}
              aria-pressed={step == @shown}
              on.click={show(step)}
            >
              <StepName place={@places[..step].last()}/>
              " " <span class="count">{count.with_commas()}</span>
            </button>
          </li>
        }
      </ol>
    </div>
  </div>
}

fn caption(round: Round, latest: Place?) -> Text {
  place = latest
    else return "Before you look through a slot, any arrow on the dial could be the true one."
  suggestion = wording.suggestion(round.puzzle.slots[place], round.puzzle.motion)
  "Slot {letter(place)} suggested {suggestion}, but it fits any arrow that ends in its band."
    + chalk_remark(round, place)
}

fn chalk_remark(round: Round, place: Place) -> Text {
  chalked = round.chalked_speed(place) else return ""
  real = round.puzzle.slots[place].stripe_speed(round.puzzle.motion)
  " You chalked it {wording.stripe_speed(chalked)}. Its stripes cross {wording.stripe_speed(real)}."
}

view StepName(place: Place?) {
  if place is some(opened) {
    <span>"After slot " <b class="letter ink-{opened}">{letter(opened)}</b></span>
  } else {
    <span>"At first"</span>
  }
}

view Blame(round: Round, answer: Arrow, culprit: Culprit?) {
  if culprit is some(blamed) {
    <p class="blame ink-{blamed.place}">
      <strong>"Slot {letter(blamed.place)} misled you most."</strong>
      " {charge(round, blamed, answer)}"
    </p>
  } else {
    <p class="blame">
      <strong>"No slot misled you."</strong>
      " You saw through every one of them."
    </p>
  }
}

fn charge(round: Round, blamed: Culprit, answer: Arrow) -> Text {
  (slot, truth) = (round.puzzle.slots[blamed.place], round.puzzle.motion)
  lure = "It suggested {wording.suggestion(slot, truth)}"
  match blamed.reason {
    :drew(percent) => "{lure}, and drew you {percent}% of the way there."
    :drew_past => "{lure}, and drew you past it."
    :wrong_stripes => {
      "Its stripes cross {wording.stripe_speed(slot.stripe_speed(truth))}, "
        + "but your arrow would move them {wording.stripe_speed(slot.stripe_speed(answer))}."
    }
  }
}
