// Which game is on the screen. The address says, or else the date does.
import locale
import router
import time
import ./dealer { GameNumber }
import ./saving

pub var todays_number = dealer.number_for(today())

// This stands in if the address has no number. It's read once, so that midnight doesn't take a game
// away in the middle.
var number_at_page_load = dealer.number_for(today())

pub live number: GameNumber = number_in_address() else @number_at_page_load

// One sleep until midnight would be late if the device slept too, or its clock were changed.
task follow_the_date {
  loop {
    await sleep(20s)
    @todays_number = dealer.number_for(today())
  }
}

// A reload on a later day then finds the same game, even if its moves were made in another tab.
task put_number_in_address {
  run while number_in_address() is none and not saving.moves_of(@number).is_empty()

  router.replace("?game={@number}")
}

// Goes to a game that hasn't been started here, if it can find one.
pub fn start_another() {
  router.push("?game={saving.first_unplayed(1 + Random.below(dealer.game_count))}")
}

fn today() -> time.Date { locale.local_date(Clock.now()) else time.date(Clock.now()) }

fn number_in_address() -> GameNumber? { GameNumber.of(try (try router.query("game")).to_int()) }
