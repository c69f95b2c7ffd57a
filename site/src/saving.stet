// The diary as the browser keeps it, for every tab and through a crash.
import storage
import ./dealer { GameNumber }
import ./diary { Diary }
import ./game { Move }

// Only the `:unsent` area outlasts a crash of the browser. Earlier versions of the page saved in
// `:local`, so the diary starts from what's there, and leaves that as it is.
live earlier = storage.slot("diary", Diary())
live saved = storage.slot("diary", @earlier.value, area: :unsent)

// Until this is true, the diary may be missing moves that a crash took.
pub var is_ready = false

// Stet puts back what a crash took a moment after the page opens, but gives no sign if it took
// nothing. A call for a file waits its turn behind that, so this asks for one that isn't there.
// test/early_press_loses_nothing.mjs fails if that order ever changes.
task wait_for_lost_moves {
  _ = await Storage.get_file("diary")
  catch_up()
  @is_ready = true
}

pub fn moves_of(number: GameNumber) -> List<Move> { @saved.value.moves_of(number) }

pub fn first_unplayed(start: GameNumber) -> GameNumber { @saved.value.first_unplayed(start) }

// Reads what has been saved without this tab's hearing of it.
pub fn catch_up() { @saved.read_again() }

// Does `Diary.record` to the newest diary, which may be ahead of the one that this tab has shown.
pub fn record(number: GameNumber, move: Move, seen: Int) -> Bool {
  if not @is_ready {
    panic("a save now would replace the moves that a crash took")
  }

  @saved.change(it => it.record(number, move, seen))
}
