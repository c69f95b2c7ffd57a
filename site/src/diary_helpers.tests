// Diaries for page tests to start from. Their JSON is spelled out here, and not left to the page's
// own encoder, so that these tests fail if the page can no longer read what it used to save.
import test_tabs { BrowserTab, TabStorageArea }
import ./arrow { Arrow }
import ./game { Move }

// Each game is its number and its moves.
pub fn diary_of(games: [(Int, List<Move>)]) -> Text {
  entries = games.map(((number, moves)) => "[{number},[{moves.map(move_json).join(",")}]]")
  "\{\"games\":[{entries.join(",")}]\}"
}

// Replaces the diary with one game's moves, as another tab would. A frozen tab doesn't hear of
// that, and earlier versions of the page saved in `:local`.
pub fn save_moves(
  tab: BrowserTab,
  number: Int,
  moves: List<Move>,
  is_heard: Bool = true,
  area: TabStorageArea = :unsent,
) {
  tab.store(area, "diary", diary_of([(number, moves)]), is_heard: is_heard)
}

// These moves in each of a game's first windows, going on after each.
pub fn in_each_window(windows: Int, moves: List<Move>) -> List<Move> {
  List.filled(windows, moves + [:go_on]).flat_map(turn => turn)
}

fn move_json(move: Move) -> Text {
  match move {
    :buy(place) => "\{\"buy\":{place}\}"
    :answer(arrow) => "\{\"answer\":{arrow_json(arrow)}\}"
    :go_on => `"go_on"`
    :chalk(place, arrow) => "\{\"chalk\":[{place},{arrow_json(arrow)}]\}"
    :rub_out(place) => "\{\"rub_out\":{place}\}"
  }
}

fn arrow_json(arrow: Arrow) -> Text { "\{\"x\":{arrow.x},\"y\":{arrow.y}\}" }
