import test_tabs { css }
import ./page_helpers { open_game }

with test_tabs

test "the page has its sign" {
  expect open_game().texts(css("h1")) == ["Behind the Barber’s Window"]
}
