// Reads back where the names on the plot are drawn.
import test_tabs { css }
import ./steps { are_apart, open_console, text_of }

with test_tabs

const names = ".dot:not(.by-earlier) text"

test "the trainee's name isn't printed over the console's when their dots are close" {
  tab = open_console()
  for label in ["The long stare", "Accept", "Accept"] { tab.click(label) }
  expect text_of(tab, names) == "Never fire | Always accept | Your plan"
  expect are_apart(tab.bounding_boxes(css(names)))
}
