// Helpers that read a map and draw on it, as a person would on the page.
import test_tabs { BrowserTab, css, role }
import ../share/plan { at }

// The square that has this label.
pub fn square(label: Str) -> Text { css("[role=gridcell][aria-label^='{label},']") }

pub fn figures(tab: BrowserTab) -> List<Text> { tab.texts(css(".figures dd")) }

// Chooses the tool by its name, and clicks each of these squares.
pub fn draw(tab: BrowserTab, tool: Str, labels: [Str]) {
  tab.click(role(:button, tool))
  for label in labels { tab.click(square(label)) }
}

// Drags out a rectangle with the keyboard, in a hall of up to 8 by 8. `tool` is the tool's key.
pub fn drag_by_keys(tab: BrowserTab, tool: Str, from: Str, to: Str) {
  tab.press_in(css("[role=grid]"), tool)
  for _ in 0..8 {
    tab.press("up")
    tab.press("left")
  }

  (start, end) = (at(from), at(to))
  for _ in 0..start.column { tab.press("right") }
  for _ in 0..start.row { tab.press("down") }
  for _ in start.column..end.column { tab.press("shift+right") }
  for _ in start.row..end.row { tab.press("shift+down") }
  tab.press("enter")
}

// Gives the picked booth to the first exhibitor who matches.
pub fn assign(tab: BrowserTab, name: Str) {
  tab.type("Assign to", name)
  tab.press("enter")
}
