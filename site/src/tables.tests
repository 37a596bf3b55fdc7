// Reads the page's tables for the tests. `within` is a selector for what holds the table.
import test_tabs { BrowserTab, css }

// Each row is its cells with " | " between them. `only` picks columns by their headings.
pub fn rows(tab: BrowserTab, within: Str, only: [Text] = []) -> List<Text> {
  cells = tab.texts(css("{within} td"))
  if cells.is_empty() { return [] }
  headings = tab.texts(css("{within} th"))
  wanted = if only.is_empty() { headings[..] } else { only }
  columns = wanted.map(it => headings.find(it) else panic("no column has that heading"))
  cells.chunks(headings.size).map(row => columns.map(column => row[column]).join(" | "))
}

// The comparison's rows, each with its plan's name and figures.
pub fn plans(tab: BrowserTab) -> List<Text> {
  rows(tab, ".comparison", only: ["Plan", "Fuel, g", "Kept", "Lost", "Protected lost"])
}

// Each earlier try's name and fuel.
pub fn tries(tab: BrowserTab) -> List<Text> {
  rows(tab, ".comparison", only: ["Plan", "Fuel, g"]).filter(it => it.starts_with("Try"))
}
