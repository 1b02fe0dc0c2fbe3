// What the scenes share.
import test_tabs { BrowserTab, css }

// Reads a table back from the page, with a bar between the cells that aren't blank.
pub fn rows_of(tab: BrowserTab, label: Str) -> List<Text> {
  table = "table[aria-label='{label}']"
  cells = tab.texts(css("{table} tbody td, {table} tbody th"))
  cells.chunks(tab.count(css("{table} thead th")))
    .map(row => row.filter(cell => not cell.is_blank()).join(" | "))
}
