// What the scenes share for working the page, and for reading it back.
import csv
import test_tabs { BrowserTab, css }
import server/scenarios { wait }
import ../share/weights { Kg }

pub const march_address = "/counts/2027-03"
pub const clay_field = "Clay, counted weight"
pub const recipe_warning = "Recipe changed during this count"

// Reads a table back from the page, with a bar between the cells that aren't blank.
pub fn rows_of(tab: BrowserTab, label: Str) -> List<Text> {
  table = "table[aria-label='{label}']"
  cells = tab.texts(css("{table} tbody td, {table} tbody th"))
  cells.chunks(tab.count(css("{table} thead th")))
    .map(row => row.filter(cell => not cell.is_blank()).join(" | "))
}

// The powders whose rows say "Weigh again".
pub fn to_weigh_again_on(tab: BrowserTab) -> List<Text> {
  rows_of(tab, "Weights")
    .filter(row => row.contains("Weigh again"))
    .map(row => Text(row.cut_text(" | ").0))
}

data Correction { powder: Text, reason: Text, change: Kg }

Correction is csv.Csv {
  powder as "Powder", reason as "Reason", change as "Change (kg)"
}

// The lines of a closed count's corrections file, after its heading.
pub fn download_corrections(tab: BrowserTab) -> List<Text> {
  tab.click("Download the corrections")
  csv.decode<Correction>(tab.downloads()[0].text(), ',')
    .map(it => "{it.powder}: {it.reason}: {it.change}")
}

// Leaving a weight's field is what saves it.
pub fn type_and_leave(tab: BrowserTab, field: Str, text: Str) {
  tab.type(field, text)
  tab.press("tab")
}

pub fn hand_in_from(tab: BrowserTab) {
  tab.click("Hand in the count")
  tab.click("Hand it in")
}

pub fn click_beside_dialog(tab: BrowserTab) {
  tab.point_at(css("dialog[open]"), -50.0, 20.0)
  tab.pointer_down()
  tab.pointer_up()
}

// The screen no longer hears of other people's changes, though its own calls still work.
pub fn stop_updating(tab: BrowserTab) {
  tab.set_network(:lost_request(1_000), only: "/_calls/live")
  wait(40s)  // until the request that was already waiting for changes has ended
}

// ## Unsaved weights

pub const left_out_notice = "This count was handed in without what you typed."
pub const discarded_notice = "A count was discarded, so what you typed on it wasn't saved."

// Each notice's reason, and then what it quotes.
pub fn notices(tab: BrowserTab) -> List<Text> { tab.texts(css(".left-out.alert :is(strong, p)")) }

// Whether an unsaved weight of this powder stops the hand-in.
pub fn is_held_up(tab: BrowserTab, powder: Str = "Clay") -> Bool {
  tab.click("Hand in the count")
  is_refused = tab.is_visible("What you typed for {powder} hasn't been saved.")
    and tab.is_disabled("Hand it in")
  tab.click("Keep counting")
  is_refused
}
