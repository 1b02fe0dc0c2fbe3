// Pasting weights into the page. site/src/pasting.tests has how the lines are read.
import test_tabs { BrowserTab, open_blank_tab }
import server/scenarios
import ./account { sign_in_by_form }
import ./helpers { march, open_works }
import ./main { play }
import ./page_helpers { clay_field, march_address, type_and_leave }

with scenarios, test_tabs

fn sams_tab_in(language: Str) -> BrowserTab {
  tab = open_blank_tab()
  tab.set_language(language)
  tab.visit(march_address)
  sign_in_by_form(tab, "sam", "a-password")
  tab
}

test "1.250 from a German spreadsheet isn't taken for a kilogram and a quarter" {
  play(() => {
    open_works().weigh_everything(march)
    tab = sams_tab_in("de")
    tab.click("Paste weights")
    tab.type("Rows", "Silica;1.250")
    expect tab.is_visible("1 line will be left out") and tab.is_disabled("Fill in 0 powders")
  })
}

// A field reads numbers by the browser's language, and a paste has its own code for that.
test "in any language, a weight with no comma is pasted just as it would be typed" {
  play(() => {
    works = open_works()
    works.start(march)
    tab = sams_tab_in(each("en-US", "de", "fr"))
    text = each("1.250", "125.000", " +1.250 ", "0.250", "1250.500", "1.25", "1.2500")
    tab.click("Paste weights")
    tab.type("Rows", "Clay;{text}")
    tab.click(if tab.is_visible("Fill in 1 powder") { "Fill in 1 powder" } else { "Cancel" })
    type_and_leave(tab, clay_field, text)
    clay = works.sheet(march).rows[0]
    expect clay.book == clay.counted
  })
}
