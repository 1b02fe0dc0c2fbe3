// Weighing powders again on a returned count's sheet. helpers.tests has the count.
import test_tabs { BrowserTab, css }
import server/scenarios { becomes_true }
import ./helpers { march, returned_works }
import ./main { play }
import ./page_helpers {
  clay_field, hand_in_from, march_address, rows_of, stop_updating, to_weigh_again_on,
}
import ./people { invited }

with scenarios, test_tabs

test "a storekeeper weighs one powder again, confirms the other, and can then hand in" {
  set_time_limit(120s)
  play(() => {
    works = returned_works()
    tab = works.sam.open_tab(march_address)
    expect to_weigh_again_on(tab) == ["Clay", "Silica"]
      and tab.is_visible("2 powders remain to be weighed again.")
    names = ["Clay", "Cobalt", "Feldspar", "Silica"]
    expect names.all(name => tab.value("{name}, book weight") == "2000.000")
    expect names.map(name => tab.value("{name}, counted weight"))
      == ["2000.201", "2000.000", "1999.500", "1964.000"]
    expect refusal(tab) == ["Weigh Clay and Silica again first."]

    for weight in ["1990", "1964"] {
      tab.type("Silica, counted weight", weight)
      tab.press("enter")
      expect to_weigh_again_on(tab) == ["Clay"]
        and tab.is_visible("1 powder remains to be weighed again.")
    }

    expect refusal(tab) == ["Weigh Clay again first."]
    tab.click("Same weight for Clay")
    expect to_weigh_again_on(tab).is_empty()
      and tab.is_visible("No powder remains to be weighed again.")
    hand_in_from(tab)
    expect tab.is_visible("In review")
    expect rows_of(tab, "Weights")[0] == "Clay | 2,000.000 | 2,000.201 | +0.201 | 0.200 | Over"
  })
}

fn refusal(tab: BrowserTab) -> List<Text> {
  tab.click("Hand in the count")
  expect tab.is_disabled("Hand it in")
  alerts = tab.texts(css("dialog .alert"))
  tab.click("Keep counting")
  alerts
}

test "a weight that's emptied and typed again can be confirmed with one press" {
  play(() => {
    works = returned_works()
    tab = works.sam.open_tab(march_address)
    tab.type(clay_field, "")
    tab.click("Same weight for Clay")
    expect tab.has_text(css("body"), "Clay has no counted weight to confirm.")
    expect to_weigh_again_on(tab) == ["Clay", "Silica"]

    tab.type(clay_field, "2000.201")
    tab.click("Same weight for Clay")
    expect to_weigh_again_on(tab) == ["Silica"]
  })
}

test "a manager sees the powders to weigh again, and isn't offered a way to confirm them" {
  play(() => {
    works = returned_works()
    works.edit_powder("Clay", details => {
      details.name = "Ball clay"
      details.tolerance = 1
    })

    tab = works.mia.open_tab(march_address)
    expect to_weigh_again_on(tab) == ["Ball clay", "Silica"]
    expect tab.is_visible("2 powders remain to be weighed again.")
    expect not tab.screen().contains("Same weight")
  })
}

test "a screen that stopped updating can't confirm a weight for a later return" {
  play(() => {
    works = returned_works()
    sue = invited("sue").0.open_tab(march_address)
    stop_updating(sue)
    for name in ["Clay", "Silica"] { works.sam.send(works.confirming(name)) }
    works.hand_in(march)
    works.send_back(["Clay"])

    expect to_weigh_again_on(sue) == ["Clay", "Silica"]
    sue.click("Same weight for Clay")
    expect sue.has_text(css("body"), "changed")
    expect works.to_weigh_again() == ["Clay"] and to_weigh_again_on(sue) == ["Clay"]
  })
}

test "a colleague's work on another powder, or a lost reply, doesn't cost a second press" {
  play(() => {
    works = returned_works()
    sue = invited("sue").0.open_tab(march_address)
    works.enter(march, "Silica", :counted, 1990)
    expect becomes_true(15s, () => to_weigh_again_on(sue) == ["Clay"])
    sue.set_network(each(:ok, :lost_reply(1)))
    sue.click("Same weight for Clay")
    expect becomes_true(15s, () => to_weigh_again_on(sue).is_empty())
    expect not sue.has_text(css("body"), "changed")
  })
}

test "on a tablet, a weight can still be read beside “Weigh again”" {
  play(() => {
    tab = returned_works().sam.open_tab(march_address)
    full = tab.bounding_box(clay_field).width
    tab.resize(800, 900)
    expect tab.bounding_box(clay_field).width == full
  })
}
