// Ticking powders for a return, and weighing them again. helpers.tests has the count.
import test_tabs { BrowserTab, css }
import server/scenarios { becomes_true, wait }
import ./helpers { doubtful_works, march, returned_works, works_in_review }
import ./main { play }
import ./page_helpers { clay_field, hand_in_from, march_address, rows_of, stop_updating }
import ./people { invited }

with scenarios, test_tabs

const reason = "What should the storekeepers check?"

fn ticked(tab: BrowserTab) -> List<Text> {
  tab.texts(css(".ticks span")).filter(name => tab.is_checked(name))
}

test "the powders that are outside their tolerance, short or over, start ticked" {
  play(() => {
    works = doubtful_works()
    (tab, sam) = (works.mia.open_tab(march_address), works.sam.open_tab(march_address))
    tab.click("Return the count")
    expect tab.texts(css(".ticks :is(span, small)"))
      == ["Clay", "0.201 kg over", "Cobalt", "Feldspar", "Silica", "36 kg short"]
    expect ticked(tab) == ["Clay", "Silica"]
    tab.type(reason, "Look on the top shelf")
    tab.click("Return it")

    expect works.to_weigh_again() == ["Clay", "Silica"]
    for reader in [tab, sam] {
      expect becomes_true(15s, () => marked(reader) == ["Clay", "Silica"])
      expect reader.texts(css(".history li:last-child :is(p, blockquote)"))
        == ["mia returned it, to have Clay and Silica weighed again", "Look on the top shelf"]
    }
  })
}

test "a manager may change any tick or leave none, and still has to give a reason" {
  play(() => {
    works = doubtful_works()
    wanted: List<Text> = each(["Cobalt"], [])
    tab = works.mia.open_tab(march_address)
    tab.click("Return the count")
    for name in ["Clay", "Silica"] { tab.click(name) }
    for name in wanted { tab.click(name) }
    tab.type(reason, " ")
    tab.click("Return it")
    expect tab.is_visible("Tell the storekeepers what to check.")
    expect works.sheet(march).status is :in_review and ticked(tab) == wanted

    tab.type(reason, "Look again.")
    tab.click("Return it")
    expect works.sheet(march).status is :returned and works.to_weigh_again() == wanted
  })
}

test "the ticks go by what was handed in, and not by batches or later changes to the powders" {
  play(() => {
    works = works_in_review()
    works.mia.send(works.accepting_combination())
    works.edit_powder("Silica", details => {
      details.name = "Sand"
      details.tolerance = 50
    })

    works.add_powder("Talc", 0.1)
    tab = works.mia.open_tab(march_address)
    tab.click("Return the count")
    expect tab.count(css(".ticks input")) == 4
    expect ticked(tab) == ["Clay", "Cobalt", "Feldspar", "Silica"]
    tab.type(reason, "Look again.")
    tab.click("Return it")
    expect marked(tab) == ["Clay", "Cobalt", "Feldspar", "Sand"]
  })
}

test "the dialog starts afresh after a Cancel, and for the next return" {
  play(() => {
    works = doubtful_works()
    tab = works.mia.open_tab(march_address)
    for button in ["Cancel", "Return it"] {
      tab.click("Return the count")
      expect ticked(tab) == ["Clay", "Silica"]
      for name in ["Clay", "Cobalt"] { tab.click(name) }
      tab.type(reason, "Look again.")
      tab.click(button)
    }

    works.enter(march, "Silica", :counted, 2000)
    works.sam.send(works.confirming("Cobalt"))
    works.hand_in(march)
    expect becomes_true(15s, () => tab.is_visible("Return the count"))
    tab.click("Return the count")
    expect ticked(tab) == ["Clay"]
  })
}

test "ticks that were left behind at a reload don't come back for a later return" {
  play(() => {
    works = doubtful_works()
    tab = works.mia.open_tab(march_address)
    tab.click("Return the count")
    for name in ["Clay", "Cobalt"] { tab.click(name) }
    tab.type(reason, "Look again.")
    wait(2s)
    tab.reload()
    works.send_back()
    works.hand_in(march)
    if each(false, true) { tab.reload() } else { wait(15s) }
    tab.click("Return the count")
    wait(2s)
    expect ticked(tab) == ["Clay", "Silica"]
  })
}

fn marked(tab: BrowserTab) -> List<Text> {
  rows_of(tab, "Weights")
    .filter(row => row.contains("Weigh again"))
    .map(row => Text(row.cut_text(" | ").0))
}

test "a storekeeper weighs one marked powder again, confirms the other, and can then hand in" {
  set_time_limit(120s)
  play(() => {
    works = returned_works()
    tab = works.sam.open_tab(march_address)
    expect marked(tab) == ["Clay", "Silica"]
      and tab.is_visible("2 powders remain to be weighed again.")
    names = ["Clay", "Cobalt", "Feldspar", "Silica"]
    expect names.all(name => tab.value("{name}, book weight") == "2000.000")
    expect names.map(name => tab.value("{name}, counted weight"))
      == ["2000.201", "2000.000", "1999.500", "1964.000"]
    expect refusal(tab) == ["Weigh Clay and Silica again first."]

    for weight in ["1990", "1964"] {
      tab.type("Silica, counted weight", weight)
      tab.press("enter")
      expect marked(tab) == ["Clay"] and tab.is_visible("1 powder remains to be weighed again.")
    }

    expect refusal(tab) == ["Weigh Clay again first."]
    tab.click("Same weight for Clay")
    expect marked(tab).is_empty() and tab.is_visible("No powder remains to be weighed again.")
    hand_in_from(tab)
    expect tab.is_visible("In review")
    expect rows_of(tab, "Weights")[0] == "Clay | 2,000.000 | 2,000.201 | +0.201 | 0.200 | Over"
  })
}

fn refusal(tab: BrowserTab) -> List<Text> {
  tab.click("Hand in the count")
  expect tab.is_disabled("Hand it in")
  alerts = tab.texts(css("dialog .alert"))
  tab.click("Keep counting")
  alerts
}

test "a weight that's emptied and typed again can be confirmed with one press" {
  play(() => {
    works = returned_works()
    tab = works.sam.open_tab(march_address)
    tab.type(clay_field, "")
    tab.click("Same weight for Clay")
    expect tab.has_text(css("body"), "Clay has no counted weight to confirm.")
    expect marked(tab) == ["Clay", "Silica"]

    tab.type(clay_field, "2000.201")
    tab.click("Same weight for Clay")
    expect marked(tab) == ["Silica"]
  })
}

test "a manager sees the marks, and isn't offered a way to clear them" {
  play(() => {
    works = returned_works()
    works.edit_powder("Clay", details => {
      details.name = "Ball clay"
      details.tolerance = 1
    })

    tab = works.mia.open_tab(march_address)
    expect marked(tab) == ["Ball clay", "Silica"]
    expect tab.is_visible("2 powders remain to be weighed again.")
    expect not tab.screen().contains("Same weight")
  })
}

test "a screen that stopped updating can't confirm a weight for a later return" {
  play(() => {
    works = returned_works()
    sue = invited("sue").0.open_tab(march_address)
    stop_updating(sue)
    for name in ["Clay", "Silica"] { works.sam.send(works.confirming(name)) }
    works.hand_in(march)
    works.send_back(["Clay"])

    expect marked(sue) == ["Clay", "Silica"]
    sue.click("Same weight for Clay")
    expect sue.has_text(css("body"), "changed")
    expect works.to_weigh_again() == ["Clay"] and marked(sue) == ["Clay"]
  })
}

test "a colleague's work on another powder, or a lost reply, doesn't cost a second press" {
  play(() => {
    works = returned_works()
    sue = invited("sue").0.open_tab(march_address)
    works.enter(march, "Silica", :counted, 1990)
    expect becomes_true(15s, () => marked(sue) == ["Clay"])
    sue.set_network(each(:ok, :lost_reply(1)))
    sue.click("Same weight for Clay")
    expect becomes_true(15s, () => marked(sue).is_empty())
    expect not sue.has_text(css("body"), "changed")
  })
}

test "on a tablet, a weight can still be read beside its mark" {
  play(() => {
    tab = returned_works().sam.open_tab(march_address)
    full = tab.bounding_box(clay_field).width
    tab.resize(800, 900)
    expect tab.bounding_box(clay_field).width == full
  })
}
