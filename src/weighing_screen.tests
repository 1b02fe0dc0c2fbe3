// Typing a count's weights into the page, and handing it in or discarding it.
import test_tabs { css }
import server/scenarios { becomes_true, wait }
import ./helpers { march, open_works }
import ./main { play }
import ./page_helpers { clay_field, march_address, rows_of, type_and_leave }
import ./people { invited }

with scenarios, test_tabs

test "a storekeeper weighs the last powder, and hands the count in with a note" {
  play(() => {
    works = open_works()
    works.weigh_everything(march)
    works.add_powder("Talc", 0.1)
    tab = works.sam.open_tab(march_address)
    type_and_leave(tab, "Talc, book weight", "50")
    expect tab.is_visible("4 of 5 powders have both weights.")
      and tab.is_disabled("Hand in the count")
    tab.type("Talc, counted weight", "80.5")
    tab.press("enter")

    tab.click("Hand in the count")
    expect tab.is_visible("The largest difference is Talc, which is 30.5 kg over.")
    tab.type("Note for the manager (optional)", "A sack turned up.")
    tab.click("Hand it in")
    expect rows_of(tab, "Weights")[4] == "Talc | 50.000 | 80.500 | +30.500 | 0.100 | Over"
    expect tab.texts(css(".history blockquote")) == ["A sack turned up."]
    expect works.mia.open_tab(march_address).is_visible("sam left a note: “A sack turned up.”")
  })
}

test "a weight is saved whatever the network does, and shows on a colleague's screen" {
  play(() => {
    works = open_works()
    works.weigh_everything(march)
    (sam, sue) = (works.sam.open_tab(march_address), invited("sue").0.open_tab(march_address))
    sam.set_network(each(:lost_request(1), :lost_reply(1)))
    type_and_leave(sam, clay_field, "70.125")
    wait(20s)
    expect becomes_true(15s, () => sue.value(clay_field) == "70.125")
    expect sam.count(css(".field-error, .form-error")) == 0
  })
}

test "a manager can watch a count, and a storekeeper can discard it" {
  play(() => {
    works = open_works()
    works.weigh_everything(march)
    mia = works.mia.open_tab(march_address)
    expect mia.count(css("td input")) == 0 and not mia.is_visible("Discard the count")

    sam = works.sam.open_tab(march_address)
    sam.click("Discard the count")
    sam.click("Discard it")
    expect sam.address() == "/" and sam.is_visible("Start the count")
  })
}

test "a storekeeper is asked before their weight replaces a colleague's" {
  play(() => {
    works = open_works()
    works.weigh_everything(march)
    sue = invited("sue").0.open_tab(march_address)
    sue.set_network(:late_request(2s))
    type_and_leave(sue, clay_field, "70")
    works.enter(march, "Clay", :counted, 75)
    sue.set_network(:ok)
    expect becomes_true(15s, () => sue.is_visible("Keep mine"))
    expect works.sheet(march).rows[0].counted == some(75)

    sue.click("Keep mine")
    expect works.sheet(march).rows[0].counted == some(70)
  })
}

test "Tab goes from one weight straight to the next, even while the first is being saved" {
  play(() => {
    works = open_works()
    works.weigh_everything(march)
    tab = works.sam.open_tab(march_address)
    tab.set_network(:late_request(1s))
    type_and_leave(tab, "Clay, book weight", "70")
    expect tab.is_focused(clay_field) and not tab.is_visible("Save")
    expect becomes_true(20s, () => works.sheet(march).rows[0].book == some(70))
  })
}
