// The notices about a weight that was unsaved when its count was handed in, moved or discarded.
import calls { Seen }
import test_tabs { BrowserTab, css }
import server/scenarios { becomes_true, wait }
import ./helpers { Works, december, february, january, march, open_works }
import ./main { play }
import ./page_helpers {
  clay_field, discarded_notice, hand_in_from, left_out_notice, march_address, notices,
  type_and_leave,
}
import ./people { invited }
import ./weighing

with scenarios, test_tabs

test "when a colleague hands the count in, a notice says which weight it went without" {
  play(() => {
    works = open_works()
    works.weigh_everything(march)
    (tab, sue) = (works.sam.open_tab(march_address), invited("sue").0)
    tab.type(clay_field, "8o")
    if each(false, true) { tab.reload() }
    expect notices(tab).is_empty()

    sue.send(Server.weighing.hand_in(Seen.of(works.sheet(march)), ""))
    expect becomes_true(15s, () => tab.is_visible("In review"))
    if each(false, true) { tab.reload() }
    expect notices(tab) == [left_out_notice, "Clay, counted weight: “8o”"]
    expect tab.screen().split_text("8o").list().size == 2
    expect tab.bounding_box(css("h1")).y < tab.bounding_box(css(".left-out")).y

    tab.click("Discard")
    expect notices(tab).is_empty() and not tab.screen().contains("8o")
  })
}

test "a weight that was left out is back in its field if the count is returned" {
  play(() => {
    works = open_works()
    works.weigh_everything(march)
    tab = works.sam.open_tab(march_address)
    tab.type(clay_field, "8o")
    works.hand_in(march)
    expect becomes_true(15s, () => not notices(tab).is_empty())
    works.send_back()
    expect becomes_true(15s, () => tab.is_visible("Returned"))
    expect notices(tab).is_empty() and tab.value(clay_field) == "8o"
  })
}

test "a weight whose reply was lost isn't said to have been left out" {
  play(() => {
    works = open_works()
    works.weigh_everything(march)
    tab = works.sam.open_tab(march_address)
    tab.set_network(:lost_reply(1_000))
    type_and_leave(tab, clay_field, "70")
    wait(each(2s, 1m))
    works.hand_in(march)
    tab.set_network(:ok)
    if each(false, true) { tab.reload() }
    expect becomes_true(1m, () => tab.is_visible("In review"))
    expect works.sheet(march).rows[0].counted == some(70)
    expect not tab.is_visible(left_out_notice)
  })
}

test "an unsaved weight's notice follows its count, and stays out of the month's next one" {
  play(() => {
    works = open_works()
    works.weigh_everything(march)
    first = works.sam.open_tab(march_address)
    first.type(clay_field, "8o")
    first.close()
    works.hand_in(march)
    works.move(march, february)
    works.close(february)
    works.weigh_everything(march)

    tab = works.sam.open_tab(march_address)
    expect tab.value(clay_field) == "83.900"
    hand_in_from(tab)
    expect tab.is_visible("In review") and tab.count(css(".left-out")) == 0

    tab.visit("/counts/2027-02")
    expect tab.texts(css(".left-out p")) == ["Clay, counted weight: “8o”"]
    tab.click("Discard")
    expect tab.count(css(".left-out")) == 0
  })
}

test "a weight whose count was discarded has its notice on any screen, until it's discarded too" {
  play(() => {
    works = open_works()
    works.start(january)
    tab = invited("sue").0.open_tab("/counts/2027-01")
    tab.type(clay_field, "70")
    works.discard(january)
    if each(false, true) { works.start(december) }
    expected: List<Text> = [discarded_notice, "Clay, counted weight: “70”"]
    expect becomes_true(15s, () => notices(tab) == expected)
    for address in ["/counts/2027-01", "/counts/2026-12", "/powders", "/recipes", "/nowhere", "/"] {
      tab.visit(address)
      expect notices(tab) == expected
    }

    tab.click("Discard")
    tab.reload()
    expect notices(tab).is_empty()
  })
}

test "a weight that was emptied in an outage is kept, and a notice says that it had been cleared" {
  play(() => {
    works = open_works()
    works.weigh_everything(march)
    tab = works.sam.open_tab(march_address)
    tab.set_network(:offline)
    type_and_leave(tab, clay_field, "")
    wait(1m)
    works.hand_in(march)
    tab.set_network(:ok)
    expect becomes_true(1m, () => notices(tab) == [left_out_notice, "You had cleared a weight."])
    expect works.sheet(march).rows[0].counted == some(83.9)
  })
}

// Sam mistypes a weight for Talc on March's count, and Mia then removes that powder.
fn mistype_removed_powder(works: Works) -> BrowserTab {
  works.weigh_everything(march)
  works.add_powder("Talc", 0.1)
  tab = works.sam.open_tab(march_address)
  type_and_leave(tab, "Talc, counted weight", "8o")
  works.remove_powder("Talc")
  tab.reload()
  tab
}

const quoted_talc = "Talc, counted weight: “8o”"

test "a removed powder's mistyped weight is still quoted, but doesn't stop the hand-in" {
  play(() => {
    tab = mistype_removed_powder(open_works())
    expect tab.screen().contains("8o") and notices(tab).is_empty()
    hand_in_from(tab)
    expect tab.is_visible("In review") and notices(tab) == [left_out_notice, quoted_talc]
  })
}

test "a weight that has no field to go back to is still quoted once its count is moved and returned" {
  play(() => {
    works = open_works()
    tab = mistype_removed_powder(works)
    works.hand_in(march)
    works.move(march, february)
    works.send_back(month: february)
    tab.visit("/counts/2027-02")
    expect notices(tab)
      == ["You typed this before the count was moved. Enter it again, or discard it.", quoted_talc]

    tab.visit("/")
    expect notices(tab).is_empty()
  })
}
