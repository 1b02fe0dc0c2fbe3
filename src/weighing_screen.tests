import calls { Seen }
import test_tabs { BrowserTab, css, open_blank_tab }
import server/scenarios { becomes_true, kill, start, wait }
import ./account { sign_in_by_form }
import ./helpers { march, open_works }
import ./main { play }
import ./page_helpers {
  clay_field, hand_in_from, is_held_up, left_out_notice, march_address, notices, rows_of,
  type_and_leave,
}
import ./people { invited }
import ./weighing

with scenarios, test_tabs

test "a storekeeper weighs the last powder, and hands the count in with a note" {
  play(() => {
    works = open_works()
    works.weigh_everything(march)
    works.add_powder("Talc", 0.1)
    tab = works.sam.open_tab(march_address)
    type_and_leave(tab, "Talc, book weight", "50")
    expect tab.is_visible("4 of 5 powders have both weights.")
      and tab.is_disabled("Hand in the count")
    tab.type("Talc, counted weight", "80.5")
    tab.press("enter")

    tab.click("Hand in the count")
    expect tab.is_visible("The largest difference is Talc, which is 30.5 kg over.")
    tab.type("Note for the manager (optional)", "A sack turned up.")
    tab.click("Hand it in")
    expect rows_of(tab, "Weights")[4] == "Talc | 50.000 | 80.500 | +30.500 | 0.100 | Over"
    expect tab.texts(css(".history blockquote")) == ["A sack turned up."]
    expect works.mia.open_tab(march_address).is_visible("sam left a note: “A sack turned up.”")
  })
}

test "a weight that wasn't saved stops the hand-in" {
  play(() => {
    works = open_works()
    works.weigh_everything(march)
    tab = works.sam.open_tab(march_address)
    tab.type(clay_field, each("-5", "8o", "1.2345"))
    expect is_held_up(tab)
  })
}

test "a weight is saved whatever the network does, and shows on a colleague's screen" {
  play(() => {
    works = open_works()
    works.weigh_everything(march)
    (sam, sue) = (works.sam.open_tab(march_address), invited("sue").0.open_tab(march_address))
    sam.set_network(each(:lost_request(1), :lost_reply(1)))
    type_and_leave(sam, clay_field, "70.125")
    wait(20s)
    expect becomes_true(15s, () => sue.value(clay_field) == "70.125")
    expect sam.count(css(".field-error, .form-error")) == 0
  })
}

test "a manager can watch a count, and a storekeeper can discard it" {
  play(() => {
    works = open_works()
    works.weigh_everything(march)
    mia = works.mia.open_tab(march_address)
    expect mia.count(css("td input")) == 0 and not mia.is_visible("Discard the count")

    sam = works.sam.open_tab(march_address)
    sam.click("Discard the count")
    sam.click("Discard it")
    expect sam.address() == "/" and sam.is_visible("Start the count")
  })
}

test "after a reload, the only button called Discard drops just the mistyped weight" {
  play(() => {
    works = open_works()
    works.weigh_everything(march)
    (sheet, tab) = (works.sheet(march), works.sam.open_tab(march_address))
    tab.type(clay_field, "8o")
    tab.reload()
    expect tab.texts(css("button")).filter(label => label.contains("Discard"))
      == ["Discard the count", "Discard"]
    tab.click("Discard")
    expect tab.value(clay_field) == "83.900" and works.sheet(march) == sheet
  })
}

test "when a colleague hands the count in, a notice says which weight it went without" {
  play(() => {
    works = open_works()
    works.weigh_everything(march)
    (tab, sue) = (works.sam.open_tab(march_address), invited("sue").0)
    tab.type(clay_field, "8o")
    if each(false, true) { tab.reload() }
    expect notices(tab).is_empty()

    sue.send(Server.weighing.hand_in(Seen.of(works.sheet(march)), ""))
    expect becomes_true(15s, () => tab.is_visible("In review"))
    if each(false, true) { tab.reload() }
    expect notices(tab) == [left_out_notice, "Clay, counted weight: “8o”"]
    expect tab.screen().split_text("8o").list().size == 2
    expect tab.bounding_box(css("h1")).y < tab.bounding_box(css(".left-out")).y

    tab.click("Discard")
    expect notices(tab).is_empty() and not tab.screen().contains("8o")
  })
}

test "a weight that was left out is back in its field if the count is returned" {
  play(() => {
    works = open_works()
    works.weigh_everything(march)
    tab = works.sam.open_tab(march_address)
    tab.type(clay_field, "8o")
    works.hand_in(march)
    expect becomes_true(15s, () => not notices(tab).is_empty())
    works.send_back()
    expect becomes_true(15s, () => tab.is_visible("Returned"))
    expect notices(tab).is_empty() and tab.value(clay_field) == "8o"
  })
}

test "a weight whose reply was lost isn't said to have been left out" {
  play(() => {
    works = open_works()
    works.weigh_everything(march)
    tab = works.sam.open_tab(march_address)
    tab.set_network(:lost_reply(1_000))
    type_and_leave(tab, clay_field, "70")
    wait(each(2s, 1m))
    works.hand_in(march)
    tab.set_network(:ok)
    if each(false, true) { tab.reload() }
    expect becomes_true(1m, () => tab.is_visible("In review"))
    expect works.sheet(march).rows[0].counted == some(70)
    expect not tab.is_visible(left_out_notice)
  })
}

test "on a long count, a mistyped weight is still noticed after scrolling away from it" {
  set_time_limit(120s)
  play(() => {
    works = open_works()
    works.weigh_everything(march)
    for number in 10..70 {
      works.add_powder("Stain {number}", 0.1)
      works.enter_both(march, "Stain {number}", 5)
    }

    tab = works.sam.open_tab(march_address)
    tab.type("Stain 69, counted weight", "4,5")
    expect is_held_up(tab, "Stain 69")
  })
}

test "a storekeeper is asked before their weight replaces a colleague's" {
  play(() => {
    works = open_works()
    works.weigh_everything(march)
    sue = invited("sue").0.open_tab(march_address)
    sue.set_network(:late_request(2s))
    type_and_leave(sue, clay_field, "70")
    works.enter(march, "Clay", :counted, 75)
    sue.set_network(:ok)
    expect becomes_true(15s, () => sue.is_visible("Keep mine"))
    expect works.sheet(march).rows[0].counted == some(75)

    sue.click("Keep mine")
    expect works.sheet(march).rows[0].counted == some(70)
  })
}

test "a mistyped weight stays in view through a search, and stops the hand-in until it's mended" {
  play(() => {
    works = open_works()
    works.weigh_everything(march)
    tab = works.sam.open_tab(march_address)
    (search, found) = each(("Sil", "Clay Silica"), ("Unobtainium", "Clay"), ("Cl", "Clay"))
    tab.type(clay_field, "8o")
    tab.type("Find a powder", search)
    wait(2s)
    expect powders_shown(tab) == found and tab.value(clay_field) == "8o"
    expect is_held_up(tab)

    tab.type(clay_field, "80")
    hand_in_from(tab)
    sheet = works.sheet(march)
    expect sheet.status is :in_review and sheet.rows[0].counted == some(80)
  })
}

test "a weight that hasn't reached the server stays in view through a search, until it has" {
  play(() => {
    works = open_works()
    works.weigh_everything(march)
    tab = works.sam.open_tab(march_address)
    tab.set_network(:offline)
    tab.type("Clay, book weight", "95")
    tab.type("Find a powder", "Sil")
    wait(2s)
    expect powders_shown(tab) == "Clay Silica"
    tab.set_network(:ok)
    expect becomes_true(20s, () => powders_shown(tab) == "Silica")
    expect works.sheet(march).rows[0].book == some(95)
  })
}

test "a mistyped weight still stops the hand-in after a reload, or a visit to another screen" {
  play(() => {
    works = open_works()
    works.weigh_everything(march)
    tab = works.sam.open_tab(march_address)
    type_and_leave(tab, clay_field, "8o")
    if each(true, false) {
      tab.reload()
    } else {
      tab.click("Powders")
      tab.visit(march_address)
    }

    expect is_held_up(tab)
  })
}

test "a mistyped weight stops the hand-in from another tab of the same browser" {
  play(() => {
    works = open_works()
    works.weigh_everything(march)
    first = works.sam.open_tab(march_address)
    type_and_leave(first, clay_field, "8o")

    second = works.sam.open_tab(march_address)
    expect is_held_up(second)
  })
}

type Return = same_tab | reload | tab_opened_before | tab_opened_after | after_closing

test "wherever its storekeeper comes back, an unsaved weight stops the hand-in until it's discarded" {
  set_time_limit(120s)
  play(() => {
    works = open_works()
    works.weigh_everything(march)
    way = each(Return.all)
    (earlier, first) = (works.sam.open_tab(march_address), works.sam.open_tab(march_address))
    type_without_saving(first, clay_field, each("70", "8o"), :outage)
    if way is :reload { first.reload() }
    if way is :after_closing { first.close() }
    tab = match way {
      :same_tab | :reload => first
      :tab_opened_before => earlier
      :tab_opened_after | :after_closing => works.sam.open_tab(march_address)
    }

    expect is_held_up(tab)

    if way is :same_tab {
      tab.type(clay_field, "83.900")
    } else {
      tab.click(css("td button", text: "Discard"))
    }

    hand_in_from(tab)
    sheet = works.sheet(march)
    expect sheet.status is :in_review and sheet.rows[0].counted == some(83.9)
  })
}

test "a weight that was typed in an outage can be saved afterward, with no Enter key" {
  play(() => {
    works = open_works()
    works.weigh_everything(march)
    tab = works.sam.open_tab(march_address)
    tab.set_network(:offline)
    tab.type(clay_field, "70")
    tab.click("Find a powder")
    wait(1m)
    tab.set_network(:ok)
    tab.click("Save Clay, counted weight")
    expect works.sheet(march).rows[0].counted == some(70)
  })
}

test "Tab goes from one weight straight to the next, even while the first is being saved" {
  play(() => {
    works = open_works()
    works.weigh_everything(march)
    tab = works.sam.open_tab(march_address)
    tab.set_network(:late_request(1s))
    type_and_leave(tab, "Clay, book weight", "70")
    expect tab.is_focused(clay_field) and not tab.is_visible("Save")
    expect becomes_true(20s, () => works.sheet(march).rows[0].book == some(70))
  })
}

type Mishap = outage | outage_and_reload | reload_while_typing | server_down

fn type_without_saving(tab: BrowserTab, field: Str, text: Str, mishap: Mishap) {
  if mishap is :outage | :outage_and_reload { tab.set_network(:offline) }
  if mishap is :server_down { kill() }
  tab.type(field, text)
  if mishap is not :reload_while_typing { tab.click("Find a powder") }
  wait(1m)
  tab.set_network(:ok)
  if mishap is :server_down { start([]) }
  if mishap is :outage_and_reload | :reload_while_typing { tab.reload() }
}

test "however a weight came to be unsaved, one tap saves it, and the count can be handed in" {
  play(() => {
    works = open_works()
    works.weigh_everything(march)
    (tab, column) = (works.sam.open_tab(march_address), each(weighing.Column.all))
    field = "Clay, {column.name} weight"
    type_without_saving(tab, field, "70", each(Mishap.all))
    tab.click("Save {field}")
    expect tab.count(css("td button")) == 0
    hand_in_from(tab)

    sheet = works.sheet(march)
    expect sheet.status is :in_review
    expect (if column is :book { sheet.rows[0].book } else { sheet.rows[0].counted }) == some(70)
  })
}

test "a weight that's saved late doesn't replace a colleague's without asking" {
  play(() => {
    works = open_works()
    works.weigh_everything(march)
    sue = invited("sue").0.open_tab(march_address)
    type_without_saving(sue, clay_field, "70", each(Mishap.all))
    works.enter(march, "Clay", :counted, 75)
    wait(20s)
    sue.click("Save Clay, counted weight")
    expect sue.is_visible("Keep mine") and works.sheet(march).rows[0].counted == some(75)
  })
}

fn sams_tab_in(language: Str) -> BrowserTab {
  tab = open_blank_tab()
  tab.set_language(language)
  tab.visit(march_address)
  sign_in_by_form(tab, "sam", "a-password")
  tab
}

test "1.250 from a German spreadsheet isn't taken for a kilogram and a quarter" {
  play(() => {
    open_works().weigh_everything(march)
    tab = sams_tab_in("de")
    tab.click("Paste weights")
    tab.type("Rows", "Silica;1.250")
    expect tab.is_visible("1 line will be left out") and tab.is_disabled("Fill in 0 powders")
  })
}

// A field reads numbers by the browser's language, and a paste has its own code for that.
test "in any language, a weight with no comma is pasted just as it would be typed" {
  play(() => {
    works = open_works()
    works.start(march)
    tab = sams_tab_in(each("en-US", "de", "fr"))
    text = each("1.250", "125.000", " +1.250 ", "0.250", "1250.500", "1.25", "1.2500")
    tab.click("Paste weights")
    tab.type("Rows", "Clay;{text}")
    tab.click(if tab.is_visible("Fill in 1 powder") { "Fill in 1 powder" } else { "Cancel" })
    type_and_leave(tab, clay_field, text)
    clay = works.sheet(march).rows[0]
    expect clay.book == clay.counted
  })
}

fn powders_shown(tab: BrowserTab) -> Text { tab.texts(css("tbody .wrap")).join(" ") }
