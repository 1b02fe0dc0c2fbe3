// A weight that's mistyped, or hasn't reached the server, while its count is still being weighed.
import test_tabs { BrowserTab, css }
import server/scenarios { becomes_true, kill, start, wait }
import ./helpers { march, open_works }
import ./main { play }
import ./page_helpers { clay_field, hand_in_from, is_held_up, march_address, type_and_leave }
import ./people { invited }
import ./weighing

with scenarios, test_tabs

test "a weight that wasn't saved stops the hand-in" {
  play(() => {
    works = open_works()
    works.weigh_everything(march)
    tab = works.sam.open_tab(march_address)
    tab.type(clay_field, each("-5", "8o", "1.2345"))
    expect is_held_up(tab)
  })
}

test "after a reload, the only button called Discard drops just the mistyped weight" {
  play(() => {
    works = open_works()
    works.weigh_everything(march)
    (sheet, tab) = (works.sheet(march), works.sam.open_tab(march_address))
    tab.type(clay_field, "8o")
    tab.reload()
    expect tab.texts(css("button")).filter(label => label.contains("Discard"))
      == ["Discard the count", "Discard"]
    tab.click("Discard")
    expect tab.value(clay_field) == "83.900" and works.sheet(march) == sheet
  })
}

test "on a long count, a mistyped weight is still noticed after scrolling away from it" {
  set_time_limit(120s)
  play(() => {
    works = open_works()
    works.weigh_everything(march)
    for number in 10..70 {
      works.add_powder("Stain {number}", 0.1)
      works.enter_both(march, "Stain {number}", 5)
    }

    tab = works.sam.open_tab(march_address)
    tab.type("Stain 69, counted weight", "4,5")
    expect is_held_up(tab, "Stain 69")
  })
}

fn powders_shown(tab: BrowserTab) -> Text { tab.texts(css("tbody .wrap")).join(" ") }

test "a mistyped weight stays in view through a search, and stops the hand-in until it's mended" {
  play(() => {
    works = open_works()
    works.weigh_everything(march)
    tab = works.sam.open_tab(march_address)
    (search, found) = each(("Sil", "Clay Silica"), ("Unobtainium", "Clay"), ("Cl", "Clay"))
    tab.type(clay_field, "8o")
    tab.type("Find a powder", search)
    wait(2s)
    expect powders_shown(tab) == found and tab.value(clay_field) == "8o"
    expect is_held_up(tab)

    tab.type(clay_field, "80")
    hand_in_from(tab)
    sheet = works.sheet(march)
    expect sheet.status is :in_review and sheet.rows[0].counted == some(80)
  })
}

test "a weight that hasn't reached the server stays in view through a search, until it has" {
  play(() => {
    works = open_works()
    works.weigh_everything(march)
    tab = works.sam.open_tab(march_address)
    tab.set_network(:offline)
    tab.type("Clay, book weight", "95")
    tab.type("Find a powder", "Sil")
    wait(2s)
    expect powders_shown(tab) == "Clay Silica"
    tab.set_network(:ok)
    expect becomes_true(20s, () => powders_shown(tab) == "Silica")
    expect works.sheet(march).rows[0].book == some(95)
  })
}

test "a mistyped weight still stops the hand-in after a reload, or a visit to another screen" {
  play(() => {
    works = open_works()
    works.weigh_everything(march)
    tab = works.sam.open_tab(march_address)
    type_and_leave(tab, clay_field, "8o")
    if each(true, false) {
      tab.reload()
    } else {
      tab.click("Powders")
      tab.visit(march_address)
    }

    expect is_held_up(tab)
  })
}

test "a mistyped weight stops the hand-in from another tab of the same browser" {
  play(() => {
    works = open_works()
    works.weigh_everything(march)
    first = works.sam.open_tab(march_address)
    type_and_leave(first, clay_field, "8o")

    second = works.sam.open_tab(march_address)
    expect is_held_up(second)
  })
}

type Mishap = outage | outage_and_reload | reload_while_typing | server_down

fn type_without_saving(tab: BrowserTab, field: Str, text: Str, mishap: Mishap) {
  if mishap is :outage | :outage_and_reload { tab.set_network(:offline) }
  if mishap is :server_down { kill() }
  tab.type(field, text)
  if mishap is not :reload_while_typing { tab.click("Find a powder") }
  wait(1m)
  tab.set_network(:ok)
  if mishap is :server_down { start([]) }
  if mishap is :outage_and_reload | :reload_while_typing { tab.reload() }
}

type Return = same_tab | reload | tab_opened_before | tab_opened_after | after_closing

test "wherever its storekeeper comes back, an unsaved weight stops the hand-in until it's discarded" {
  set_time_limit(120s)
  play(() => {
    works = open_works()
    works.weigh_everything(march)
    way = each(Return.all)
    (earlier, first) = (works.sam.open_tab(march_address), works.sam.open_tab(march_address))
    type_without_saving(first, clay_field, each("70", "8o"), :outage)
    if way is :reload { first.reload() }
    if way is :after_closing { first.close() }
    tab = match way {
      :same_tab | :reload => first
      :tab_opened_before => earlier
      :tab_opened_after | :after_closing => works.sam.open_tab(march_address)
    }

    expect is_held_up(tab)

    if way is :same_tab {
      tab.type(clay_field, "83.900")
    } else {
      tab.click(css("td button", text: "Discard"))
    }

    hand_in_from(tab)
    sheet = works.sheet(march)
    expect sheet.status is :in_review and sheet.rows[0].counted == some(83.9)
  })
}

test "a weight that was typed in an outage can be saved afterward, with no Enter key" {
  play(() => {
    works = open_works()
    works.weigh_everything(march)
    tab = works.sam.open_tab(march_address)
    tab.set_network(:offline)
    tab.type(clay_field, "70")
    tab.click("Find a powder")
    wait(1m)
    tab.set_network(:ok)
    tab.click("Save Clay, counted weight")
    expect works.sheet(march).rows[0].counted == some(70)
  })
}

test "however a weight came to be unsaved, one tap saves it, and the count can be handed in" {
  play(() => {
    works = open_works()
    works.weigh_everything(march)
    (tab, column) = (works.sam.open_tab(march_address), each(weighing.Column.all))
    field = "Clay, {column.name} weight"
    type_without_saving(tab, field, "70", each(Mishap.all))
    tab.click("Save {field}")
    expect tab.count(css("td button")) == 0
    hand_in_from(tab)

    sheet = works.sheet(march)
    expect sheet.status is :in_review
    expect (if column is :book { sheet.rows[0].book } else { sheet.rows[0].counted }) == some(70)
  })
}

test "a weight that's saved late doesn't replace a colleague's without asking" {
  play(() => {
    works = open_works()
    works.weigh_everything(march)
    sue = invited("sue").0.open_tab(march_address)
    type_without_saving(sue, clay_field, "70", each(Mishap.all))
    works.enter(march, "Clay", :counted, 75)
    wait(20s)
    sue.click("Save Clay, counted weight")
    expect sue.is_visible("Keep mine") and works.sheet(march).rows[0].counted == some(75)
  })
}
