// A weight that reaches the server after its count was discarded, or its month went to another.
import calls { Edit, Seen }
import tasks
import test_tabs { BrowserTab, css }
import server/scenarios { becomes_true, wait }
import ../share/weights { Weight }
import ./helpers { Works, december, january, open_works }
import ./main { play }
import ./page_helpers {
  clay_field, discarded_notice, left_out_notice, notices, stop_updating, type_and_leave,
}
import ./people { invited }
import ./counts
import ./weighing

with scenarios, test_tabs

// January's count is empty, and Sue has it open.
fn sues_tab(works: Works) -> BrowserTab {
  works.start(january)
  invited("sue").0.open_tab("/counts/2027-01")
}

fn close_as_december(works: Works) {
  sheet = works.sheet(january)
  weights =
    sheet.rows.map(row => weighing.Pasted { powder_id: row.powder_id, book: 2000, counted: 1999 })
  works.sam.send(Server.weighing.paste(Seen.of(sheet), weights))
  works.hand_in(january)
  works.move(january, december)
  works.close(december)
}

fn is_january_empty(works: Works, tab: BrowserTab) -> Bool {
  works.sheet(january).rows.all(row => {
    row.book is none
      and row.counted is none
      and weighing.Column.all.all(column => tab.value("{row.name}, {column.name} weight") == "")
  })
}

const quoted = "Clay, counted weight: “70”"

test "a weight that arrives after its count was moved stays off the month's next count" {
  play(() => {
    works = open_works()
    (tab, is_offline) = (sues_tab(works), each(true, false))
    if is_offline {
      tab.set_network(:offline)
      type_and_leave(tab, clay_field, "70")
    } else {
      stop_updating(tab)
    }

    close_as_december(works)
    works.start(january)
    if not is_offline { type_and_leave(tab, clay_field, "70") }
    tab.set_network(:ok)
    wait(30s)
    expect is_january_empty(works, tab)
      and is_january_empty(works, works.sam.open_tab("/counts/2027-01"))
    expect not tab.is_visible(discarded_notice)

    tab.visit("/counts/2026-12")
    expect works.sheet(december).rows[0].counted == some(1999)
    expect notices(tab) == [left_out_notice, quoted]
  })
}

test "a weight whose count was discarded is said not to be saved, and the next count takes another" {
  play(() => {
    works = open_works()
    tab = sues_tab(works)
    tab.set_network(:offline)
    type_and_leave(tab, clay_field, "70")
    works.discard(january)
    works.start(january)
    tab.set_network(:ok)
    wait(30s)
    expect is_january_empty(works, tab)
    expect notices(tab) == [discarded_notice, quoted]
      and tab.count(css("button", text: "Discard")) == 1

    type_and_leave(tab, clay_field, "71")
    expect works.sheet(january).rows[0].counted == some(71)
    tab.click("Discard")
    expect notices(tab).is_empty()
  })
}

test "a weight that's typed in a short outage is saved afterward, if its count is still there" {
  play(() => {
    works = open_works()
    tab = sues_tab(works)
    tab.set_network(:offline)
    type_and_leave(tab, clay_field, "70")
    wait(10s)
    tab.set_network(:ok)
    expect becomes_true(20s, () => works.sheet(january).rows[0].counted == some(70))
    expect notices(tab).is_empty()
  })
}

test "the server refuses a weight or a paste for a count that has gone, and says so" {
  play(() => {
    works = open_works()
    works.start(january)
    sheet = works.sheet(january)
    powder_id = sheet.rows[0].powder_id
    if each(false, true) { close_as_december(works) } else { works.discard(january) }
    if each(false, true) { works.start(january) }

    why = "That count has been discarded or moved, so what you typed wasn't saved."
    change = Edit.of(none, some(Weight(70)))
    expect works.sam.send(
      Server.weighing.enter(january, sheet.serial, powder_id, :book, change)
    ) fails e and e.message == why
    pasted = weighing.Pasted { powder_id, book: 70, counted: none }
    expect works.sam.send(Server.weighing.paste(Seen.of(sheet), [pasted])) fails e
      and e.message == why
  })
}

test "a weight that races a discard and a new start is never on the new count" {
  play(() => {
    works = open_works()
    works.start(january)
    (sheet, sue) = (works.sheet(january), invited("sue").0)
    change = Edit.of(none, some(Weight(70)))
    racing = [
      sue.new_call(
        Server.weighing.enter(january, sheet.serial, sheet.rows[0].powder_id, :counted, change)
      ),
      works.sam.new_call(Server.counts.discard(Seen.of(sheet))),
      works.sam.new_call(Server.counts.start(january)),
    ]
    simulate(only: [], () => {
      worked = tasks.map_index(3, i => racing[i].send().status() == 200)
      expect worked[0] != worked[1]
      if worked[1] and not worked[2] { works.start(january) }
      expect works.sheet(january).rows[0].counted == if worked[0] { some(Weight(70)) } else { none }
    })
  })
}

type Entering = in_short_outage | in_long_outage | on_stale_screen | still_typing | pasting
type Fate = discarded | discarded_and_restarted | moved_and_restarted

// A storekeeper may well press whatever offers to save it, and press again if that's refused.
fn insist(tab: BrowserTab) {
  for button in ["Fill in 1 powder", "Fill in 1 powder", "Save {clay_field}"] {
    if tab.is_visible(button) { tab.click(button) }
    wait(2s)
  }

  tab.press("tab")
}

test "however a weight is entered, and whatever becomes of its count, it reaches no other" {
  set_time_limit(120s)
  play(() => {
    works = open_works()
    (tab, way, fate) = (sues_tab(works), each(Entering.all), each(Fate.all))
    match way {
      :in_short_outage | :in_long_outage => {
        tab.set_network(:offline)
        type_and_leave(tab, clay_field, "70")
        if way is :in_long_outage { wait(1m) }
      }
      :on_stale_screen => stop_updating(tab)
      :still_typing => tab.type(clay_field, "70")
      :pasting => {
        tab.click("Paste weights")
        tab.type("Rows", "Clay;2000;70")
      }
    }

    if fate is :moved_and_restarted { close_as_december(works) } else { works.discard(january) }
    if fate is not :discarded { works.start(january) }
    if way is :on_stale_screen { type_and_leave(tab, clay_field, "70") }
    tab.set_network(:ok)
    wait(30s)
    insist(tab)

    expect tab.screen().contains(if way is :pasting { "“Clay;2000;70”" } else { "70" })
    if fate is :discarded { works.start(january) }
    tab.reload()
    expect is_january_empty(works, tab)
  })
}
