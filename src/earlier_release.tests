// Counts that were left open by an earlier release.
import calls { Seen }
import test_tabs { BrowserTab }
import server/private_rows { Private }
import server/rules
import server/saved_state
import server/scenarios { becomes_true }
import server/store
import ./findings { Findings }
import ./helpers { Works, december, hire_staff, january, november }
import ./main { play_after }
import ./page_helpers {
  clay_field, discarded_notice, hand_in_from, is_held_up, left_out_notice, notices, type_and_leave,
}
import ./saved_count { Count, Entry, Event, Month }
import ./state { CountIndexes, Powder, Recipe, UserName }
import ./weighing

with scenarios, test_tabs

// The same tables as `State`, without the rules that stop this release from saving such a count.
type Unruled {
  names: store.Table<Text, UserName> = store.Table(),
  powders: store.Table<Text, Powder> = store.Table(),
  recipes: store.Table<Text, Private<Recipe>> = store.Table(),
  counts: store.Table<Month, Count, store.InMemory, CountIndexes> = store.Table(),
  findings: store.Table<Month, Private<Findings>> = store.Table(),
  counts_started: Int = 0,
}

Unruled is store.Tables

Unruled is saved_state.Stored {
  keeps_members = true
  keeps_jobs = true

  fn rules(_before: Unruled, _after: Unruled, edit _tx: saved_state.Tx) {}
}

// Saves two powders, Clay and Tin, and this count of them for January.
fn save_january(count: Count) -> u8 {
  database = saved_state.Database<Unruled>.new()
  with saved_state.Store = database.open(state.store_options) catch e { panic("{e}") } {
    database.change(rules.no_caller(), (db, _) => {
      db.powders.put("clay", Powder { name: "Clay", tolerance: 0.2 })
      db.powders.put("tin", Powder { name: "Tin", tolerance: 0.1 })
      db.counts.put(january, count)
    }) catch e {
      panic("{e}")
    }
  }

  0
}

// It has every weight, and was started before counts were numbered.
fn filled_in() -> Count {
  Count { entries: Map.of(["clay", "tin"], id => (Text(id), Entry { book: 2000, counted: 1999 })) }
}

const quoted = "Clay, counted weight: “19x”"

// This is what release d89f04c stored on the device, when "19x" was typed as Clay's counted weight.
fn mistype_as_before(tab: BrowserTab) {
  store_draft(tab, place: "/counts/2027-01#counted weight of clay", key: "clay[]")
}

fn store_draft(tab: BrowserTab, place: Str, key: Str) {
  draft = "\{\"id\":\"old\",\"place\":\"{place}\",\"key\":\"{key}\","
    + `"path":"/counts/2027-01","presets":[],"changes":[[[],"{\"kind\":\"number\",\"isOptional\":true,`
    + `\"names\":[],\"parts\":[],\"rowKey\":null,\"hasPassword\":false}",`
    + `[1,"1999.000","1999.000",null,false,[]],[1,"19x","19x",null,false,[]]]],`
    + `"fields":{"":[{"label":"Clay, counted weight","text":"19x"}]},"changedAt":1803891600000}`
  tab.store(:unsent, "stet-draft/old", draft)
  tab.reload()
}

test "a weight that was mistyped before counts were numbered follows its count through a move" {
  play_after(
    _ => save_january(filled_in()),
    () => {
      works = hire_staff()
      tab = works.sam.open_tab("/counts/2027-01")
      mistype_as_before(tab)
      works.hand_in(january)
      expect becomes_true(15s, () => notices(tab) == [left_out_notice, quoted])

      works.move(january, december)
      tab.visit("/counts/2026-12")
      expect notices(tab) == [left_out_notice, quoted]

      works.send_back(month: december)
      expect becomes_true(15s, () => tab.is_visible("Returned"))
      expect tab.screen().contains("19x") and is_held_up(tab)
      if each(false, true) { tab.click("Discard") } else { type_and_leave(tab, clay_field, "19") }

      hand_in_from(tab)
      expect tab.is_visible("In review") and not tab.screen().contains("19x")
    },
  )
}

type Typed = under_early_release | before_moving | after_first_move

fn mistype(works: Works, month: Month) {
  tab = works.sam.open_tab("/counts/{month}")
  tab.type(clay_field, "19x")
  tab.close()
}

test "whenever it was typed and wherever its count goes, an unsaved weight stays with just that count" {
  set_time_limit(120s)
  play_after(
    _ => save_january(filled_in()),
    () => {
      (works, typed) = (hire_staff(), each(Typed.all))
      route = each(0, 1, 2, 3)
      moves: List<Month> = match route {
        0 => []
        1 => [december]
        2 => [december, november]
        else => [december, january]
      }

      var month = january
      if typed is :under_early_release { mistype_as_before(works.sam.open_tab("/")) }
      if typed is :before_moving or (typed is :after_first_move and moves.is_empty()) {
        mistype(works, january)
      }

      works.hand_in(january)
      for at, to in moves {
        works.move(month, to)
        month = to
        if typed is :after_first_move and at == 0 {
          works.send_back(month: month)
          mistype(works, month)
          works.hand_in(month)
        }
      }

      tab = works.sam.open_tab("/counts/{month}")
      expect notices(tab) == [left_out_notice, quoted]
      works.send_back(month: month)
      tab.reload()
      expect is_held_up(tab)

      works.hand_in(month)
      works.close(month)
      next = month.plus_months(1) else panic("there's a next month")
      works.start(next)
      for name in ["Clay", "Tin"] { works.enter_both(next, name, 5) }

      tab.visit("/counts/{next}")
      expect tab.value(clay_field) == "5.000" and notices(tab).is_empty() and not is_held_up(tab)
      type_and_leave(tab, clay_field, "6")
      tab.type(clay_field, "7x")
      tab.visit("/counts/{month}")
      expect notices(tab) == [left_out_notice, quoted]
    },
  )
}

test "a weight that was mistyped under an early release can be mended on a count that never moved" {
  play_after(
    _ => save_january(filled_in()),
    () => {
      works = hire_staff()
      tab = works.sam.open_tab("/counts/2027-01")
      mistype_as_before(tab)
      type_and_leave(tab, "Clay, book weight", "2001")
      expect tab.screen().contains("19x") and is_held_up(tab)
      type_and_leave(tab, clay_field, "19")
      expect not tab.screen().contains("19x") and not is_held_up(tab)
      expect works.sheet(january).rows[0].counted == some(19)
    },
  )
}

test "a weight is said not to be saved if its unnumbered count is discarded" {
  play_after(
    _ => save_january(filled_in()),
    () => {
      works = hire_staff()
      tab = works.sam.open_tab("/counts/2027-01")
      mistype_as_before(tab)
      works.discard(january)
      works.start(january)
      tab.reload()
      expect notices(tab) == [discarded_notice, quoted]
      expect tab.value(clay_field) == ""
    },
  )
}

test "a weight that an earlier release kept for a numbered count is back on just that count" {
  play_after(
    _ => save_january(Count { ..filled_in(), serial: 1 }),
    () => {
      (tab, serial) = (hire_staff().sam.open_tab("/counts/2027-01"), each(1, 11))
      store_draft(tab, place: "/count {serial}: counted weight of clay", key: "{serial} clay[]")
      if serial == 1 {
        expect tab.value(clay_field) == "19x" and is_held_up(tab) and notices(tab).is_empty()
      } else {
        expect tab.value(clay_field) == "1999.000" and not is_held_up(tab)
        expect notices(tab) == [discarded_notice, quoted]
      }
    },
  )
}

// Tin was handed in, and its weights have been emptied. Talc was to weigh again, and is gone.
fn already_returned() -> Count {
  history = [Event { step: :returned, user_id: "", at: Moment.epoch() }]
  var count = Count { ..filled_in(), status: :returned, history }
  count.entries["tin"] = Entry {}
  count.entries["talc"] = Entry {}
  count.to_weigh_again["talc"] = 5
  count
}

test "a count that was already returned keeps its powders, and one that has gone holds nothing up" {
  play_after(
    _ => save_january(already_returned()),
    () => {
      works = hire_staff()
      expect works.remove_powder("Tin") fails e and e.message.contains("has been handed in")
      works.add_powder("Zircon", 0.1)
      works.remove_powder("Zircon")

      confirmation = weighing.Confirmation {
        month: january,
        serial: 0,
        returns: 1,
        powder_id: "talc",
        counted: 5,
      }

      expect works.sam.send(Server.weighing.confirm(Seen.of(confirmation))) fails e
        and e.message == "That powder has been removed."
      works.add_powder("Talc", 0.1)
      expect works.to_weigh_again(january).is_empty()
      for name in ["Talc", "Tin"] { works.enter_both(january, name, 5) }

      works.hand_in(january)
    },
  )
}
