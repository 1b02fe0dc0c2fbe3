// Removing a powder while a count is open.
import calls { Seen }
import test_tabs
import server/scenarios { kill, start }
import ../share/weights { Weight }
import ./helpers { Works, march, open_works }
import ./main { play }
import ./counts
import ./powders
import ./weighing { Column }

with scenarios

const stays = "This powder has been handed in on the open count. Remove it once that's closed."

fn remove(works: Works, name: Str) {
  works.mia.send(Server.powders.remove(Seen.of(works.powder(name))))
}

fn set_both(works: Works, name: Str, weight: Weight?) {
  for column in Column.all { works.enter(march, name, column, weight) }
}

// Tin is in no recipe, and is 100 kg short. Nothing else is.
fn count_with_tin() -> Works {
  works = open_works()
  works.add_powder("Tin", 0.1)
  _ = works.sam.send(Server.counts.start(march))
  for row in works.sheet(march).rows { set_both(works, row.name, 2000) }
  works.enter(march, "Tin", :counted, 1900)
  works
}

test "a powder that has been handed in stays, even with no weights, until its count is closed" {
  play(() => {
    (works, is_ticked) = (count_with_tin(), each(false, true))
    works.hand_in(march)
    works.mia.send(works.returning(if is_ticked { ["Tin"] } else { [] }))
    set_both(works, "Tin", none)
    expect remove(works, "Tin") fails e and e.message == stays
    kill()
    start([])
    expect remove(works, "Tin") fails e and e.message == stays

    expect works.hand_in(march) fails _
    works.enter(march, "Tin", :counted, 1901)
    expect works.hand_in(march) fails e and e.message == "Tin still needs its book weight."
    works.enter(march, "Tin", :book, 2000)
    works.hand_in(march)
    expect remove(works, "Tin") fails e and e.message == stays

    works.close()
    remove(works, "Tin")
    expect works.sheet(march).rows.last()?.name == "Tin"
  })
}

test "a powder that hasn't been handed in can go while it has no weight" {
  play(() => {
    works = count_with_tin()
    if each(false, true) {
      works.hand_in(march)
      works.mia.send(works.returning([]))
    }

    works.add_powder("Talc", 0.1)
    if each(false, true) {
      set_both(works, "Talc", 5)
      expect remove(works, "Talc") fails e and e.message.contains("has a weight on the open count")
      set_both(works, "Talc", none)
    }

    remove(works, "Talc")
    works.hand_in(march)
  })
}

test "the page tells a manager when a powder that has been handed in can go" with test_tabs {
  play(() => {
    works = count_with_tin()
    works.hand_in(march)
    works.mia.send(works.returning([]))
    set_both(works, "Tin", none)
    tab = works.mia.open_tab("/powders")
    for button in ["Edit Tin", "Remove", "Remove it"] { tab.click(button) }
    expect tab.screen().contains(stays)
  })
}
