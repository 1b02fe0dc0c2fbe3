// When a powder can be removed.
import calls { Seen }
import test_tabs
import server/scenarios
import ./powders
import ./helpers { Works, march, open_works, restart_server }
import ./main { play }

with scenarios

const stays = "This powder has been handed in on the open count. Remove it once that's closed."

// Tin is in no recipe, and is 100 kg short. Nothing else is.
fn count_with_tin() -> Works {
  works = open_works()
  works.add_powder("Tin", 0.1)
  works.start(march)
  for row in works.sheet(march).rows { works.enter_both(march, row.name, 2000) }
  works.enter(march, "Tin", :counted, 1900)
  works
}

test "a powder that has been handed in stays, even with no weights, until its count is closed" {
  play(() => {
    (works, is_to_weigh_again) = (count_with_tin(), each(false, true))
    works.hand_in(march)
    works.send_back(if is_to_weigh_again { ["Tin"] } else { [] })
    works.enter_both(march, "Tin", none)
    expect works.remove_powder("Tin") fails e and e.message == stays
    restart_server()
    expect works.remove_powder("Tin") fails e and e.message == stays

    expect works.hand_in(march) fails _
    works.enter(march, "Tin", :counted, 1901)
    expect works.hand_in(march) fails e and e.message == "Tin still needs its book weight."
    works.enter(march, "Tin", :book, 2000)
    works.hand_in(march)
    expect works.remove_powder("Tin") fails e and e.message == stays

    works.close()
    works.remove_powder("Tin")
    expect works.sheet(march).rows.last()?.name == "Tin"
  })
}

test "a powder that hasn't been handed in can go while it has no weight" {
  play(() => {
    works = count_with_tin()
    if each(false, true) {
      works.hand_in(march)
      works.send_back()
    }

    works.add_powder("Talc", 0.1)
    if each(false, true) {
      works.enter_both(march, "Talc", 5)
      expect works.remove_powder("Talc") fails e
        and e.message.contains("has a weight on the open count")
      works.enter_both(march, "Talc", none)
    }

    works.remove_powder("Talc")
    works.hand_in(march)
  })
}

test "the page tells a manager when a powder that has been handed in can go" with test_tabs {
  play(() => {
    works = count_with_tin()
    works.hand_in(march)
    works.send_back()
    works.enter_both(march, "Tin", none)
    tab = works.mia.open_tab("/powders")
    for button in ["Edit Tin", "Remove", "Remove it"] { tab.click(button) }
    expect tab.screen().contains(stays)
  })
}

test "a powder can't be removed in place of being weighed again" {
  play(() => {
    works = open_works()
    works.add_powder("Talc", 0.1)
    works.weigh_everything(march)
    works.enter_both(march, "Talc", 5)
    works.hand_in(march)
    works.send_back(["Talc"])
    works.enter_both(march, "Talc", none)
    expect works.hand_in(march) fails e and e.message == "Talc still has to be weighed again."

    expect works.remove_powder("Talc") fails e and e.message.contains("has been handed in")
    expect works.to_weigh_again() == ["Talc"]
  })
}

test "a powder can't be removed while a recipe uses it" {
  play(() => {
    works = open_works()
    removal = Server.powders.remove(Seen.of(works.powder("Cobalt")))
    expect works.mia.send(removal) fails e
      and e.message == "Blue uses this powder. Change that recipe first."
    works.remove_recipe("Blue")
    works.mia.send(removal)
  })
}
