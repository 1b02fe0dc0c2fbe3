import test_tabs { css, open_blank_tab }
import server/scenarios { becomes_true, wait }
import ./account { sign_in_by_form }
import ./helpers { february, history_of, march, open_works, works_in_review }
import ./main { play }
import ./page_helpers { march_address, stop_updating }
import ./people { invited }

with scenarios, test_tabs

test "a manager moves a count, follows it to its new month, and everyone sees who moved it" {
  play(() => {
    works = works_in_review()
    (mia, sam) = (works.mia.open_tab(march_address), works.sam.open_tab(march_address))
    expect not sam.is_visible("Move to another month")
    mia.click("Accept Celadon")
    mia.click("Move to another month")
    offered = mia.texts(css("option"))
    expect offered.size == 11 and offered[0] == "February 2027" and offered[10] == "April 2026"
    mia.type("The month that it's for", "December 2026")
    mia.set_network(each(:ok, :lost_reply(1), :late_reply(5s)))
    mia.click("Move it")

    expect becomes_true(30s, () => mia.texts(css("h1")) == ["December 2026"])
    expect mia.address() == "/counts/2026-12" and mia.is_visible("In review")
    expect mia.texts(css(".accepted strong")) == ["2 batches of Celadon"]
    expect becomes_true(15s, () => sam.is_visible("There's no count for that month."))
    sam.click("Go to the counts")
    sam.click("See the count")
    for tab in [mia, sam] {
      expect tab.texts(css(".history p")).last() == "mia moved it from March 2027 to December 2026"
    }
  })
}

test "a move is only offered once there's a month for it, by the device's own midnight" {
  play(() => {
    works = open_works()
    for month in [february, march] {
      works.weigh_everything(month)
      works.hand_in(month)
      if month == february { works.close(month) }
    }

    wait(30 * 24h + 14h + 58m)  // until 23:58 on 31 March
    tab = open_blank_tab()
    tab.visit(march_address)
    sign_in_by_form(tab, "mia", "a-password")
    expect tab.is_visible("Return the count") and not tab.is_visible("Move to another month")
    wait(4m)
    tab.click("Move to another month")
    expect tab.texts(css("option")) == ["April 2027"]
  })
}

test "a screen that stopped updating before a move can't decide on the month's next count" {
  set_time_limit(120s)
  play(() => {
    works = works_in_review()
    max = invited("max", :manager).0.open_tab(march_address)
    stop_updating(max)
    works.move(march, february)
    works.close(february)
    works.weigh_everything(march)
    works.hand_in(march)

    match each("accept", "close", "move", "return") {
      "accept" => max.click("Accept Celadon")
      "close" => for button in ["Accept the rest as losses", "Close the count"] {
        max.click(button)
      }
      "move" => for button in ["Move to another month", "Move it"] { max.click(button) }
      else => {
        max.click("Return the count")
        max.type("What should the storekeepers check?", "All of it.")
        max.click("Return it")
      }
    }

    expect max.has_text(css("body"), "Someone has changed this since you saw it.")
    expect history_of(works.mia) == ["sam started the count", "sam handed it in"]
  })
}
