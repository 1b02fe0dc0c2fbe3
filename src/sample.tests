import test_tabs { css }
import server/scenarios
import ./account { signed_in }
import ./main { play }
import ./people { invited }

with scenarios, test_tabs

test "a manager can load the sample, but only into an empty store" {
  play(() => {
    expect invited("sam").0.send(Server.sample.load()) fails e and e.kind is :forbidden
    admin = signed_in("admin")
    tab = admin.open_tab("/")
    tab.click("Load a sample")
    tab.click("Recipes")
    expect tab.count(css("article")) == 7
    expect admin.send(Server.sample.load()) fails e and e.message.contains("no powders yet")
  })
}

const sample_count: Str = embed "../docs/sample-count.txt"

test "the count that the README suggests hides the batches that it says" {
  set_time_limit(120s)
  play(() => {
    admin = signed_in("admin")
    admin.send(Server.sample.load())
    sam = invited("sam").0.open_tab("/")
    for button in ["Start the count", "Paste weights"] { sam.click(button) }
    sam.type("Rows", sample_count)
    for button in ["Fill in 14 powders", "Hand in the count", "Hand it in"] { sam.click(button) }

    tab = admin.open_tab("/")
    tab.click("Review the count")
    expect tab.texts(css("h3"))
      == ["2 batches of Tenmoku", "1 batch of Celadon", "1 batch of Floating Blue"]
    tab.click("Accept Tenmoku")
    expect tab.texts(css("h3")) == ["1 batch of Floating Blue"]
  })
}
