import test_tabs { BrowserTab, css }
import server/scenarios
import ./account { signed_in }
import ./main { play }
import ./page_helpers { download_corrections, hand_in_from }
import ./people { invited }

with scenarios, test_tabs

test "a manager can load the sample, but only into an empty store" {
  play(() => {
    expect invited("sam").0.send(Server.sample.load()) fails e and e.kind is :forbidden
    admin = signed_in("admin")
    tab = admin.open_tab("/")
    tab.click("Load a sample")
    tab.click("Recipes")
    expect tab.count(css("article")) == 7
    expect admin.send(Server.sample.load()) fails e and e.message.contains("no powders yet")
  })
}

const sample_count: Str = embed "../docs/sample-count.txt"

// Follows README.md's steps as far as the manager's review.
fn review_sample_count() -> BrowserTab {
  admin = signed_in("admin")
  admin.send(Server.sample.load())
  sam = invited("sam").0.open_tab("/")
  for button in ["Start the count", "Paste weights"] { sam.click(button) }
  sam.type("Rows", sample_count)
  sam.click("Fill in 14 powders")
  hand_in_from(sam)

  tab = admin.open_tab("/")
  tab.click("Review the count")
  tab
}

test "the count that the README suggests hides the batches that it says" {
  set_time_limit(120s)
  play(() => {
    tab = review_sample_count()
    expect tab.texts(css("h3"))
      == ["2 batches of Tenmoku", "1 batch of Celadon", "1 batch of Floating Blue"]
    tab.click("Accept Tenmoku")
    expect tab.texts(css("h3")) == ["1 batch of Floating Blue"]
  })
}

test "the README's example runs from the review to the corrections file" {
  set_time_limit(120s)
  play(() => {
    tab = review_sample_count()
    expect tab.texts(css(".stats dd"))[0] == "86.092 kg"
    expect tab.texts(css(".combination :is(.parts strong, p, .outside li)")) == [
      "1 batch of Floating Blue",
      "2 batches of Tenmoku",
      "Explains 79.6 kg",
      "Still outside their tolerance:",
      "Ball clay 6 kg short",
      "Talc 1.2 kg over",
    ]

    for button in ["Accept the combination", "Accept the rest as losses"] { tab.click(button) }
    expect tab.is_visible("Accept 6.492 kg as losses?")
      and tab.has_text(css("dialog"), "A surplus of 1.6 kg is accepted too.")

    tab.click("Close the count")
    expect download_corrections(tab) == [
      "Nepheline syenite: 1 batch of Floating Blue: -11.800",
      "Borax frit: 1 batch of Floating Blue: -6.750",
      "Silica: 1 batch of Floating Blue: -5.100",
      "Rutile: 1 batch of Floating Blue: -1.000",
      "Cobalt oxide: 1 batch of Floating Blue: -0.250",
      "Potash feldspar: 2 batches of Tenmoku: -22.500",
      "Silica: 2 batches of Tenmoku: -13.000",
      "Whiting: 2 batches of Tenmoku: -8.500",
      "China clay: 2 batches of Tenmoku: -6.000",
      "Red iron oxide: 2 batches of Tenmoku: -5.000",
      "Ball clay: Loss: -6.000",
      "Borax frit: Loss: -0.050",
      "China clay: Loss: -0.100",
      "Cobalt oxide: Loss: -0.002",
      "Copper carbonate: Loss: -0.010",
      "Dolomite: Surplus: 0.100",
      "Nepheline syenite: Surplus: 0.100",
      "Potash feldspar: Loss: -0.200",
      "Red iron oxide: Loss: -0.020",
      "Rutile: Loss: -0.010",
      "Silica: Surplus: 0.200",
      "Talc: Surplus: 1.200",
      "Whiting: Loss: -0.100",
    ]
    expect tab.downloads()[0].name == "corrections-2027-03.csv"
  })
}
