// The best combination, as a manager sees it. helpers.tests has the recipes and the busy count.
import test_tabs { BrowserTab, css }
import server/scenarios
import ./helpers { busy, busy_works, open_works }
import ./main { play }
import ./page_helpers { march_address }

with scenarios, test_tabs

const shown = ".combination :is(.parts strong, .changed, p, .outside li)"

test "the best combination is shown above the suggestions, which stay as they are" {
  play(() => {
    works = busy_works()
    expect works.suggested() == ["4 Clear: 40 kg", "1 Celadon: 25 kg", "2 Blue: 20.4 kg"]
    tab = works.mia.open_tab(march_address)
    expect tab.texts(css("h2"))[..2] == ["The best combination", "What might have been mixed"]
    expect tab.texts(css(shown)) == [
      "2 batches of Blue",
      "1 batch of Celadon",
      "2 batches of Clear",
      "Explains 65.4 kg",
      "No powder would be left outside its tolerance.",
    ]
    expect tab.texts(css(".combination .share")) == ["100%"]
    expect tab.count(css(".stopped-early")) == 0
  })
}

test "only the best answer is highlighted" {
  play(() => {
    works = busy_works()
    tab = works.mia.open_tab(march_address)
    expect tab.texts(css("button.primary")) == ["Accept the combination"]
    expect tab.count(css(".best")) == 0

    leave_only_clear(tab)
    expect tab.count(css(".combination")) == 0
    expect tab.texts(css(".best h3")) == ["4 batches of Clear"]
    expect tab.texts(css("button.primary")) == ["Accept 4 batches"]
  })
}

test "the dialog for closing warns of the best answer" {
  play(() => {
    tab = busy_works().mia.open_tab(march_address)
    tab.click("Accept the rest as losses")
    expect tab.texts(css("dialog .alert")) == ["A combination could still explain 65.4 kg."]
    tab.click("Cancel")

    leave_only_clear(tab)
    tab.click("Accept the rest as losses")
    expect tab.texts(css("dialog .alert")) == ["Clear could still explain 40 kg."]
  })
}

fn leave_only_clear(tab: BrowserTab) {
  for name in ["Blue", "Celadon"] {
    tab.click(css("article[aria-label='{name}'] button", text: "Not mixed"))
  }
}

test "a combination may use all of a tolerance" {
  play(() => {
    works = open_works()
    works.hand_in_short([25.2, 28.5, 6.1, 0.2])
    expect works.combined() == "1 Blue, 2 Celadon: 59.7 kg"
    expect works.mia.open_tab(march_address)
      .is_visible("No powder would be left outside its tolerance.")
  })
}

test "no combination is shown if it would use a gram more" {
  play(() => {
    works = open_works()
    works.hand_in_short([25.2, 28.499, 6.1, 0.2])
    expect works.suggested() == ["2 Celadon: 50 kg", "3 Clear: 30 kg", "1 Blue: 10.2 kg"]
    expect works.mia.open_tab(march_address).count(css(".combination, .stopped-early")) == 0
  })
}

test "a combination is of what the accepted batches have left" {
  play(() => {
    works = busy_works()
    works.mia.send(works.accepting("Celadon", 1))
    expect works.combined() == "2 Blue, 2 Clear: 40.4 kg"
    works.close()
    expect works.combined() is none
  })
}

test "a combination lists each powder that it leaves short or over, by its whole difference" {
  play(() => {
    works = open_works()
    works.hand_in_short([18.5, 14.501, 3, -0.011])
    expect works.mia.open_tab(march_address).texts(css(shown)) == [
      "1 batch of Celadon",
      "1 batch of Clear",
      "Explains 35 kg",
      "Still outside their tolerance:",
      "Cobalt 0.011 kg over",
      "Feldspar 0.501 kg short",
    ]
  })
}

test "a tie between combinations goes by name, and not by age or capitals" {
  play(() => {
    works = open_works()
    works.add_recipe("ash", [("Silica", 8), ("Feldspar", 2)])
    works.hand_in_short(busy)
    expect works.combined() == "2 ash, 2 Blue, 1 Celadon: 65.4 kg"
  })
}

test "the page says that the search stopped early, even if it shows no combination" {
  play(() => {
    works = open_works()
    works.add_recipe("Dust", [("Clay", 0.001)])
    works.hand_in_short([0, 0, 200, 0])
    tab = works.mia.open_tab(march_address)
    expect tab.has_text(css(".stopped-early"), "There may be a better one")
    expect tab.count(css(".combination")) == 0
  })
}
