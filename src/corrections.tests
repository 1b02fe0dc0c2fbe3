// The file of corrections that a closed count gives for the stock book.
import test_tabs { css }
import server/scenarios
import ./helpers { open_works, works_in_review }
import ./main { play }
import ./page_helpers { download_corrections, march_address }

with scenarios, test_tabs

test "a closed count's corrections bring the stock book to the counted weights" {
  play(() => {
    works = works_in_review()
    works.mia.send(works.accepting("Celadon", 2))
    works.mia.send(works.accepting("Blue", 1))
    works.close()
    tab = works.mia.open_tab(march_address)
    expect download_corrections(tab) == [
      "Silica: 2 batches of Celadon: -20.000",
      "Feldspar: 2 batches of Celadon: -24.000",
      "Clay: 2 batches of Celadon: -6.000",
      "Silica: 1 batch of Blue: -5.000",
      "Feldspar: 1 batch of Blue: -5.000",
      "Cobalt: 1 batch of Blue: -0.200",
      "Clay: Loss: -0.100",
      "Feldspar: Surplus: 0.300",
      "Silica: Loss: -0.200",
    ]
  })
}

test "with no recipes, the corrections are just the losses and the surpluses" {
  play(() => {
    works = open_works()
    works.remove_recipes()
    works.hand_in_short([8, -2, 0, 0])
    tab = works.mia.open_tab(march_address)
    expect tab.has_text(css(".empty"), "There are no recipes to try yet.")
    tab.click("Accept the rest as losses")
    expect tab.is_visible("Accept 8 kg as losses?")
      and tab.has_text(css("dialog"), "A surplus of 2 kg is accepted too.")

    tab.click("Close the count")
    expect download_corrections(tab) == ["Feldspar: Surplus: 2.000", "Silica: Loss: -8.000"]
  })
}
