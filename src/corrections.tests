// The file of corrections that a closed count gives for the stock book.
import csv
import test_tabs
import server/scenarios
import ../share/weights { Kg }
import ./helpers { works_in_review }
import ./main { play }
import ./page_helpers { march_address }

with scenarios, test_tabs

data Correction { powder: Text, reason: Text, change: Kg }

Correction is csv.Csv {
  powder as "Powder", reason as "Reason", change as "Change (kg)"
}

test "a closed count's corrections bring the stock book to the counted weights" {
  play(() => {
    works = works_in_review()
    works.mia.send(works.accepting("Celadon", 2))
    works.mia.send(works.accepting("Blue", 1))
    works.close()
    tab = works.mia.open_tab(march_address)
    tab.click("Download the corrections")
    expect csv.decode<Correction>(tab.downloads()[0].text(), ',')
        .map(it => "{it.powder}: {it.reason}: {it.change}")
      == [
        "Silica: 2 batches of Celadon: -20.000",
        "Feldspar: 2 batches of Celadon: -24.000",
        "Clay: 2 batches of Celadon: -6.000",
        "Silica: 1 batch of Blue: -5.000",
        "Feldspar: 1 batch of Blue: -5.000",
        "Cobalt: 1 batch of Blue: -0.200",
        "Clay: Loss: -0.100",
        "Feldspar: Surplus: 0.300",
        "Silica: Loss: -0.200",
      ]
  })
}
