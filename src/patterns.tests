import test_tabs { css }
import server/scenarios
import ./helpers { february, january, march, open_works, works_in_review }
import ./main { play }
import ./page_helpers { rows_of }
import ./saved_count { Month }

with scenarios

test "a manager sees the batches and losses of the closed counts, added up" with test_tabs {
  play(() => {
    works = open_works()
    months: [(Month, List<(Text, Int)>)] = [
      (january, [("Celadon", 2)]),
      (february, [("Blue", 1), ("Celadon", 1)]),
      (march, [("Clear", 3)]),
    ]
    for (month, batches) in months {
      works.weigh_everything(month)
      works.hand_in(month)
      for (name, count) in batches { works.mia.send(works.accepting(name, count, month)) }
      if month != march { works.close(month) }
    }

    tab = works.mia.open_tab("/")
    expect tab.texts(css(".forgotten li > :is(div, strong)"))
      == ["Celadon", "3 batches", "Blue", "1 batch"]
    expect tab.texts(css(".lost li :is(span, small, strong)")) == [
      "Feldspar", "In 2 counts", "16.4 kg", "Silica", "In 2 counts", "15.4 kg", "Clay",
      "In 1 count", "3.1 kg", "Cobalt", "In 1 count", "0.2 kg",
    ]

    // That's January's clay. February's cobalt was all explained, and March is still open.
    expect tab.is_visible("0.1 kg was lost within the tolerance.")
    expect rows_of(tab, "Counts") == [
      "March 2027 | In review | 60.200",
      "February 2027 | Closed | 60.200",
      "January 2027 | Closed | 60.200",
    ]
    expect works.sam.send(Server.patterns.recent()) fails e and e.kind is :forbidden
  })
}

test "a renamed recipe or powder is added up under its new name, and old counts keep the old one"
    with test_tabs {
  play(() => {
    works = open_works()
    works.hand_in_short([8, 2, 1, 0], february)
    works.mia.send(works.accepting("Clear", 1, february))
    works.close(february)
    works.edit_recipe("Clear", details => { details.name = "Gloss" })
    works.rename_powder("Clay", "Ball clay")
    works.hand_in_short([16, 4, 2, 0])
    works.mia.send(works.accepting("Gloss", 2))
    works.close()

    tab = works.mia.open_tab("/")
    expect tab.texts(css(".forgotten li > :is(div, strong)")) == ["Gloss", "3 batches"]
    expect tab.texts(css(".lost li :is(span, small, strong)"))
      == ["Ball clay", "In 2 counts", "3 kg"]

    tab.visit("/counts/2027-02")
    expect tab.texts(css(".accepted strong")) == ["1 batch of Clear"]
    expect rows_of(tab, "Differences").any(row => row.starts_with("Clay | "))
    expect not tab.screen().contains("Gloss") and not tab.screen().contains("Ball clay")
  })
}

test "only the last twelve counts are added up" {
  play(() => {
    works = open_works()
    for month in (Month { year: 2026, month: 3 }).through(march) {
      works.weigh_everything(month)
      if month == march { works.enter(month, "Feldspar", :counted, 370.3) }
      works.enter(month, "Cobalt", :counted, 1.99)
      works.hand_in(month)
      works.close(month)
    }

    expect works.mia.send(Server.patterns.recent()).lost[0].weight == 345.4  // 11 × 28.7 + 29.7
    expect works.mia.send(Server.patterns.recent()).tolerated == 0.12
  })
}

test "a surplus doesn't reduce what was lost within the tolerance" with test_tabs {
  play(() => {
    works = works_in_review()
    works.set_tolerance("Clay", 0.05)
    works.mia.send(works.accepting("Celadon", 2))
    works.mia.send(works.accepting("Blue", 1))
    works.close()

    // Silica is left 0.2 short, feldspar 0.3 over, and clay 0.1 short with its tolerance of 0.2.
    tab = works.mia.open_tab("/")
    expect tab.count(css(".lost li")) == 0
      and tab.is_visible("0.3 kg was lost within the tolerance.")
  })
}

test "if no loss was within the tolerance, the summary gives no total" with test_tabs {
  play(() => {
    works = works_in_review()
    works.close()
    tab = works.mia.open_tab("/")
    expect tab.count(css(".lost li")) == 4 and tab.count(css(".tolerated")) == 0
  })
}
