import test_tabs { css }
import server/scenarios
import ./helpers { february, march, open_works, rows_of }
import ./main { play }
import ./saved_count { Month }
import ./decisions

with scenarios

test "a manager sees the batches and losses of the closed counts, added up" with test_tabs {
  play(() => {
    works = open_works()
    months: [(Month, List<(Text, Int)>)] = [
      (Month { year: 2027, month: 1 }, [("Celadon", 2)]),
      (february, [("Blue", 1), ("Celadon", 1)]),
      (march, [("Clear", 3)]),
    ]
    for (month, batches) in months {
      works.weigh_everything(month)
      works.hand_in(month)
      for (name, count) in batches { works.mia.send(works.accepting(name, count, month)) }
      if month != march {
        works.mia.send(Server.decisions.close(works.turn(month), ""))
      }
    }

    tab = works.mia.open_tab("/")
    expect tab.texts(css(".forgotten li > :is(div, strong)"))
      == ["Celadon", "3 batches", "Blue", "1 batch"]
    expect tab.texts(css(".lost li :is(span, small, strong)")) == [
      "Feldspar", "In 2 counts", "16.4 kg", "Silica", "In 2 counts", "15.4 kg", "Clay",
      "In 1 count", "3.1 kg", "Cobalt", "In 1 count", "0.2 kg",
    ]
    expect rows_of(tab, "Counts") == [
      "March 2027 | In review | 60.200",
      "February 2027 | Closed | 60.200",
      "January 2027 | Closed | 60.200",
    ]
    expect works.sam.send(Server.patterns.recent()) fails e and e.kind is :forbidden
  })
}

test "only the last twelve counts are added up" {
  play(() => {
    works = open_works()
    for month in (Month { year: 2026, month: 3 }).through(march) {
      works.weigh_everything(month)
      if month == march { works.enter(month, "Feldspar", :counted, 370.3) }
      works.hand_in(month)
      works.mia.send(Server.decisions.close(works.turn(month), ""))
    }

    expect works.mia.send(Server.patterns.recent()).lost[0].weight == 345.4  // 11 × 28.7 + 29.7
  })
}
