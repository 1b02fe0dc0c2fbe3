// Ticking powders for a return, and weighing them again. helpers.tests has the count.
import test_tabs { BrowserTab, css }
import server/scenarios { becomes_true }
import ./helpers { doubtful_works, history_of, march, works_in_review }
import ./main { play }

with scenarios, test_tabs

const address = "/counts/2027-03"
const reason = "What should the storekeepers check?"

fn ticked(tab: BrowserTab) -> List<Text> {
  tab.texts(css(".ticks span")).filter(name => tab.is_checked(name))
}

test "the powders that are outside their tolerance, short or over, start ticked" {
  play(() => {
    works = doubtful_works()
    tab = works.mia.open_tab(address)
    tab.click("Return the count")
    expect tab.texts(css(".ticks :is(span, small)"))
      == ["Clay", "0.201 kg over", "Cobalt", "Feldspar", "Silica", "36 kg short"]
    expect ticked(tab) == ["Clay", "Silica"]
    tab.type(reason, "Look on the top shelf")
    tab.click("Return it")

    expect works.to_weigh_again() == ["Clay", "Silica"]
    for reader in [tab, works.sam.open_tab(address)] {
      expect reader.texts(css(".history li:last-child :is(p, blockquote)"))
        == ["mia returned it, to have Clay and Silica weighed again", "Look on the top shelf"]
    }
  })
}

test "a manager may change any tick or leave none, and still has to give a reason" {
  play(() => {
    works = doubtful_works()
    wanted: List<Text> = each(["Cobalt"], [])
    tab = works.mia.open_tab(address)
    tab.click("Return the count")
    for name in ["Clay", "Silica"] { tab.click(name) }
    for name in wanted { tab.click(name) }
    tab.type(reason, " ")
    tab.click("Return it")
    expect tab.is_visible("Tell the storekeepers what to check.")
    expect works.sheet(march).status is :in_review and ticked(tab) == wanted

    tab.type(reason, "Look again.")
    tab.click("Return it")
    expect works.sheet(march).status is :returned and works.to_weigh_again() == wanted
  })
}

test "the ticks go by what was handed in, and not by batches or later changes to the powders" {
  play(() => {
    works = works_in_review()
    works.mia.send(works.accepting_combination())
    works.edit_powder("Silica", details => {
      details.name = "Sand"
      details.tolerance = 50
    })

    works.add_powder("Talc", 0.1)
    tab = works.mia.open_tab(address)
    tab.click("Return the count")
    expect tab.count(css(".ticks input")) == 4
    expect ticked(tab) == ["Clay", "Cobalt", "Feldspar", "Silica"]
  })
}

test "the dialog starts afresh after a Cancel, and for the next return" {
  play(() => {
    works = doubtful_works()
    tab = works.mia.open_tab(address)
    for button in ["Cancel", "Return it"] {
      tab.click("Return the count")
      expect ticked(tab) == ["Clay", "Silica"]
      for name in ["Clay", "Cobalt"] { tab.click(name) }
      tab.type(reason, "Look again.")
      tab.click(button)
    }

    works.enter(march, "Silica", :counted, 2000)
    works.sam.send(works.confirming("Cobalt"))
    works.hand_in(march)
    expect becomes_true(15s, () => tab.is_visible("Return the count"))
    tab.click("Return the count")
    expect ticked(tab) == ["Clay"]
  })
}
