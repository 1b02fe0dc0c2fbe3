// The dialog for returning a count. helpers.tests has the count.
import test_tabs { BrowserTab, css }
import server/scenarios { becomes_true, wait }
import ./helpers { uneven_works, march, works_in_review }
import ./main { play }
import ./page_helpers { clay_field, hand_in_from, march_address, to_weigh_again_on }

with scenarios, test_tabs

const reason = "What should the storekeepers check?"

fn ticked(tab: BrowserTab) -> List<Text> {
  tab.texts(css(".ticks span")).filter(name => tab.is_checked(name))
}

test "the powders that are outside their tolerance, short or over, start ticked" {
  play(() => {
    works = uneven_works()
    (tab, sam) = (works.mia.open_tab(march_address), works.sam.open_tab(march_address))
    tab.click("Return the count")
    expect tab.texts(css(".ticks :is(span, small)"))
      == ["Clay", "0.201 kg over", "Cobalt", "Feldspar", "Silica", "36 kg short"]
    expect ticked(tab) == ["Clay", "Silica"]
    tab.type(reason, "Look on the top shelf")
    tab.click("Return it")

    expect works.to_weigh_again() == ["Clay", "Silica"]
    for reader in [tab, sam] {
      expect becomes_true(15s, () => to_weigh_again_on(reader) == ["Clay", "Silica"])
      expect reader.texts(css(".history li:last-child :is(p, blockquote)"))
        == ["mia returned it, to have Clay and Silica weighed again", "Look on the top shelf"]
    }
  })
}

test "a manager may change any tick or leave none, and still has to give a reason" {
  play(() => {
    works = uneven_works()
    wanted: List<Text> = each(["Cobalt"], [])
    tab = works.mia.open_tab(march_address)
    tab.click("Return the count")
    for name in ["Clay", "Silica"] { tab.click(name) }
    for name in wanted { tab.click(name) }
    tab.type(reason, " ")
    tab.click("Return it")
    expect tab.is_visible("Tell the storekeepers what to check.")
    expect works.sheet(march).status is :in_review and ticked(tab) == wanted

    tab.type(reason, "Look again.")
    tab.click("Return it")
    expect works.sheet(march).status is :returned and works.to_weigh_again() == wanted
  })
}

test "the ticks go by what was handed in, and not by batches or later changes to the powders" {
  play(() => {
    works = works_in_review()
    works.mia.send(works.accepting_combination())
    works.edit_powder("Silica", details => {
      details.name = "Sand"
      details.tolerance = 50
    })

    works.add_powder("Talc", 0.1)
    tab = works.mia.open_tab(march_address)
    tab.click("Return the count")
    expect tab.count(css(".ticks input")) == 4
    expect ticked(tab) == ["Clay", "Cobalt", "Feldspar", "Silica"]
    tab.type(reason, "Look again.")
    tab.click("Return it")
    expect to_weigh_again_on(tab) == ["Clay", "Cobalt", "Feldspar", "Sand"]
  })
}

test "the dialog starts afresh after a Cancel, and for the next return" {
  play(() => {
    works = uneven_works()
    tab = works.mia.open_tab(march_address)
    for button in ["Cancel", "Return it"] {
      tab.click("Return the count")
      expect ticked(tab) == ["Clay", "Silica"]
      for name in ["Clay", "Cobalt"] { tab.click(name) }
      tab.type(reason, "Look again.")
      tab.click(button)
    }

    works.enter(march, "Silica", :counted, 2000)
    works.sam.send(works.confirming("Cobalt"))
    works.hand_in(march)
    expect becomes_true(15s, () => tab.is_visible("Return the count"))
    tab.click("Return the count")
    expect ticked(tab) == ["Clay"]
  })
}

test "ticks that were left behind at a reload don't come back for a later return" {
  play(() => {
    works = uneven_works()
    tab = works.mia.open_tab(march_address)
    tab.click("Return the count")
    for name in ["Clay", "Cobalt"] { tab.click(name) }
    tab.type(reason, "Look again.")
    wait(2s)
    tab.reload()
    works.send_back()
    works.hand_in(march)
    if each(false, true) { tab.reload() } else { wait(15s) }
    tab.click("Return the count")
    wait(2s)
    expect ticked(tab) == ["Clay", "Silica"]
  })
}

test "a returned count reaches the storekeeper with its reason, and comes back corrected" {
  play(() => {
    works = works_in_review()
    (mia, sam) = (works.mia.open_tab(march_address), works.sam.open_tab(march_address))
    expect not sam.is_visible("Return the count") and not sam.has_text(css("body"), "Celadon")
    mia.click("Return the count")
    mia.type("What should the storekeepers check?", "Try the back shelf.")
    mia.click("Return it")

    expect becomes_true(15s, () => sam.is_visible("mia returned this count: “Try the back shelf.”"))
    for name in ["Cobalt", "Feldspar", "Silica"] { sam.click("Same weight for {name}") }
    sam.type(clay_field, "90")
    hand_in_from(sam)
    expect becomes_true(
      15s,
      () => mia.texts(css("h3")) == ["3 batches of Clear", "1 batch of Blue"],
    )
  })
}
