// March is short by 25.2 kg of silica, 28.7 of feldspar, 6.1 of clay and 0.2 of cobalt.
// helpers.tests has the recipes, and every figure here was worked out by hand.
import test_tabs { css }
import server/scenarios { becomes_true, wait }
import ./helpers { busy, march, open_works, works_in_review }
import ./main { play }
import ./page_helpers { march_address, rows_of }
import ./people { invited }
import ./state { Name }

with scenarios, test_tabs

test "a manager sees the suggestions in order, and how each one fits" {
  play(() => {
    tab = works_in_review().mia.open_tab(march_address)
    expect tab.texts(css(".stats dd")) == ["60.2 kg", "0 kg", "60.2 kg", "0 kg"]
    expect tab.texts(css("article :is(h3, p, .share)")) == [
      "2 batches of Celadon", "Explains 50 kg", "83%",
      "3 batches of Clear", "Explains 30 kg", "49%",
      "1 batch of Blue", "Explains 10.2 kg", "16%",
    ]
    expect tab.texts(css("article:first-child li > :is(span, small)")) == [
      "Silica",
      "20 kg of 25.2 kg missing",
      "Feldspar",
      "24 kg of 28.7 kg missing",
      "Clay",
      "6 kg of 6.1 kg missing",
    ]
    expect tab.attribute(css("article:first-child li:first-child .bar > *"), "style")
        ?.contains("79%")
      == true
    expect tab.texts(css(".rivals"))
      == ["Accepting this rules out Clear.", "Accepting this rules out Celadon and Blue."]
  })
}

test "a suggestion names at most three of the recipes that it rules out, and counts the rest" {
  play(() => {
    (added, ruled_out) = each(
      (0, "Celadon and Blue"),
      (1, "Ash, Celadon, and Blue"),
      (2, "Ash, Dune, Celadon, and 1 more"),
      (3, "Ash, Dune, Moss, and 2 more"),
    )
    works = open_works()
    names: [Name] = ["Ash", "Dune", "Moss"]
    for name in names[..added] { works.add_recipe(name, [("Silica", 5)]) }
    works.hand_in_short(busy)
    expect works.mia.open_tab(march_address).texts(css("article[aria-label='Clear'] .rivals"))
      == ["Accepting this rules out {ruled_out}."]
  })
}

test "accepting a batch changes the totals and what's suggested next" {
  play(() => {
    tab = works_in_review().mia.open_tab(march_address)
    tab.click("Accept Celadon")
    expect tab.texts(css(".stats dd")) == ["60.2 kg", "50 kg", "10.2 kg", "0 kg"]
    expect tab.texts(css("article :is(h3, p, .share)"))
      == ["1 batch of Blue", "Explains 9.9 kg", "97%"]
    expect tab.is_visible("5 kg, with 0.3 kg of tolerance")
    tab.click("Why not the other recipes?")
    expect tab.texts(css(".ruled-out small")) == [
      "A batch takes 12 kg of Feldspar, and only 4.7 kg is missing.",
      "A batch takes 8 kg of Silica, and only 5.2 kg is missing.",
    ]

    tab.click("Accept Blue")
    expect tab.texts(css(".stats dd")) == ["60.2 kg", "59.9 kg", "0.3 kg", "0.3 kg"]
    expect tab.is_visible("No whole batch of any recipe fits what's left.")
    tab.click("Accept the rest as losses")
    expect tab.has_text(css("dialog"), "A surplus of 0.3 kg is accepted too.")
  })
}

test "a recipe is ruled out if a powder wasn't counted, or if none of its powders is missing" {
  play(() => {
    works = open_works()
    works.add_recipe("Pinch", [("Clay", 0.1)])
    works.hand_in_short([8, 2, 0, 0])
    works.add_powder("Talc", 0.1)
    works.add_recipe("Matte", [("Silica", 1), ("Talc", 1)])
    tab = works.mia.open_tab(march_address)
    expect tab.texts(css("h3")) == ["1 batch of Clear"]

    tab.click("Why not the other recipes?")
    expect tab.has_text(css(".ruled-out li:nth-child(3)"), "Matte")
      and tab.has_text(css(".ruled-out li:nth-child(4)"), "Pinch")
    expect tab.texts(css(".ruled-out small"))[2..]
      == ["It uses a powder that isn't on this count.", "None of its powders is missing."]
  })
}

test "a manager accepts fewer batches, once, even if the reply is lost" {
  play(() => {
    works = works_in_review()
    tab = works.mia.open_tab(march_address)
    tab.click("Fewer batches of Celadon")
    expect tab.texts(css("article:first-child :is(h3, p, .share)"))
      == ["1 batch of Celadon", "Explains 25 kg", "41%"]
    expect tab.is_visible("12 kg of 28.7 kg missing")
    tab.set_network(:lost_reply(1))
    tab.click("Accept Celadon")
    wait(10s)
    expect works.review().accepted.map(finding => finding.batches) == [1]
  })
}

test "of two managers who accept the same batch, the second is told to look again" {
  play(() => {
    works = works_in_review()
    (mia, max) =
      (works.mia.open_tab(march_address), invited("max", :manager).0.open_tab(march_address))
    for tab in [mia, max] { tab.click("Fewer batches of Celadon") }

    // Max clicks first, on a slow connection, and Mia's request overtakes his.
    max.set_network(:late_request(2s))
    max.click("Accept Celadon")
    mia.click("Accept Celadon")
    expect becomes_true(
      10s,
      () => max.has_text(css("body"), "Someone has changed this since you saw it."),
    )
    expect works.review().accepted.size == 1
  })
}

test "a manager takes a batch back, and accepts the rest as losses" {
  play(() => {
    tab = works_in_review().mia.open_tab(march_address)
    for button in ["Accept Celadon", "Accept Blue", "Take back 1 batch of Blue"] {
      tab.click(button)
    }

    tab.click("Accept the rest as losses")
    expect tab.is_visible("Accept 10.2 kg as losses?")
      and tab.is_visible("Blue could still explain 9.9 kg.")
    expect not tab.has_text(css("dialog"), "surplus")
    tab.click("Close the count")

    expect tab.is_visible("Accepted as losses") and tab.count(css("article, .accepted button")) == 0
    expect tab.texts(css(".accepted :is(strong, small)"))
      == ["2 batches of Celadon", "Silica 20 kg · Feldspar 24 kg · Clay 6 kg"]
    expect rows_of(tab, "Differences") == [
      "Feldspar | 400.000 | 371.300 | −28.700 | 24.000 | −4.700 | 0.500 | Short",
      "Silica | 1,200.000 | 1,174.800 | −25.200 | 20.000 | −5.200 | 0.500 | Short",
      "Clay | 90.000 | 83.900 | −6.100 | 6.000 | −0.100 | 0.200 | Within tolerance",
      "Cobalt | 2.000 | 1.800 | −0.200 | 0.000 | −0.200 | 0.010 | Short",
    ]
    expect tab.texts(css(".history p"))[2..] == [
      "mia accepted 2 batches of Celadon",
      "mia accepted 1 batch of Blue",
      "mia took back 1 batch of Blue",
      "mia closed it",
    ]
  })
}

test "losses that changed while the dialog was open take a second press" {
  play(() => {
    works = works_in_review()
    max = invited("max", :manager).0.open_tab(march_address)
    max.click("Accept the rest as losses")
    works.mia.send(works.accepting("Celadon", 2))
    expect becomes_true(15s, () => max.is_visible("Accept 10.2 kg as losses?"))
    max.click("Close the count")
    expect works.sheet(march).status is :in_review and max.has_text(css("dialog"), "changed")
    max.click("Close the count")
    expect works.sheet(march).status is :closed
  })
}

test "someone who was promoted after handing in is only offered a move or a return" {
  play(() => {
    works = works_in_review()
    works.promote_sam()
    tab = works.sam.open_tab(march_address)
    expect tab.texts(css(".banner button, article button"))
      == ["Move to another month", "Return the count"]
  })
}
