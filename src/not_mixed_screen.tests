// "Not mixed" on a manager's review. helpers.tests has the recipes and the busy count.
import test_tabs { css }
import server/scenarios
import ./helpers { busy, busy_works, open_works }
import ./main { play }
import ./page_helpers { march_address }
import ./people { invited }

with scenarios, test_tabs

test "a recipe is set aside from its suggestion or from the combination, and is put back" {
  play(() => {
    tab = busy_works().mia.open_tab(march_address)
    tab.click(css("{each("article", ".combination")} [aria-label='Not mixed: Blue']"))
    expect tab.texts(css(".set-aside :is(strong, small)")) == ["Blue"]
    expect tab.texts(css("h3")) == ["4 batches of Clear", "1 batch of Celadon"]
    expect tab.texts(css(".combination :is(.parts strong, p, .outside li)")) == [
      "1 batch of Celadon",
      "3 batches of Clear",
      "Explains 55 kg",
      "Still outside their tolerance:",
      "Cobalt 0.4 kg short",
      "Feldspar 8 kg short",
      "Silica 2 kg short",
    ]
    expect not tab.is_visible("Why not the other recipes?")

    tab.click("Put back Blue")
    expect tab.count(css(".set-aside")) == 0 and tab.is_visible("Explains 65.4 kg")
    expect tab.texts(css(".history p"))[2..]
      == ["mia set Blue aside as not mixed", "mia put Blue back"]
  })
}

test "a combination that a manager's own decisions have changed takes just one press" {
  play(() => {
    works = open_works()
    works.add_recipe("Satin", [("Silica", 8), ("Feldspar", 2)])
    works.add_recipe("Tub", [("Silica", 16), ("Feldspar", 4)])
    works.hand_in_short(busy)
    tab = works.mia.open_tab(march_address)
    for button in each(
      [
        ".combination [aria-label='Not mixed: Tub']",
        ".combination [aria-label='Not mixed: Clear']",
      ],
      ["article [aria-label='Not mixed: Tub']", "article [aria-label='Not mixed: Clear']"],
    ) {
      tab.click(css(button))
    }

    if each(false, true) { tab.click("Accept Blue") }
    tab.click("Accept the combination")
    expect tab.texts(css(".accepted strong"))
      == ["2 batches of Blue", "1 batch of Celadon", "2 batches of Satin"]
  })
}

test "the page says why a recipe with an accepted batch can't be set aside" {
  play(() => {
    works = busy_works()
    works.mia.send(works.accepting("Blue", 1))
    tab = works.mia.open_tab(march_address)
    tab.click(css("article [aria-label='Not mixed: Blue']"))
    expect tab.has_text(css("body"), "Blue has an accepted batch. Take that back first.")
  })
}

test "every manager sees the list, with what became of each recipe, and still once the count is closed" {
  play(() => {
    works = busy_works()
    for name in ["Clear", "Blue", "Celadon"] { works.mia.send(works.setting_aside(name)) }
    works.edit_recipe("Blue", details => { details.name = "Azure" })
    works.remove_recipe("Clear")
    max = invited("max", :manager).0
    open = max.open_tab(march_address)
    expect open.texts(css(".set-aside :is(strong, small)")) == [
      "Clear",
      "This recipe has since been removed.",
      "Blue",
      "It's now called Azure.",
      "Celadon",
    ]
    expect open.is_visible("No whole batch of any other recipe fits what's left.")

    works.close()
    expect max.open_tab(march_address).texts(css(".set-aside :is(strong, small, button)"))
      == ["Clear", "Blue", "Celadon"]
    expect not works.sam.open_tab(march_address).has_text(css("body"), "mixed")
  })
}

test "whoever handed the count in sees the list once promoted, but has no buttons for it" {
  play(() => {
    works = busy_works()
    works.mia.send(works.setting_aside("Blue"))
    works.promote_sam()
    tab = works.sam.open_tab(march_address)
    expect tab.texts(css(".set-aside strong")) == ["Blue"] and tab.is_visible("Explains 55 kg")
    expect tab.count(css(":is(.set-aside, .combination, article) button")) == 0
  })
}
