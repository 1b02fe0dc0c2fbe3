import test_tabs { BrowserTab, css, role }
import server/scenarios
import ./helpers { open_works }
import ./main { play }
import ./page_helpers { click_beside_dialog }
import ./recipes

with scenarios, test_tabs

test "a manager writes a recipe, and then changes it" {
  play(() => {
    works = open_works()
    (tab, card) = (works.mia.open_tab("/recipes"), "article[aria-label=Slip]")
    tab.click("Add a recipe")
    tab.type("Name", "Slip")
    tab.click("rust")
    for (powder, weight) in [("Clay", "20"), ("Cobalt", "0.125")] {
      tab.type("Add a powder", powder)
      tab.click(role(:option, powder))
      tab.type("{powder} in one batch", weight)
    }

    expect tab.is_visible("One batch: 20.125 kg")
    tab.click("Add")
    expect tab.texts(css("{card} :is(p, dt, dd)"))
      == ["20.125 kg a batch", "Clay", "20 kg", "Cobalt", "0.125 kg"]
    expect works.recipe("Slip").details.color is :rust

    tab.click("Edit Slip")
    tab.click("Take out Cobalt")
    tab.type("Clay in one batch", "0")
    tab.click("Save")
    expect tab.is_visible("Enter a weight from 0.001 to 1,000,000 kg.")
    tab.type("Clay in one batch", "18")
    tab.click("Save")
    expect tab.texts(css("{card} :is(p, dt, dd)")) == ["18 kg a batch", "Clay", "18 kg"]
  })
}

test "recipes are listed by name, and can be found by a powder" {
  play(() => {
    works = open_works()
    tab = works.mia.open_tab("/recipes")
    expect tab.texts(css("article h2")) == ["Blue", "Celadon", "Clear"]
    tab.type("Search", "clay")
    expect tab.texts(css("article h2")) == ["Celadon"]
    expect works.sam.open_tab("/recipes")
      .is_visible("Only a manager can see or change the recipes.")
  })
}

fn begin_slip(tab: BrowserTab) {
  tab.click("Add a recipe")
  tab.type("Name", "Slip")
  tab.type("Add a powder", "Clay")
  tab.press("enter")
  tab.type("Clay in one batch", "20")
}

test "Enter after a misspelled powder doesn't save half a recipe" {
  play(() => {
    works = open_works()
    tab = works.mia.open_tab("/recipes")
    begin_slip(tab)
    tab.type("Add a powder", "Cobolt")
    tab.press("enter")
    expect works.mia.send(Server.recipes.list()).size == 3 and tab.value("Name") == "Slip"
  })
}

test "whatever is in the powder picker, Enter saves neither a new recipe nor an edited one" {
  set_time_limit(120s)
  play(() => {
    works = open_works()
    (tab, saved) = (works.mia.open_tab("/recipes"), works.mia.send(Server.recipes.list()))
    if each(true, false) {
      begin_slip(tab)
    } else {
      tab.click("Edit Celadon")
      tab.type("Clay in one batch", "20")
    }

    // Clay is in both recipes already, so it isn't offered.
    (typed, key) = (each("", "Cobolt", "Clay", "Cobalt"), each("enter", "shift+enter"))
    tab.type("Add a powder", typed)
    tab.press(key)
    expect works.mia.send(Server.recipes.list()) == saved and tab.value("Clay in one batch") == "20"
    expect tab.is_visible("Take out Cobalt") == (typed == "Cobalt" and key == "enter")
  })
}

test "a click beside the form doesn't throw away a half-written recipe" {
  play(() => {
    tab = open_works().mia.open_tab("/recipes")
    begin_slip(tab)
    click_beside_dialog(tab)
    expect tab.count(css("dialog .ingredient")) == 1 and tab.value("Clay in one batch") == "20"
  })
}
