// Editing a weight while it's being saved.
import test_tabs { BrowserTab }
import server/scenarios { wait }
import ../share/weights { Kg, Weight }
import ./helpers { Works, march, open_works }
import ./main { play }
import ./page_helpers { clay_field, march_address }

with scenarios, test_tabs

// Types a weight and presses Enter. Its save is half over when this returns.
fn begin_saving(tab: BrowserTab, text: Str) {
  tab.set_network(:late_reply(1s))
  tab.type(clay_field, text)
  tab.press("enter")
  wait(500ms)
}

fn open_sheet(works: Works) -> BrowserTab {
  works.weigh_everything(march)
  works.sam.open_tab(march_address)
}

fn missed(tab: BrowserTab) -> List<Text> {
  tab.screen().lines().filter(line => line.contains("missed")).map(line => Text(line))
}

test "a Backspace during a save gets a notice at once, which outlasts the next save" {
  play(() => {
    tab = open_sheet(open_works())
    begin_saving(tab, "45")
    tab.press("backspace")
    at_once = missed(tab)
    expect at_once.size == 1 and at_once[0].contains(clay_field)

    wait(800ms)
    tab.press("6")
    tab.press("tab")
    wait(1m)
    expect missed(tab) == at_once
  })
}

test "deleting or cutting during a save gets a notice at once, and Tab goes on to the next weight" {
  play(() => {
    works = open_works()
    tab = open_sheet(works)
    begin_saving(tab, "455")
    for key in each("backspace", "home delete", "shift+left ctrl+x").words() { tab.press(key) }
    expect missed(tab).size == 1

    tab.press("tab")
    wait(2s)
    expect tab.is_focused("Cobalt, book weight") and works.sheet(march).rows[0].counted == some(455)
  })
}

test "there's no notice unless the weight that's being saved is edited" {
  play(() => {
    works = open_works()
    tab = open_sheet(works)
    begin_saving(tab, "45")
    for key in ["left", "tab", "7", "8", "backspace", "tab"] { tab.press(key) }
    wait(2s)
    rows = works.sheet(march).rows
    expect missed(tab).is_empty() and rows[0].counted == some(45) and rows[1].book == some(7)
  })
}

const keys: [Str] = ["6", "backspace", "delete", "left", "ctrl+a", "ctrl+x", "ctrl+v", "ctrl+z"]

// What's right is what the same keys do to the field when nothing is being saved.
test "any keys during a save do as they would otherwise, or their first edit gets a notice at once" {
  set_time_limit(120s)
  play(() => {
    works = open_works()
    (tab, first) = (open_sheet(works), each(keys))
    for second in keys {
      pressed = [first, second, "7"]
      tab.reload()
      tab.set_clipboard("8")
      tab.type(clay_field, "455")
      shown = pressed.map(key => {
        tab.press(key)
        tab.value(clay_field)
      })

      tab.set_clipboard("8")
      begin_saving(tab, "455")
      was_told = pressed.map(key => {
        tab.press(key)
        not missed(tab).is_empty()
      })

      wait(1s)
      tab.press("tab")
      first_edit = shown.find_where(text => text != "455") else panic("the 7 is an edit")
      typed = Kg.read(shown[2])  // An undo may leave more decimals than a weight has.
      is_saved = typed is some(weight) and works.sheet(march).rows[0].counted == Weight.of(weight)
      expect was_told[first_edit] or is_saved
    }
  })
}
