// What every dialog with a form has in common.
import test_tabs { BrowserTab, css }
import server/scenarios
import ./helpers { march, open_works }
import ./main { play }
import ./page_helpers { click_beside_dialog }

with scenarios, test_tabs

table Form   | address: Str      | opener: Str                 | field: Str {
  new_powder | "/powders"        | "Add a powder"              | "Name"
  powder     | "/powders"        | "Edit Clay"                 | "Name"
  new_recipe | "/recipes"        | "Add a recipe"              | "Name"
  recipe     | "/recipes"        | "Edit Blue"                 | "Silica in one batch"
  paste      | "/counts/2027-03" | "Paste weights"             | "Rows"
  hand_in    | "/counts/2027-03" | "Hand in the count"         | "Note for the manager (optional)"
  send_back  | "/counts/2027-03" | "Return the count"          | "What should the storekeepers check?"
  close      | "/counts/2027-03" | "Accept the rest as losses" | "Note for everyone (optional)"
  move       | "/counts/2027-03" | "Move to another month"     | "The month that it's for"
}

fn dismiss(tab: BrowserTab, is_click: Bool) {
  if is_click { click_beside_dialog(tab) } else { tab.press("escape") }
}

test "Escape or a click beside a dialog closes it, but asks first if that would lose typing" {
  set_time_limit(120s)
  play(() => {
    (works, form) = (open_works(), each(Form.all))
    works.weigh_everything(march)
    if form is :send_back | :close | :move { works.hand_in(march) }
    tab = (if form is :paste | :hand_in { works.sam } else { works.mia }).open_tab(form.address)
    (typed, kept) = if form is :move { ("January 2027", "2027-01") } else { ("7", "7") }
    for is_click in [false, true] {
      tab.click(form.opener)
      dismiss(tab, is_click)
      expect tab.count(css("dialog[open]")) == 0

      tab.click(form.opener)
      tab.type(form.field, typed)
      dismiss(tab, is_click)
      tab.click("Keep it")
      expect tab.value(form.field) == kept

      dismiss(tab, is_click)
      tab.click("Throw it away")
      expect tab.count(css("dialog[open]")) == 0
    }
  })
}
