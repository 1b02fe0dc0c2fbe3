// Small pieces that several screens draw.
import locale
import ../../share/colors { Color }
import ../../share/status { Status }
import ../../share/weights { Kg }
import ../../src/counts { Sheet }
import ../../src/saved_count { Month }
import ./totals

const most_named = 3

// Names the first few, and counts the rest.
pub fn a_few_of(names: [Text]) -> Text {
  if names.size <= most_named { return locale.list(names) }
  locale.list(names[..most_named] + ["{names.size - most_named} more"])
}

pub fn name_on(sheet: Sheet, powder_id: Str) -> Text {
  sheet.rows.first_where(row => row.powder_id == powder_id)?.name else "A removed powder"
}

pub fn month_name(month: Month) -> Text { "{locale.month_name(month.month)} {month.year}" }

pub view StatusBadge(status: Status) {
  match status {
    :counting => <span class="badge">"Counting"</span>
    :returned => <span class="badge warning">"Returned"</span>
    :in_review => <span class="badge primary">"In review"</span>
    :closed => <span class="badge success">"Closed"</span>
  }
}

pub view RecipeWarning() {
  <span class="badge warning changed">"Recipe changed during this count"</span>
}

// A weight in a table. A zero is dimmed, so that the eye goes to the rest.
pub view Figure(weight: Kg?) {
  if weight is some(known) {
    <span class="number" class.muted={known == 0}>{weights.figure(known)}</span>
  } else {
    <span class="muted">"–"</span>
  }
}

// A glaze's test tile, dipped so that its foot is bare.
pub view Tile(color: Color) {
  <span class="tile" aria-hidden="true" style.background-color={color.css}></span>
}

// A picture of figures that are written beside it.
pub view Bar(part: Kg, whole: Kg, ...div) {
  <div class="bar" aria-hidden="true" ...>
    <div style.width="{totals.percent(part, whole)}%"></div>
  </div>
}
