// What keeps happening from month to month. Only managers see this.
import server/backend { User }
import ../share/colors { Color }
import ../share/weights { Kg }
import ./access
import ./findings { Finding }
import ./saved_count { Line }
import ./state { State }

pub data Forgotten { key recipe_id: Text, name: Text, color: Color, batches: Int = 0 }
pub data Lost { key powder_id: Text, name: Text, weight: Kg = 0, counts: Int = 0 }

// Each list has its largest first. `counts` is how many closed counts they cover, and `tolerated`
// is the total of the losses that `lost` leaves out.
pub data Patterns { counts: Int, forgotten: List<Forgotten>, lost: List<Lost>, tolerated: Kg }

const most_counts = 12

export query recent(user: User, db: State) -> Patterns {
  access.permit(user, :review)
  var counts = 0, forgotten = Map<Text, Forgotten>(), lost = Map<Text, Lost>()
  var tolerated: Kg = 0

  // The newest count comes first, so whatever was renamed goes by its latest name.
  for row in db.counts.all().reversed() {
    if counts == most_counts { break }
    count = row.value()
    if count.status is not :closed { continue }
    accepted = access.findings_for(db, user, row.key()).accepted
    add_batches(edit forgotten, accepted)
    add_losses(edit lost, edit tolerated, count.lines, accepted)
    counts += 1
  }

  Patterns {
    counts,
    forgotten: forgotten.values().sorted_by(glaze => -glaze.batches),
    lost: lost.values().sorted_by(powder => -powder.weight),
    tolerated,
  }
}

fn add_batches(edit forgotten: Map<Text, Forgotten>, accepted: [Finding]) {
  for finding in accepted {
    Finding { recipe_id, name, color, batches, .. } = finding
    forgotten.get_or_insert(recipe_id, Forgotten { recipe_id, name, color }).batches += batches
  }
}

// A loss within the tolerance may only be the scales, so it's no part of a pattern.
fn add_losses(
  edit lost: Map<Text, Lost>,
  edit tolerated: Kg,
  lines: Map<Text, Line>,
  accepted: [Finding],
) {
  for powder_id, line in lines {
    missing = findings.still_missing(line, powder_id, accepted)
    if missing <= line.tolerance {
      tolerated += max(0, missing)
      continue
    }

    edit powder = lost.get_or_insert(powder_id, Lost { powder_id, name: line.name })
    powder.weight += missing
    powder.counts += 1
  }
}
