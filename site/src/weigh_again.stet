// The powders that a return has asked to have weighed again.
import calls
import ../../src/counts { Sheet }
import ../../src/weighing { Confirmation }

// Their names.
pub fn to_weigh_again(sheet: Sheet) -> List<Text> {
  sheet.rows.filter(row => row.doubted is not none).map(row => row.name)
}

pub view Remaining(sheet: Sheet) {
  <strong class="remaining" role="status">
    match to_weigh_again(sheet).size {
      0 => "No powder remains to be weighed again."
      1 => "1 powder remains to be weighed again."
      several => "{several} powders remain to be weighed again."
    }
  </strong>
}

pub view WeighAgain(name: Str, confirmation: Confirmation, may_confirm: Bool) {
  live decision = calls.deciding_on(confirmation)

  <div class="row weigh-again">
    <span class="badge warning">"Weigh again"</span>
    if may_confirm {
      <button
        class="small"
        aria-label="Same weight for {name}"
        on.click={await Server.weighing.confirm(@decision.seen)}
      >
        "Same weight"
      </button>
    }
  </div>
}
