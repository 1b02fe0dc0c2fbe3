// What has to be posted to the stock book, so that it agrees with a closed count.
import browser
import csv
import icons { Icon }
import ../../share/wording { batches_of }
import ../../src/counts { Sheet }
import ../../src/reviews { Review }
import ./parts { name_on }

pub view CorrectionsBar(review: Review, sheet: Sheet) {
  <div class="card banner">
    <p>
      "Post this count's corrections to the stock book, or its shortages will be back next month."
    </p>
    <button on.click={Window.print()}><Icon name={icons.printer}/>"Print"</button>
    <button
      class="primary"
      on.click={Files.download(File([corrections(review, sheet)], "corrections-{sheet.month}.csv"))}
    >
      <Icon name={icons.download}/>"Download the corrections"
    </button>
  </div>
}

// Each powder's changes add up to its counted weight less its book weight.
fn corrections(review: Review, sheet: Sheet) -> Text {
  var file = csv.Writer.for_people(',', [:words, :words, :general])
  file.write_row(["Powder", "Reason", "Change (kg)"])
  for finding in review.accepted {
    reason = batches_of(finding.batches, finding.name)
    for id, amount in finding.uses {
      file.write_row([name_on(sheet, id), reason, (-amount).text()])
    }
  }

  for id, shortage in review.left {
    if shortage.missing == 0 { continue }
    reason = if shortage.missing > 0 { "Loss" } else { "Surplus" }
    file.write_row([name_on(sheet, id), reason, (-shortage.missing).text()])
  }

  "\u{feff}{file.take_text()}"  // Excel needs that prefix to read UTF-8.
}
