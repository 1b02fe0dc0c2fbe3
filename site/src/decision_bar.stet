// What a manager can do with the whole count: move it, return it or close it.
import calls { Seen }
import ../../src/counts { Sheet }
import ../../src/decisions
import ../../src/reviews { Review, Turn }
import ./close_dialog { CloseDialog }
import ./months { begun_here }
import ./move_dialog { MoveDialog }
import ./return_dialog { ReturnDialog }

type Question = close | send_back | move

pub view DecisionBar(review: Review, turn: Seen<Turn>, sheet: Sheet) {
  live allowed_months = Server.decisions.destinations(review.turn.month)
  live movable = begun_here(@allowed_months else [])
  var asking: Question? = none

  <div class="card banner">
    <p>
      if not review.may_accept {
        "You handed this count in, so another manager has to decide on it."
      } else if review.suggestions.is_empty() {
        "Accept what's left as losses, or have it weighed again."
      } else {
        "Accept any batch that was really mixed, and then the rest as losses."
      }
    </p>
    if not @movable.months.is_empty() {
      <button class="ghost" on.click={@asking = :move}>"Move to another month"</button>
    }
    <button on.click={@asking = :send_back}>"Return the count"</button>
    if review.may_accept {
      <button class.primary={review.suggestions.is_empty()} on.click={@asking = :close}>
        "Accept the rest as losses"
      </button>
    }
  </div>
  match @asking {
    some(:close) => <CloseDialog review={review} turn={turn} on.close={@asking = none}/>
    some(:send_back) => <ReturnDialog
      review={review}
      turn={turn}
      sheet={sheet}
      on.close={@asking = none}
    />
    some(:move) => <MoveDialog
      month={review.turn.month}
      months={@movable.months}
      turn={turn}
      on.close={@asking = none}
    />
    none => {}
  }
}
