// The recipes that a manager has said weren't mixed for a count.
import calls { Seen }
import widgets/toasts
import ../../src/decisions
import ../../src/findings { Glaze }
import ../../src/reviews { Review, Turn }
import ./parts { Tile }

pub view NotMixedButton(turn: Seen<Turn>, glaze: Glaze) {
  live decision = calls.deciding_on(glaze)

  fn set_aside() {
    name = copy glaze.name
    await Server.decisions.set_aside(turn, @decision.seen)
    toasts.show("Set {name} aside as not mixed.", kind: :success)
  }

  <button aria-label="Not mixed: {glaze.name}" on.click={await set_aside()}>"Not mixed"</button>
}

pub view NotMixedList(review: Review, turn: Seen<Turn>, is_open: Bool) {
  <section>
    <hgroup>
      <h2>"Not mixed"</h2>
      <p>"These recipes are set aside for this count, so they explain none of it."</p>
    </hgroup>
    <ul class="list set-aside">
      for aside in review.set_aside {
        <li>
          <Tile color={aside.color}/>
          <div>
            <strong>{aside.name}</strong>
            if is_open {
              match review.glazes.get(aside.recipe_id) {
                none => <small>"This recipe has since been removed."</small>
                some(glaze) if glaze.name != aside.name => <small>
                  "It's now called {glaze.name}."
                </small>
                some(_) => {}
              }
            }
          </div>
          if is_open and review.may_accept {
            <button
              aria-label="Put back {aside.name}"
              on.click={await Server.decisions.put_back(turn, aside.id)}
            >
              "Put back"
            </button>
          }
        </li>
      }
    </ul>
  </section>
}
