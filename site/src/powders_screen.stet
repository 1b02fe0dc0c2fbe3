// The raw materials, and how closely each can be weighed.
import ../../share/weights { kg }
import ../../src/powders
import ./layout { Shell }

view PowdersScreen() at "/" in Shell {
  live listed = await Server.powders.list()

  <header>
    <h1>"Powders"</h1>
  </header>
  <ul class="list">
    for powder in @listed { <li>"{powder.name}, to within {kg(powder.tolerance)}"</li> }
  </ul>
}
