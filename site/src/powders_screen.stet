// The raw materials, and how closely each can be weighed.
import ../../share/weights { kg }
import ../../src/powders
import ./layout { Layout }

view PowdersScreen() at "/" in Layout {
  live listed = await Server.powders.list()

  <header>
    <h1>"Powders"</h1>
    <button on.click={Server.sign_out("/")}>"Sign out"</button>
  </header>
  <ul class="list">
    for powder in @listed { <li>"{powder.name}, to within {kg(powder.tolerance)}"</li> }
  </ul>
}
