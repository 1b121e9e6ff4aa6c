// The first screen.
import ./layout { Shell }

view HomeScreen() at "/" in Shell {
  <h1>"My plot"</h1>
  <p class="empty">"No plot is let to you. If you rent one, ask the secretary to add it."</p>
}
