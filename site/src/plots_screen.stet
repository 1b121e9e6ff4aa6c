// The secretary's register of plots.
import widgets/toasts
import ../../src/plots
import ./layout { Shell }

view PlotsScreen() at "/plots" in Shell {
  live register = await Server.plots.register()

  <title>"Plots"</title>
  <header><h1>"Plots"</h1><NewPlotsForm/></header>
  for plot in @register { <b class="plot-number">{plot.number}</b> }
}

view NewPlotsForm() {
  <form
    class="row"
    on.submit={
      added = await Server.plots.add(form)
      form.reset()
      toasts.show("Added {added.with_noun("plot", "plots")}.")
    }
  >
    <div>
      <input name="numbers" aria-label="Plot numbers" placeholder="1-40, 41A, 41B" required/>
    </div>
    <button class="primary">"Add plots"</button>
  </form>
}
