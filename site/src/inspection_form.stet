// The form that a volunteer fills in while standing at a plot.
import widgets/dialog
import ../../share/findings { Concern, Percent }
import ../../src/inspections { Stop }
import ./beds { Beds }
import ./opening_day { OpeningDayField }

pub view InspectionDialog(stop: Stop, pass_mark: Percent, on.close) {
  <dialog.AlertDialog aria-label="Inspection" on.close={on.close()}>
    <form
      on.submit={
        // allow(unchecked-edit): the form only suggests today's date.
        await Server.inspections.record(stop.tenancy_id, form)
        on.close()
      }
    >
      <h2>"Plot {stop.plot}"</h2>
      <CultivatedField pass_mark={pass_mark}/>
      <fieldset name="concerns">
        <legend>"Anything to work on?"</legend>
        <div class="pair ticks">
          for concern in Concern.all {
            <label>
              <input type="checkbox" name="concerns" value={concern.name}/>{concern.label}
            </label>
          }
        </div>
      </fieldset>
      <div><label>"Note for the tenant" <textarea name="note" rows="2"></textarea></label></div>
      <OpeningDayField label="Inspected on" name="made_on"/>
      <footer>
        <button type="button" on.click={on.close()}>"Cancel"</button>
        <button class="primary">"Record"</button>
      </footer>
    </form>
  </dialog.AlertDialog>
}

// A slider always has a value, so this one starts a notch below 0%, which stands for no figure. Any
// figure can then be chosen by moving it.
view CultivatedField(pass_mark: Percent) {
  var notch = if pass_mark % 5 == 0 { 5 } else { 1 }
  var cultivated: Percent? = none
  live figure = @cultivated.map(percent => "{percent}% cultivated") else "Slide to choose a figure"

  <Beds cultivated={@cultivated else 0}/>
  <input
    type="range"
    name="cultivated"
    aria-label="Cultivated"
    aria-valuetext={@figure}
    min={-@notch}
    max="100"
    step={@notch}
    value={-@notch}
    form-problem={if @cultivated is none { "Choose a figure for how much is cultivated." }}
    on.input={@cultivated = Percent.of(value)}
  />
  <p class="row verdict">
    <b>{@figure}</b>
    if @cultivated is some(percent) {
      if percent >= pass_mark {
        <span class="badge success end">"Passes"</span>
      } else {
        <span class="badge warning end">"Below the {pass_mark}% pass mark"</span>
      }
    }
  </p>
}
