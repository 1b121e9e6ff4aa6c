// Corrects a plan's days, after showing the officer the date that each target would fall on.
import calls
import icons { Icon }
import widgets/dialog
import widgets/toasts
import ../../share/calendar { GraceDays }
import ../../share/dates { long_date }
import ../../src/corrections { Correctable }
import ./layout { Field }

pub view CorrectionButton(plan: Correctable) {
  var is_open = false

  <button on.click={@is_open = true}><Icon name={icons.pencil}/>"Correct the days"</button>
  if @is_open {
    <CorrectionDialog
      key="{plan.tenancy_id} {plan.agreed_on} {plan.targets.size}"
      plan={plan}
      on.close={@is_open = false}
    />
  }
}

view CorrectionDialog(plan: Correctable, on.close) {
  live decision = calls.deciding_on(plan)
  var typed: List<GraceDays?> = plan.targets.map(target => some(target.days))

  <dialog.AlertDialog aria-label="Correction" on.close={on.close()}>
    <form
      on.submit={
        await Server.corrections.correct(@decision.seen, form)
        toasts.show("The plan for plot {plan.plot} has been corrected.", kind: :success)
        on.close()
      }
    >
      <h2>"Correct the days for plot {plan.plot}"</h2>
      <p>
        "They're counted from the day after {long_date(plan.agreed_on)}, when the plan was agreed. "
        "A figure can be raised, but never lowered. {plan.tenant} will be emailed the new dates."
      </p>
      if plan.last_corrected_by is some(name) {
        <p class="alert">"{name} has already corrected this plan."</p>
      }
      for i, target in plan.targets key i {
        <fieldset>
          <legend>
            "{target.percent}%"
            if @typed[i] is some(days) {
              " by {long_date(plan.calendar.deadline(plan.agreed_on, days))}"
            }
          </legend>
          <Field
            label="Growing days"
            aria-label="Growing days for {target.percent}%"
            name="days"
            type="number"
            value={edit @typed[i]}
            required
          />
          if @typed[i] != target.days {
            <small class="muted">
              "It now has {target.days}, until {long_date(plan.calendar.deadline(plan.agreed_on, target.days))}."
            </small>
          }
        </fieldset>
      }
      <footer>
        <button type="button" on.click={on.close()}>"Cancel"</button>
        <button class="primary">"Correct them"</button>
      </footer>
    </form>
  </dialog.AlertDialog>
}
