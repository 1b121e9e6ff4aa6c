// Agrees a plan, after showing the officer the date that each target would fall on.
import calls
import icons { Icon }
import widgets/dialog
import widgets/toasts
import ../../share/calendar { GraceDays }
import ../../share/dates { long_date }
import ../../share/findings { Percent }
import ../../share/targets
import ../../src/plans { Offer }
import ./layout { Field }

pub view PlanButton(offer: Offer) {
  var is_open = false

  <button aria-label="Agree a plan for plot {offer.plot}" on.click={@is_open = true}>
    <Icon name={icons.flag}/>"Agree a plan"
  </button>
  if @is_open {
    <PlanDialog key={offer.tenancy_id} offer={offer} on.close={@is_open = false}/>
  }
}

// A target before the last, as far as it has been typed.
data Row { key id: Int, percent: Percent? = none, days: GraceDays? = none }

fn suggested_rows(pass_mark: Percent) -> List<Row> {
  [Row { id: 1, percent: 25, days: 30 }, Row { id: 2, percent: 50, days: 60 }].filter(
    row => row.percent is some(percent) and percent < pass_mark
  )
}

view PlanDialog(offer: Offer, on.close) {
  live decision = calls.deciding_on(offer)
  var rows = suggested_rows(offer.pass_mark)
  var last_days: GraceDays? = 90
  var next_id = 3

  <dialog.AlertDialog aria-label="Plan" on.close={on.close()}>
    <form
      on.submit={
        await Server.plans.agree(@decision.seen, form)
        toasts.show("Plot {offer.plot} is on a plan.", kind: :success)
      }
    >
      <h2>"A plan for plot {offer.plot}"</h2>
      <p class="consequences">{consequences(offer)}</p>
      for i, row in @rows {
        <fieldset class="target">
          <legend>"Target {i + 1}"<TargetDate offer={offer} days={row.days}/></legend>
          <Field
            label="Cultivated (%)"
            aria-label="Target {i + 1}, cultivated (%)"
            name="targets[{row.id}].percent"
            type="number"
            value={edit @rows[i].percent}
            required
          />
          <Field
            label="Growing days"
            aria-label="Target {i + 1}, growing days"
            name="targets[{row.id}].days"
            type="number"
            value={edit @rows[i].days}
            required
          />
          <button
            type="button"
            class="ghost icon"
            aria-label="Remove target {i + 1}"
            on.click={@rows.retain(other => other.id != row.id)}
          >
            <Icon name={icons.x}/>
          </button>
        </fieldset>
      }
      if @rows.size + 1 < targets.most {
        <div>
          <button
            type="button"
            class="small"
            on.click={
              @rows.push(Row { id: @next_id })
              @next_id += 1
            }
          >
            "Add a target"
          </button>
        </div>
      }
      <fieldset class="target">
        <legend>"Last target"<TargetDate offer={offer} days={@last_days}/></legend>
        <Field label="Pass mark (%)" name="targets[0].percent" value={offer.pass_mark} readonly/>
        <Field
          label="Growing days"
          aria-label="Last target, growing days"
          name="targets[0].days"
          type="number"
          value={edit @last_days}
          required
        />
      </fieldset>
      <footer>
        <button type="button" on.click={on.close()}>"Cancel"</button>
        <button class="primary">"Agree it"</button>
      </footer>
    </form>
  </dialog.AlertDialog>
}

view TargetDate(offer: Offer, days: GraceDays?) {
  if days is some(count) {
    ", by {long_date(offer.calendar.deadline(offer.today, count))}"
  }
}

fn consequences(offer: Offer) -> Text {
  var text = "It lasts until the plot passes, and can't be taken back. Its days are all counted from tomorrow. They can be raised up to the first target's date, but never lowered."
  if offer.status.due is some(step) { text += " The {step.phrase} will no longer be due." }
  if offer.status.stage is :for_the_committee {
    text += " The plot will no longer be for the committee."
  }

  if offer.status.warning is some(warning) {
    text += " The {warning.step.phrase} stays, with its deadline."
  }

  "{text} {offer.tenant} will be emailed the targets."
}
