// Issues a step, after showing the officer its grounds and the deadline that it would set.
import calls
import widgets/dialog
import widgets/toasts
import ../../share/dates { long_date }
import ../../src/warnings { Proposal }

pub view IssueButton(proposal: Proposal) {
  live decision = calls.deciding_on(proposal)
  var is_open = false

  <button
    aria-label="Issue {proposal.step.phrase} for plot {proposal.plot}"
    on.click={@is_open = true}
  >
    <span class="step-dot {proposal.step.name}"></span>
    "Issue {proposal.step.phrase}"
  </button>
  if @is_open {
    <dialog.AlertDialog aria-label="Next step" on.close={@is_open = false}>
      <form
        on.submit={
          await Server.warnings.issue(@decision.seen, form)
          toasts.show("Plot {proposal.plot} has its {proposal.step.phrase}.", kind: :success)
        }
      >
        <h2>"{proposal.step.title} for plot {proposal.plot}"</h2>
        <p>
          "It was {proposal.cultivated}% cultivated on {long_date(proposal.failed_on)}. "
          "{proposal.tenant} will have {proposal.grace.with_noun("growing day", "growing days")}, until "
          <b>{long_date(proposal.deadline)}</b> "."
        </p>
        if proposal.has_asked_for_time {
          <p class="alert warning">
            "They've asked for time. If the secretary agrees, this step will be set aside, so you may want to wait."
          </p>
        }
        <div><label>"Message (optional)" <textarea name="message" rows="3"></textarea></label></div>
        <footer>
          <button type="button" on.click={@is_open = false}>"Cancel"</button>
          <button class="primary">"Issue it"</button>
        </footer>
      </form>
    </dialog.AlertDialog>
  }
}
