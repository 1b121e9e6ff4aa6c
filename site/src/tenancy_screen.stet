// One tenancy, as an officer reaches it from the board.
import ../../share/dates { long_date }
import ../../src/reports
import ./badges { UnsentBadge }
import ./correction_button { CorrectionButton }
import ./issue_button { IssueButton }
import ./layout { Shell }
import ./plan_button { PlanButton }
import ./report { PlotReport }
import ./time_off_buttons { GrantButton }

view TenancyScreen(id: Text) at "/notices/{id}" in Shell {
  live shown = await Server.reports.one(id)

  <title>"Plot {@shown.plot}"</title>
  <header>
    <hgroup>
      <h1>"Plot {@shown.plot}"</h1>
      <p>"Let to {@shown.tenant} from {long_date(@shown.started_on)}"</p>
    </hgroup>
    if @shown.may_excuse { <GrantButton tenancy_id={id} tenant={@shown.tenant}/> }
    if @shown.offer is some(offer) { <PlanButton offer={offer}/> }
    if @shown.correctable is some(plan) { <CorrectionButton plan={plan}/> }
    if @shown.proposal is some(proposal) { <IssueButton proposal={proposal}/> }
  </header>
  for kind in @shown.unsent {
    <p class="alert warning unsent">
      <UnsentBadge/>
      <span>
        "{@shown.tenant} wasn't emailed this letter, so please "
        match kind {
          :warning => <a href="/notices/{id}/letter">
            "print the {@shown.status.warning?.step.phrase else "warning"}"
          </a>
          :plan => <a href="/notices/{id}/plan">"print the plan"</a>
        }
        " for them. Its days still count."
      </span>
    </p>
  }
  <PlotReport report={@shown}/>
}
