// One tenancy, as an officer reaches it from the board.
import ../../share/dates { long_date }
import ../../src/reports { Report }
import ../../src/unsent { LetterKind }
import ./badges { UnsentBadge }
import ./correction_button { CorrectionButton }
import ./issue_button { IssueButton }
import ./layout { Shell }
import ./plan_button { PlanButton }
import ./report { PlotReport }
import ./time_off_buttons { GrantButton }

view TenancyScreen(id: Text) at "/notices/{id}" in Shell {
  live shown = await Server.reports.one(id)

  <title>"Plot {@shown.plot}"</title>
  <header>
    <hgroup>
      <h1>"Plot {@shown.plot}"</h1>
      <p>"Let to {@shown.tenant} from {long_date(@shown.started_on)}"</p>
    </hgroup>
    if @shown.may_excuse { <GrantButton tenancy_id={id} tenant={@shown.tenant}/> }
    if @shown.offer is some(offer) { <PlanButton offer={offer}/> }
    if @shown.correctable is some(plan) { <CorrectionButton plan={plan}/> }
    if @shown.proposal is some(proposal) { <IssueButton proposal={proposal}/> }
  </header>
  for kind in @shown.unsent { <UnsentLetter kind={kind} report={@shown}/> }
  <PlotReport report={@shown}/>
}

view UnsentLetter(kind: LetterKind, report: Report) {
  <p class="alert warning unsent">
    <span>
      <UnsentBadge/> " Please "
      if kind is :plan {
        <a href="/notices/{report.tenancy_id}/plan">"print the plan"</a>
      } else if report.status.warning is some(warning) {
        <a href="/notices/{report.tenancy_id}/letter">"print the {warning.step.phrase}"</a>
      }
      " for {report.tenant}. Its days still count."
    </span>
  </p>
}
