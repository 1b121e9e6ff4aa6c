// A tenancy's inspections, notices, plans and corrections, each with what came of it.
import icons { Icon }
import ../../share/dates { long_date }
import ../../share/findings { Concern }
import ../../share/steps { days_to_issue }
import ../../src/inspections { Recorded }
import ../../src/ladder { Effect }
import ../../src/reports { Event, InspectionDetails, NoticeDetails, PlanDetails, Report }
import ./withdraw_dialog { WithdrawDialog }

table verdict(effect: Effect) -> Str {
  :clears        => "Passed"
  :gives_grounds => "Below the pass mark"
  :within_grace  => "Below, but still had time"
  :on_track      => "On track"
  :withdrawn     => "Withdrawn"
  :warns         => "Issued"
  :set_aside     => "Set aside"
  :starts_plan   => "Agreed"
  :corrects_plan => "Corrected"
}

table tone(effect: Effect) -> Literal {
  :clears        => "success"
  :gives_grounds => "warning"
  :on_track      => "primary"
  else           => ""
}

pub view Timeline(report: Report) {
  if report.events.is_empty() { <p class="empty">"Each inspection will be listed here."</p> }
  <ol class="timeline">
    for item in report.events {
      match item.details {
        :inspection(details) => <InspectionItem item={item} details={details}/>
        :notice(details) => <NoticeItem item={item} details={details}/>
        :plan(details) => <PlanItem item={item} details={details}/>
      }
    }
  </ol>
}

view InspectionItem(item: Event, details: InspectionDetails) {
  live found = details.findings
  var withdrawing: Recorded? = none

  <li class={item.effect.name}>
    <span class="marker"><Icon name={icons.clipboard_check}/></span>
    <div>
      <Heading title="{@found.cultivated}% cultivated" item={item} by={details.inspector}/>
      <div class="gauge" role="img" aria-label="The pass mark was {details.pass_mark}%">
        <span class="grown" style.width="{@found.cultivated}%"></span>
        <span class="mark" style.left="{details.pass_mark}%"></span>
      </div>
      if details.held_to is some(target) {
        <p class="held-to">"Held to the target of {target.phrase()}."</p>
      } else if details.is_under_plan {
        <p class="held-to">"No target applied yet."</p>
      }
      if not @found.concerns.is_empty() {
        <p class="concerns">"To work on: {concern_list(@found.concerns)}."</p>
      }
      if not @found.note.is_blank() { <q>{@found.note}</q> }
      if details.withdrawn_because is some(reason) { <p class="muted">"Withdrawn: {reason}"</p> }
      if item.withdrawable is not none {
        <button
          class="link"
          aria-label="Withdraw the inspection of {long_date(item.day)}"
          on.click={@withdrawing = item.withdrawable}
        >
          "Withdraw"
        </button>
      }
      if @withdrawing is some(recorded) {
        <WithdrawDialog recorded={recorded} on.close={@withdrawing = none}/>
      }
    </div>
  </li>
}

fn concern_list(ticked: [Concern]) -> Text {
  Concern.all.filter(it => ticked.has(it)).map(it => it.label.lower_ascii()).join(", ")
}

view NoticeItem(item: Event, details: NoticeDetails) {
  <li class="{item.effect.name} {details.step.name}">
    <span class="marker"><Icon name={icons.mail}/></span>
    <div>
      <Heading title={details.step.title} item={item} by={details.officer}/>
      if item.effect is :set_aside {
        <p class="muted">
          "This no longer counts, since days have been excused or put in a winter break, an inspection has been withdrawn, or it rested on a failure that was more than {days_to_issue} days old."
        </p>
      } else {
        <p>
          "It gave {details.grace.with_noun("growing day", "growing days")} to put things right."
        </p>
      }
      if not details.message.is_blank() { <q>{details.message}</q> }
    </div>
  </li>
}

view PlanItem(item: Event, details: PlanDetails) {
  <li class={item.effect.name}>
    <span class="marker"><Icon name={icons.flag}/></span>
    <div>
      <Heading title="Plan" item={item} by={details.officer}/>
      for target in details.targets key target.date { <p>{target.phrase()}</p> }
    </div>
  </li>
}

view Heading(title: Str, item: Event, by: Text?) {
  <div>
    <div class="row">
      <h3>{title}</h3><span class="badge {tone(item.effect)}">{verdict(item.effect)}</span>
    </div>
    <small class="muted">
      {long_date(item.day)}
      if by is some(name) { ", by {name}" }
    </small>
  </div>
}
