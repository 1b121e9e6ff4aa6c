// Tells a tenant when a withdrawal or a winter break has set their warning aside.
import server/backend { Tx, User }
import ../share/dates { long_date }
import ./access { InForce }
import ./state { State }

// Call this after a change, with a warning that was in force before it. It sends nothing if that
// warning still is. The email gives no reason, since a withdrawal's could name the inspector.
pub fn tell_tenant(edit db: State, user: User, edit tx: Tx, was: InForce) {
  now = access.warning_on(db, user, was.tenancy_id)
  if now?.notice == was.notice { return }

  (step, plot) = (was.notice.step, was.tenancy.plot)
  db.mailroom.mail_to(
    edit tx,
    was.tenancy.tenant_id,
    "{step.title} about plot {plot} no longer counts",
    "The {step.phrase} of {long_date(was.notice.issued_on)} about plot {plot} no longer counts. {what_stands(now, was.has_plan)}",
  )
}

const plan_goes_on = "Its plan goes on, so sign in to see the targets and their dates."

fn what_stands(warning: InForce?, has_plan: Bool) -> Text {
  if warning is none and has_plan { return "The plot now has no warning. {plan_goes_on}" }
  InForce { notice, deadline, .. } = warning else return "The plot now has no warning or deadline."
  text = "The {notice.step.phrase} of {long_date(notice.issued_on)} stands, with the deadline {long_date(deadline)}."
  if has_plan { "{text} {plan_goes_on}" } else { text }
}
