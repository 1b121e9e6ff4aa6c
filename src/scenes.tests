// What the scenes share: a small site, and helpers that move it through the year. Their accounts
// are in scene_accounts.tests, and their mail in scene_mail.tests.
import calls { Edit, ExportCall, Seen }
import time { Date }
import server/scenarios { TestClient, move_clock }
import ../share/calendar { Day, GraceDays }
import ../share/dates { Dates, date_of }
import ../share/findings { Findings, Percent }
import ../share/policy { Policy }
import ../share/targets { Target }
import ./account
import ./corrections { Correctable }
import ./inspections
import ./plans { Offer }
import ./plots
import ./reports
import ./roles { Role }
import ./scene_accounts { id_of, invited, signed_in }
import ./site_rules
import ./time_off
import ./warnings { BoardRow, Proposal }

pub fn date(text: Str) -> Date { Date.parse(text) else panic("that isn't a date") }

pub fn between(first: Str, last: Str) -> Dates { Dates { first: date(first), last: date(last) } }

// Returns what the person is told when the call is refused.
pub fn refusal<T: Owned>(client: TestClient, call: ExportCall<T>) -> Text {
  _ = client.send(call) catch error { return error.message }
  "It wasn't refused."
}

// Ann and Bo are tenants, Val is a volunteer, and Olive is an officer. They rent plots 1 to 4, and
// these are their tenancies' ids. The secretary, "sec", has no plot, and plot 5 is vacant.
pub data Site { ann: Text, bo: Text, val: Text, olive: Text }

pub fn open_site() -> Site {
  _ = signed_in("sec").send(Server.plots.add("1-5"))
  Site {
    ann: new_tenant("ann", "1"),
    bo: new_tenant("bo", "2"),
    val: new_tenant("val", "3", :volunteer),
    olive: new_tenant("olive", "4", :officer),
  }
}

pub fn new_tenant(name: Str, plot: Str, role: Role = :tenant) -> Text {
  (_, id) = invited(name, role)
  signed_in("sec").send(Server.plots.let_to(plot, id, date("2027-02-20")))
}

// Lets plot 5 to Ann as well, and returns that tenancy.
pub fn give_ann_a_second_plot() -> Text {
  secretary = signed_in("sec")
  secretary.send(Server.plots.let_to("5", id_of(secretary, "ann"), date("2027-02-20")))
}

// A scene starts on 1 March 2027. Sessions may end meanwhile, so sign in again afterwards.
pub fn skip_to(day: Str) {
  move_clock(24h * time.days_between(server_date(), date(day)))
}

fn server_date() -> Date { date_of(signed_in("sec").send(Server.account.me()).today) }

pub fn recording(tenancy_id: Str, day: Str, cultivated: Percent) -> ExportCall<()> {
  Server.inspections.record(tenancy_id, date(day), Findings { cultivated })
}

// Goes on to that day, and has Val inspect the plot.
pub fn inspect(tenancy_id: Str, day: Str, cultivated: Percent) {
  skip_to(day)
  signed_in("val").send(recording(tenancy_id, day, cultivated))
}

pub fn proposal(tenancy_id: Str) -> Proposal? {
  signed_in("sec")
    .send(Server.warnings.board()).proposals
    .first_where(it => it.tenancy_id == tenancy_id)
}

pub fn shown(tenancy_id: Str) -> reports.Report {
  signed_in("sec").send(Server.reports.one(tenancy_id))
}

pub fn board_row(tenancy_id: Str) -> BoardRow {
  rows = signed_in("sec").send(Server.warnings.board()).rows
  rows.first_where(row => row.tenancy_id == tenancy_id) else panic("it isn't on the board")
}

// The call that issues the step that's due now.
pub fn issuing(tenancy_id: Str, message: Str = "") -> ExportCall<()> {
  Server.warnings.issue(Seen.of(proposal(tenancy_id) else panic("nothing is due")), message)
}

// Goes on to that day, fails the plot, and has Olive issue its next step.
pub fn warn(tenancy_id: Str, day: Str) {
  inspect(tenancy_id, day, 40)
  signed_in("olive").send(issuing(tenancy_id))
}

// Each step is issued on the first day that it can be, so the last one's deadline is 12 May.
pub fn give_final_notice(tenancy_id: Str) {
  for day in ["2027-03-01", "2027-03-16", "2027-04-14"] { warn(tenancy_id, day) }
}

pub fn send_to_committee(tenancy_id: Str) {
  give_final_notice(tenancy_id)
  inspect(tenancy_id, "2027-05-13", 40)
}

pub fn offer(tenancy_id: Str) -> Offer? { shown(tenancy_id).offer }

// Each target is a percentage and its growing days.
const suggested: [(Percent, GraceDays)] = [(25, 30), (50, 60), (75, 90)]

pub fn agreeing(tenancy_id: Str, targets: [(Percent, GraceDays)] = suggested) -> ExportCall<()> {
  seen = Seen.of(offer(tenancy_id) else panic("it can't have a plan"))
  Server.plans.agree(seen, targets.map(((percent, days)) => Target { percent, days }))
}

pub fn agree(tenancy_id: Str, targets: [(Percent, GraceDays)] = suggested) {
  signed_in("olive").send(agreeing(tenancy_id, targets))
}

// Ann's plot is 10% on 1 March, and that day Olive agrees the suggested plan. Returns her tenancy.
pub fn put_ann_on_a_plan() -> Text {
  ann = open_site().ann
  inspect(ann, "2027-03-01", 10)
  agree(ann)
  ann
}

pub fn dates_of(tenancy_id: Str) -> List<Day> {
  plan = shown(tenancy_id).status.plan else panic("it has no plan")
  plan.targets.map(target => target.date)
}

pub fn correctable(tenancy_id: Str) -> Correctable? { shown(tenancy_id).correctable }

// The call that a form which is opened now would send.
pub fn correcting(tenancy_id: Str, days: [GraceDays]) -> ExportCall<()> {
  seen = Seen.of(correctable(tenancy_id) else panic("it has no plan that can be corrected"))
  Server.corrections.correct(seen, days)
}

pub fn asking(first: Str, last: Str) -> ExportCall<()> {
  Server.time_off.ask(between(first, last), "Hip operation")
}

// The call that answers the request that has waited longest.
pub fn deciding(is_approved: Bool) -> ExportCall<()> {
  waiting = signed_in("sec").send(Server.time_off.inbox()).waiting
  Server.time_off.decide(Seen.of(waiting[0]), is_approved, "")
}

pub fn excuse(name: Str, first: Str, last: Str) {
  signed_in(name).send(asking(first, last))
  signed_in("sec").send(deciding(true))
}

pub fn withdrawing(tenancy_id: Str, day: Str, cultivated: Percent) -> ExportCall<()> {
  findings = Findings { cultivated }
  seen = inspections.Recorded { tenancy_id, made_on: date(day).day_number(), findings }
  Server.inspections.withdraw(Seen.of(seen), "Wrong plot")
}

pub fn adding_winter(first: Str, last: Str) -> ExportCall<()> {
  Server.site_rules.add_winter(between(first, last))
}

pub fn set_pass_mark(pass_mark: Percent) {
  secretary = signed_in("sec")
  saved = secretary.send(Server.site_rules.standard())
  _ = secretary.send(Server.site_rules.set_standard(Edit.of(saved, Policy { ..saved, pass_mark })))
}
