// Plays generated seasons on the real server and on a plain model, which is written from README.md
// and NOTES.md, and shares no logic with the server. The scenes try each feature, and this tries
// them together.
import calls { Edit, ExportCall, Seen }
import server/scenarios { TestClient, checkpoint, kill, start, wait }
import ../share/calendar { GraceDays, on }
import ../share/dates { Dates, date_of, long_date }
import ../share/findings { Percent }
import ../share/policy { Policy }
import ../share/steps { Step }
import ./letters
import ./main { play }
import ./people
import ./reports
import ./scene_accounts { id_of, signed_in }
import ./scenes { issuing, open_site, recording, skip_to, withdrawing }
import ./site_rules
import ./time_off

// ## The model

// These are short, so that a few actions can reach the committee.
const first_graces: List<Int> = [2, 3, 1]

data Span { first: Int, last: Int }

data Look {
  day: Int,
  recorded_on: Int,
  cultivated: Int,
  mark: Int,
  is_withdrawn: Bool = false,
  still_excuses: Bool = false,
}

type Line =
  | look(Look)
  | step(number: Int, day: Int, mark: Int, grace: Int)
  | plan(day: Int, goals: List<(Int, Int)>)

data Book { lines: List<Line> = [], excused: List<Span> = [] }

data Position {
  steps_taken: Int = 0,
  line_in_force: Int? = none,
  deadline: Int? = none,
  failure: Look? = none,
  letters_mark: Int = 100,
  steps_counted: List<Int> = [],  // by line
  goals: List<(Int, Int)> = [],   // Each is a percentage and its date.
  is_behind: Bool = false,
}

data Model {
  today: Int,
  books: List<Book>,
  winters: List<Span> = [],
  mark: Int = 75,
  graces: List<Int> = first_graces,
}

fn Look.is_pass(self) -> Bool { @cultivated >= @mark }

fn touches(spans: [Span], first: Int, last: Int) -> Bool {
  spans.any(span => span.first <= last and first <= span.last)
}

fn Book.count_on(self, from: Int, days: Int, winters: [Span]) -> Int {
  var day = from
  for _ in 0..days {
    day += 1
    while touches(winters, day, day) or touches(@excused, day, day) { day += 1 }
  }

  day
}

fn Book.position(self, winters: [Span]) -> Position {
  var at = Position {}
  for index, line in @lines {
    match line {
      :look(look) if look.is_withdrawn => if look.still_excuses { at.failure = none }
      :look(look) if look.is_pass() => at = Position {}
      :look(look) if at.is_on_track(look) => (at.failure, at.is_behind) = (none, false)
      :look(look) => {
        at.is_behind = true
        if look.day > (at.deadline else 0) { at.failure = look }
      }
      :plan(day, goals) => {
        at.goals = goals.map(((percent, days)) => (percent, @count_on(day, days, winters)))
        (at.failure, at.is_behind) = (none, false)
      }
      :step(number, issued_on, mark, grace) => if at.due(issued_on) == Step.all[number] {
        at.letters_mark = min(mark, at.failure?.mark else 100)
        at.deadline = @count_on(issued_on, grace, winters)
        (at.steps_taken, at.line_in_force, at.failure) = (number + 1, index, none)
        at.steps_counted.push(index)
      }
    }
  }

  at
}

fn Position.is_on_track(self, look: Look) -> Bool {
  not @goals.is_empty()
    and @goals.all(((percent, date)) => look.day <= date or look.cultivated >= percent)
}

fn Position.mark(self, site_mark: Int) -> Int {
  min(site_mark, min(@letters_mark, @goals.last()?.0 else 100))
}

fn Book.last_look(self) -> Look? {
  @lines
    .filter_map(line => if line is :look(it) and not it.is_withdrawn { it } else { none })
    .last()
}

fn Position.due(self, today: Int) -> Step? {
  if @failure is some(look) and today <= look.day + 28 { Step.all.get(@steps_taken) } else { none }
}

fn Position.is_with_committee(self) -> Bool { @steps_taken == 3 and @failure is not none }

fn Book.graces_since_pass(self, number: Int) -> List<Int> {
  pass = @lines.find_last_where(line => line is :look(it) and it.is_pass() and not it.is_withdrawn)
  @lines[(pass else 0)..].filter_map(line => {
    if line is :step(given, _, _, grace) and given == number { grace } else { none }
  })
}

fn Book.may_withdraw(self, index: Int, today: Int) -> Bool {
  @lines.get(index) is some(:look(look))
    and not look.is_withdrawn
    and (not look.is_pass() or (look.recorded_on == today and index == @lines.size - 1))
}

// Leaves out a pass that can still be withdrawn.
fn Book.settled(self, today: Int) -> Book {
  var book = copy self
  if @lines.last() is some(:look(look))
      and look.is_pass()
      and @may_withdraw(@lines.size - 1, today) {
    _ = book.lines.pop()
  }

  book
}

fn Book.loses_time(self, was: [Span], now: [Span], today: Int) -> Bool {
  book = @settled(today)
  (first, then) = (book.position(was), book.position(now))
  (then.deadline else 0) < (first.deadline else 0)
    or any i in 0..first.goals.size { then.goals[i].1 < first.goals[i].1 }
}

fn Book.loses_step(self, was: [Span], now: [Span], today: Int) -> Bool {
  (first, then) = (@settled(today).position(was), @settled(today).position(now))
  is_pressed = first.due(today) is not none or first.is_with_committee()
  then.steps_taken < first.steps_taken or (is_pressed and then.failure is none)
}

// ## Doing the same to both

type Tenant = ann | bo
type Few = Int where 0 <= it <= 3
type Mark = Int where 74 <= it <= 76
type Figure = Int where 73 <= it <= 76
type Offset = Int where -5 <= it <= 3
type Shift = Int where -1 <= it <= 3

type Action =
  | neglect(Tenant)  // The deadline goes by, the plot fails, and its next step is issued.
  | wait(days: Few)
  | wait_weeks(more_days: Few)  // A failure lapses at about this age.
  | inspect(tenant: Tenant, days_ago: Few, cultivated: Figure)
  | agree(tenant: Tenant, earlier_goals: Few, more_days: Few)  // for 60%, 65%, 70% and the mark
  | correct(tenant: Tenant, goal: Few, shift: Shift, moves_the_rest: Bool)
  | find_progress(tenant: Tenant, days_ago: Few, fives: Few)  // from 55% to 70%
  | miss_goal(tenant: Tenant, fives: Few)  // Its date goes by, and any step that follows is issued.
  | set_mark(Mark)
  | set_graces(more_days: Few)
  | issue(Tenant)
  | withdraw(tenant: Tenant, lines_back: Few)
  | excuse(tenant: Tenant, from: Offset, more_days: Few)
  | add_winter(from: Offset, more_days: Few, is_by_bo: Bool)  // Bo is a secretary too.
  | remove_last_winter
  | restart

type Actions = List<Action> where it.size <= 14

fn is_accepted(call: ExportCall<()>, name: Str = "sec") -> Bool {
  status = signed_in(name).post_call(call).status()
  expect status < 500
  status == 200
}

fn Span.dates(self) -> Dates { Dates { first: date_of(@first), last: date_of(@last) } }

fn Model.save_standard(self) {
  secretary = signed_in("sec")
  policy = Policy {
    pass_mark: @mark,
    friendly_word_days: @graces[0],
    first_notice_days: @graces[1],
    final_notice_days: @graces[2],
  }

  saved = secretary.send(Server.site_rules.standard())
  _ = secretary.send(Server.site_rules.set_standard(Edit.of(saved, policy)))
}

fn Model.inspect(edit self, tenant: Tenant, days_ago: Int, cultivated: Int, ids: [Text]) {
  mark = @books[Int(tenant)].position(@winters).mark(@mark)
  look = Look { day: @today - days_ago, recorded_on: @today, cultivated, mark }
  edit lines = @books[Int(tenant)].lines
  is_latest =
    not lines.any(line => line is :look(it) and not it.is_withdrawn and it.day >= look.day)
  expect is_accepted(recording(ids[Int(tenant)], "{date_of(look.day)}", look.cultivated))
    == is_latest
  if is_latest { lines.push(:look(look)) }
}

// The server adds to the history, but here it's as if the plan had had these days all along.
fn Model.correct(edit self, tenant: Tenant, goal: Int, shift: Int, moves_the_rest: Bool, id: Str) {
  was = @books[Int(tenant)].position(@winters)
  is_in_time = was.goals.first() is some((_, date)) and @today <= date
  expect (scenes.correctable(id) is not none) == is_in_time
  if not is_in_time { return }

  edit lines = @books[Int(tenant)].lines
  index = lines.find_last_where(line => line is :plan(_, _)) else panic("it has goals")
  :plan(day, goals) = copy lines[index] else panic("that's a plan")
  chosen = goal % goals.size
  shifted = List.filled_by(goals.size, i => {
    is_moved = i == chosen or (moves_the_rest and i > chosen)
    (goals[i].0, if is_moved { max(1, goals[i].1 + shift) } else { goals[i].1 })
  })

  is_allowed = shift > 0 and every i in 1..shifted.size { shifted[i - 1].1 < shifted[i].1 }
  expect is_accepted(scenes.correcting(id, shifted.map(((_, days)) => GraceDays(days))))
    == is_allowed
  if is_allowed { lines[index] = :plan(day, shifted) }

  now = @books[Int(tenant)].position(@winters)
  expect now == Position { ..was, goals: now.goals }
}

// Each call has to be accepted if the model allows it, and refused if it doesn't.
fn Model.act(edit self, action: Action, ids: [Text]) {
  match action {
    :neglect(tenant) => {
      deadline = @books[Int(tenant)].position(@winters).deadline else @today
      @today = max(@today, deadline)
      for part in [Action.wait(1), :inspect(tenant, 0, 73), :issue(tenant)] { @act(part, ids) }
    }
    :wait(days) => {
      @today += days
      skip_to("{date_of(@today)}")
    }
    :wait_weeks(more_days) => {
      @today += 26
      @act(:wait(more_days), ids)
    }
    :set_mark(mark) => {
      @mark = mark
      @save_standard()
    }
    :set_graces(more_days) => {
      @graces = List.filled(3, 1 + more_days)
      @save_standard()
    }
    :inspect(tenant, days_ago, cultivated) => @inspect(tenant, days_ago, cultivated, ids)
    :find_progress(tenant, days_ago, fives) => @inspect(tenant, days_ago, 55 + 5 * fives, ids)
    :miss_goal(tenant, fives) => {
      goals = @books[Int(tenant)].position(@winters).goals
      @today = goals.first_where(((_, date)) => date >= @today)?.1 else @today
      for part in [Action.wait(1), :find_progress(tenant, 0, fives), :issue(tenant)] {
        @act(part, ids)
      }
    }
    :agree(tenant, earlier_goals, more_days) => {
      at = @books[Int(tenant)].position(@winters)
      is_allowed = at.goals.is_empty() and @books[Int(tenant)].last_look()?.is_pass() != true
      expect (scenes.offer(ids[Int(tenant)]) is not none) == is_allowed
      if not is_allowed { return }
      goals = List.filled_by(earlier_goals + 1, i => {
        (if i == earlier_goals { at.mark(@mark) } else { 60 + 5 * i }, (i + 1) * (more_days + 1))
      })

      expect is_accepted(
        scenes.agreeing(
          ids[Int(tenant)],
          goals.map(((percent, days)) => (Percent(percent), GraceDays(days))),
        )
      )
      @books[Int(tenant)].lines.push(:plan(@today, goals))
    }
    :correct(tenant, goal, shift, moves_the_rest) =>
      @correct(tenant, goal, shift, moves_the_rest, ids[Int(tenant)])
    :issue(tenant) => {
      at = @books[Int(tenant)].position(@winters)
      if at.due(@today) is none { return }
      expect is_accepted(issuing(ids[Int(tenant)]))
      edit book = @books[Int(tenant)]
      grace = max(@graces[at.steps_taken], book.graces_since_pass(at.steps_taken).max() else 0)
      book.lines.push(:step(at.steps_taken, @today, at.failure?.mark else 100, grace))
    }
    :withdraw(tenant, lines_back) => {
      index = @books[Int(tenant)].lines.size - 1 - lines_back
      is_allowed = @books[Int(tenant)].may_withdraw(index, @today)
      counted = @books[Int(tenant)].position(@winters).steps_counted
      if index >= 0
          and edit @books[Int(tenant)].lines[index] is :look(look)
          and not look.is_withdrawn {
        expect is_accepted(withdrawing(ids[Int(tenant)], "{date_of(look.day)}", look.cultivated))
          == is_allowed
        look.is_withdrawn = is_allowed
      }

      revives = @books[Int(tenant)].position(@winters).steps_counted.any(it => not counted.has(it))
      if revives and edit @books[Int(tenant)].lines[index] is :look(look) and not look.is_pass() {
        look.still_excuses = true
      }
    }
    :excuse(tenant, from, more_days) => {
      span = Span { first: @today + from, last: @today + from + more_days }
      edit excused = @books[Int(tenant)].excused
      is_new = not touches(excused, span.first, span.last)
      expect is_accepted(Server.time_off.grant(ids[Int(tenant)], span.dates(), "Ill")) == is_new
      if is_new { excused.push(span) }
    }
    :add_winter(from, more_days, is_by_bo) => {
      span = Span { first: @today + from, last: @today + from + more_days }
      helps_bo = @books[Int(Tenant.bo)].loses_step(@winters, @winters + [span], @today)
      expect not helps_bo or span.first < @today
      is_allowed = not touches(@winters, span.first, span.last) and not (is_by_bo and helps_bo)
      name = if is_by_bo { "bo" } else { "sec" }
      expect is_accepted(Server.site_rules.add_winter(span.dates()), name) == is_allowed
      if is_allowed { @winters.push(span) }
    }
    :remove_last_winter => {
      span = copy (@winters.max_by(it => it.first) else return)
      others = @winters.filter(it => it != span)
      is_harmless =
        span.first > @today and not @books.any(book => book.loses_time(@winters, others, @today))
      listed = signed_in("sec").send(Server.site_rules.winters())
      expect is_accepted(Server.site_rules.remove_winter(Seen.of(listed[0]))) == is_harmless
      if is_harmless { @winters = others }
    }
    :restart => {
      kill()
      start([])
    }
  }
}

// The tenant's screen, their letter and the officers' board all have to tell the same story.
fn Model.expect_shown(self, at: Position, last_look: Look?, tenant: TestClient, id: Str) {
  step = Step.all.get(at.steps_taken - 1)
  report = copy tenant.send(Server.reports.mine())[0]
  expect report.pass_mark == at.mark(@mark)
  status = report.status
  expect status.warning?.step == step and status.due == at.due(@today)
  expect status.warning.map(it => Int(it.deadline)) == at.deadline
  expect (status.stage is :for_the_committee) == at.is_with_committee()
  has_lapsed = at.failure is not none and at.due(@today) is none and not at.is_with_committee()
  is_keeping_plan = not at.goals.is_empty() and not at.is_behind
  is_overdue = if is_keeping_plan {
    at.goals.any(((_, date)) => (last_look?.day else 0) <= date < @today)
  } else {
    at.failure is none and if at.deadline is some(day) { @today > day } else { at.is_behind }
  }

  expect (status.stage is :ready_to_inspect) == (has_lapsed or is_overdue)
  expect (status.stage is :on_a_plan) == (is_keeping_plan and not is_overdue)
  expect (status.plan?.targets else []).map(it => (Int(it.percent), Int(it.date))) == at.goals

  row = scenes.board_row(id)
  expect row.stage == status.stage
    and row.warning == step
    and row.deadline == status.warning?.deadline
  expect row.next_target.map(it => (Int(it.percent), Int(it.date)))
    == at.goals.first_where(((_, date)) => date >= @today)
  expect scenes.proposal(id)?.step == at.due(@today)

  letter = tenant.post_call(Server.letters.current(id))
  if at.deadline is some(day) {
    expect letter.contains("Please put this right by {long_date(day)}.")
  } else {
    expect letter.status() == 404
  }

  plan_letter = tenant.post_call(Server.letters.current_plan(id))
  expect (plan_letter.status() == 404) == at.goals.is_empty()
  for (percent, date) in at.goals {
    expect plan_letter.contains("{percent}% by {long_date(date)}")
  }
}

test "the server agrees with a plain model, and never shortens a deadline" (
  head_start: Few,
  first_goals: Few?,
  first_shift: Few,
  actions: Actions,
) with scenarios {
  set_time_limit(10m)
  play(() => {
    site = open_site()
    ids = [site.ann, site.bo]
    secretary = signed_in("sec")
    secretary.send(Server.people.set_role(id_of(secretary, "bo"), :secretary))
    var model = Model { today: on("2027-03-01"), books: [Book {}, Book {}] }
    model.save_standard()
    for _ in 0..head_start {
      for tenant in Tenant.all { model.act(:neglect(tenant), ids) }
    }

    if first_goals is some(earlier_goals) {
      for tenant in Tenant.all { model.act(:agree(tenant, earlier_goals, 1), ids) }
      model.act(:correct(:ann, 0, first_shift, true), ids)
    }

    wait(1m)  // so that the mail so far has gone
    var promised = Map<(Tenant, Int), Int>()
    for action in [Action.wait(0)] + actions {
      (earlier, since) = (copy model, checkpoint())
      model.act(action, ids)
      wait(1m)
      for tenant in Tenant.all {
        was = earlier.books[Int(tenant)].position(earlier.winters)
        at = model.books[Int(tenant)].position(model.winters)
        is_told =
          action is :withdraw(_, _) | :add_winter(_, _, _) and at.steps_taken < was.steps_taken
        mail = since.outgoing_calls("MAIL {tenant.name}@example.com")
        expect mail.count(it => it.header("subject").ends_with("no longer counts"))
          == if is_told { 1 } else { 0 }
        expect mail.count(it => it.header("subject").starts_with("Corrected plan"))
          == if action is :correct(_, _, _, _) and at.goals != was.goals { 1 } else { 0 }
        model.expect_shown(
          at,
          model.books[Int(tenant)].last_look(),
          signed_in(tenant.name),
          ids[Int(tenant)],
        )
        if not was.goals.is_empty() and not at.goals.is_empty() {
          expect every i in 0..at.goals.size { at.goals[i].1 >= was.goals[i].1 }
        }

        (some(line), some(deadline)) = (at.line_in_force, at.deadline) else continue
        expect deadline >= (promised.get((tenant, line)) else 0)
        promised[(tenant, line)] = deadline
      }
    }
  })
}
