// The secretary's register of plots, and of who rents each one.
import calls
import fields
import time { Date }
import server/backend { Tx, User }
import ../share/calendar { Day }
import ../share/dates { long_date }
import ./access
import ./account { name_of }
import ./plot_numbers
import ./state { Plot, State, Tenancy }
import ./today { today }
import ./warnings

pub data RegisteredPlot {
  key number: Text,
  tenancy_id: Text?,
  tenant: Text?,
  since: Day?,
  has_been_let: Bool,
}

pub RegisteredPlot is fields.Fields

export query register(user: User, db: State) -> List<RegisteredPlot> {
  access.permit(user, :run_site)
  db.plots.all().keys().sorted_by(plot_numbers.sort_key).map(number => {
    current = db.tenancies.find(it => it.current, number)
    RegisteredPlot {
      number,
      tenancy_id: current?.0,
      tenant: current.map(((_, tenancy)) => name_of(db, tenancy.tenant_id)),
      since: current?.1.started_on,
      has_been_let: has_been_let(db, number),
    }
  })
}

fn has_been_let(db: State, number: Str) -> Bool { db.tenancies.count_by(it => it.plot, number) > 0 }

// Adds those of `numbers` that the site doesn't have yet, and returns how many that was.
export mutation add(user: User, edit db: State, numbers: Text) -> Int {
  access.permit(user, :run_site)
  wanted = plot_numbers.parse(numbers) else fail calls.invalid(
    "Enter up to 500 plot numbers, such as 1-40, 41A, 41B.",
    field: "numbers",
  )

  size_before = db.plots.size()
  var known = Set.of(db.plots.all().keys().map(plot_numbers.sort_key))
  for number in wanted {
    if known.add(plot_numbers.sort_key(number)) { db.plots.insert(number, Plot {}) }
  }

  db.plots.size() - size_before
}

export mutation remove(user: User, edit db: State, number: Text) {
  access.permit(user, :run_site)
  if has_been_let(db, number) {
    fail calls.invalid("A plot that has been let stays in the register.")
  }

  db.plots.remove(number)
}

// Returns the new tenancy's id.
export mutation let_to(
  user: User,
  edit db: State,
  edit tx: Tx,
  number: Text,
  tenant_id: Text,
  since: Date,
) -> Text {
  access.permit(user, :run_site)
  if not db.plots.has(number) { fail calls.not_found("That plot isn't in the register.") }
  if tx.members.get(tenant_id) is none {
    fail calls.invalid("That person has no account.", field: "tenant_id")
  }

  started_on = since.day_number()
  if started_on > today(tx.now) {
    fail calls.invalid("Let the plot once its tenancy has begun.", field: "since")
  }

  for earlier in db.tenancies.all_with_key(it => it.plot, number).values() {
    ended_on = earlier.ended_on else fail calls.invalid("That plot has just been let.")
    if started_on < ended_on {
      fail calls.invalid("The last tenancy ran until {long_date(ended_on)}.", field: "since")
    }
  }

  id = tx.new_id()
  db.tenancies.insert(id, Tenancy { plot: number, tenant_id, started_on })
  id
}

// This takes the tenancy and not the plot, so a screen that's out of date can't end a newer one.
export mutation end_tenancy(user: User, edit db: State, edit tx: Tx, id: Text) {
  access.permit(user, :run_site)
  file = access.case_file(db, user, id)
  if file.tenancy.ended_on is not none { fail calls.invalid("That tenancy has already ended.") }
  access.check_may_end(user, file)
  if warnings.has_asked_for_time(user, file, today(tx.now)) {
    fail calls.invalid(
      "{name_of(db, file.tenancy.tenant_id)} has asked for time that would change where plot {file.tenancy.plot} stands. Decide their request under Time off first."
    )
  }

  db.tenancies.put(id, Tenancy { ..file.tenancy, ended_on: today(tx.now) })
}
