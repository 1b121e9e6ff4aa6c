// The secretary's register of plots.
import calls
import server/backend { User }
import ./access
import ./plot_numbers
import ./state { Plot, State }

pub data RegisteredPlot { key number: Text }

export query register(user: User, db: State) -> List<RegisteredPlot> {
  access.permit(user, :run_site)
  db.plots.all().keys().sorted_by(plot_numbers.sort_key).map(number => RegisteredPlot { number })
}

// Adds those of `numbers` that the site doesn't have yet, and returns how many that was.
export mutation add(user: User, edit db: State, numbers: Text) -> Int {
  access.permit(user, :run_site)
  wanted = plot_numbers.parse(numbers) else fail calls.invalid(
    "Enter up to 500 plot numbers, such as 1-40, 41A, 41B.",
    field: "numbers",
  )

  size_before = db.plots.size()
  for number in wanted {
    if not db.plots.has(number) { db.plots.insert(number, Plot {}) }
  }

  db.plots.size() - size_before
}
