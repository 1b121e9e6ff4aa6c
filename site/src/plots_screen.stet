// The secretary's register of plots, and of who rents each one.
import text_search
import extra/data_table { DataTable }
import widgets/combobox
import widgets/dialog
import widgets/toasts
import ../../share/dates { short_date }
import ../../src/people { Person }
import ../../src/plots { RegisteredPlot }
import ./layout { Shell }
import ./opening_day { OpeningDayField }

view PlotsScreen() at "/plots" in Shell {
  live register = await Server.plots.register()
  live everyone = await Server.people.list()
  live vacant = @register.count(plot => plot.tenancy_id is none)
  live columns = [
    data_table.column("number", "Plot"),
    data_table.column("tenant", "Tenant"),
    data_table.column("since", "Since", searchable: false),
    data_table.actions_column("Change", width: 190),
  ]
  live table = data_table.table(@register, plot => plot.number, @columns)
  var letting: Text? = none

  <title>"Plots"</title>
  <header>
    <hgroup><h1>"Plots"</h1><p>"{@register.size - @vacant} let, {@vacant} vacant"</p></hgroup>
    <NewPlotsForm/>
  </header>
  <DataTable table={@table} label="Plots" empty="Start by adding the site's plot numbers.">
    view cell(plot, field) {
      match field {
        "number" => <b class="plot-number">{plot.number}</b>
        "tenant" => if plot.tenant is some(name) {
          {name}
        } else {
          <span class="muted">"Vacant"</span>
        }
        "since" => if plot.since is some(day) { {short_date(day)} }
        else => <PlotButtons plot={plot} on.let={@letting = plot.number}/>
      }
    }
  </DataTable>
  if @letting is some(number) {
    <LetDialog number={number} people={@everyone} on.close={@letting = none}/>
  }
}

view PlotButtons(plot: RegisteredPlot, on.let) {
  fn end_tenancy(id: Text) {
    question = "End {plot.tenant else "the tenant"}'s tenancy of plot {plot.number}?"
    detail = "Its history is kept, and the next tenant starts afresh. This can't be undone."
    if await dialog.confirm(question, detail: detail, accept: "End it", is_destructive: true) {
      await Server.plots.end_tenancy(id)
    }
  }

  if plot.tenancy_id is some(id) {
    <button
      class="small ghost"
      aria-label="End tenancy of plot {plot.number}"
      on.click={await end_tenancy(id)}
    >
      "End tenancy"
    </button>
  } else {
    if not plot.has_been_let {
      <button
        class="small ghost"
        aria-label="Remove plot {plot.number}"
        on.click={await Server.plots.remove(plot.number)}
      >
        "Remove"
      </button>
    }
    <button class="small" aria-label="Let plot {plot.number}" on.click={on.let()}>"Let"</button>
  }
}

view LetDialog(number: Str, people: [Person], on.close) {
  var search = ""
  live options = people
    .map(person => combobox.Option { value: person.id, label: "{person.name} ({person.email})" })
    .filter(option => text_search.contains(option.label, @search))

  <dialog.Dialog aria-label="New tenancy" on.close={on.close()}>
    <form
      on.submit={
        // allow(unchecked-edit): the form only suggests today's date.
        _ = await Server.plots.let_to(number, form)
        on.close()
      }
    >
      <h2>"Let plot {number}"</h2>
      <div>
        <label>
          "Let to"
          <combobox.SearchableSelect
            name="tenant_id"
            options={@options}
            no_options="Invite them first, under People."
            on.search={@search = value}
            required
          />
        </label>
      </div>
      <OpeningDayField label="From" name="since"/>
      <footer>
        <button type="button" on.click={on.close()}>"Cancel"</button>
        <button class="primary">"Let the plot"</button>
      </footer>
    </form>
  </dialog.Dialog>
}

view NewPlotsForm() {
  <form
    class="row"
    on.submit={
      added = await Server.plots.add(form)
      form.reset()
      toasts.show("Added {added.with_noun("plot", "plots")}.")
    }
  >
    <div>
      <input name="numbers" aria-label="Plot numbers" placeholder="1-40, 41A, 41B" required/>
    </div>
    <button class="primary">"Add plots"</button>
  </form>
}
