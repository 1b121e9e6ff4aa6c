// The list of winter breaks, and the secretary's forms for them.
import calls
import editing { Draft }
import icons { Icon }
import widgets/dialog
import ../../share/calendar { Day }
import ../../share/dates { Dates, period_text }
import ../../src/site_rules { Winter }
import ./layout { Field }

pub view Winters(winters: [Winter], today: Day, may_change: Bool) {
  var is_adding = false

  <section>
    <header>
      <h2>"Winter breaks"</h2>
      if may_change {
        <button class="primary" on.click={@is_adding = true}>"Add a winter break"</button>
      }
    </header>
    if winters.is_empty() { <p class="empty">"No winter break has been set yet."</p> }
    <ul class="list">
      for winter in winters {
        <WinterRow winter={winter} today={today} may_change={may_change}/>
      }
    </ul>
    if @is_adding { <NewWinterDialog on.close={@is_adding = false}/> }
  </section>
}

view WinterRow(winter: Winter, today: Day, may_change: Bool) {
  live decision = calls.deciding_on(winter)
  live name = period_text(winter.period)
  var is_editing = false

  <li>
    <Icon name={icons.snowflake} class="frost"/>
    <div>{@name}<small>{winter.period.size().with_noun("day", "days")}</small></div>
    if winter.period.covers(today) { <span class="badge primary">"Now"</span> }
    if may_change {
      if winter.period.first > today {
        <button
          class="small ghost"
          aria-label="Remove {@name}"
          on.click={await Server.site_rules.remove_winter(@decision.seen)}
        >
          "Remove"
        </button>
      }
      <button class="small" aria-label="Change {@name}" on.click={@is_editing = true}>
        "Change"
      </button>
    }
    if @is_editing {
      <WinterEditor winter={winter} on.close={@is_editing = false}/>
    }
  </li>
}

view NewWinterDialog(on.close) {
  var draft = Draft<Dates>.blank()

  <dialog.Dialog aria-label="Winter break" on.close={on.close()}>
    <form
      edits={edit @draft}
      key={1}
      on.submit={
        await Server.site_rules.add_winter(form)
        on.close()
      }
    >
      <WinterFields dates={edit @draft} on.cancel={on.close()}/>
    </form>
  </dialog.Dialog>
}

view WinterEditor(winter: Winter, on.close) {
  var draft = Draft.of(Dates.of(winter.period))

  <dialog.Dialog aria-label="Winter break" on.close={on.close()}>
    <form
      edits={edit @draft}
      key={winter.id}
      on.submit={
        await Server.site_rules.change_winter(winter.id, form)
        on.close()
      }
    >
      <WinterFields dates={edit @draft} on.cancel={on.close()}/>
    </form>
  </dialog.Dialog>
}

view WinterFields(edit dates: Draft<Dates>, on.cancel) {
  <h2>"Winter break"</h2>
  <div class="pair">
    <Field label="First day" type="date" value={edit @dates.first} required/>
    <Field label="Last day" type="date" value={edit @dates.last} required/>
  </div>
  <p class="muted">
    "Every tenant's clock stops on these days. Check the dates, since days that a tenant has relied on can't be taken back. Past days can set aside a notice that has gone out."
  </p>
  <footer>
    <button type="button" on.click={on.cancel()}>"Cancel"</button>
    <button class="primary">"Save"</button>
  </footer>
}
