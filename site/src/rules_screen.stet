// Explains the site's rules to everyone, and lets the secretary change them.
import editing { Draft }
import widgets/dialog
import ../../share/policy { Policy }
import ../../share/steps { Step, days_to_issue }
import ../../src/account
import ../../src/site_rules
import ./layout { Field, Shell }
import ./winters { Winters }

table when_given(step: Step) -> Str {
  :friendly_word => "If a plot fails an inspection."
  :first_notice  => "If it fails again after the friendly word's deadline."
  :final_notice  => "If it fails again after the first notice's deadline."
}

view RulesScreen() at "/rules" in Shell {
  live me = await Server.account.me()
  live policy = await Server.site_rules.standard()
  live winters = await Server.site_rules.winters()
  live may_change = @me.duties.has(:run_site)
  var is_editing = false

  <title>"Site rules"</title>
  <header>
    <hgroup>
      <h1>"Site rules"</h1>
      <p>"A plot passes when at least {@policy.pass_mark}% of it is cultivated."</p>
    </hgroup>
    if @may_change {
      <button on.click={@is_editing = true}>"Change the standard"</button>
    }
  </header>
  <ol class="columns step-cards">
    for step in Step.all {
      <li class="card {step.name}">
        <h2>{step.title}</h2>
        <p class="muted">{when_given(step)}</p>
        <p>
          <b>{@policy.grace_for(step).with_noun("growing day", "growing days")}</b>
          " to put it right"
        </p>
      </li>
    }
  </ol>
  <p class="prose">
    "A growing day is any day that isn't in a winter break and hasn't been excused. A step has to be issued within {days_to_issue} calendar days of the failed inspection. A plot with a warning is never held to a higher pass mark than its letter gave. One pass clears every warning. If a plot still fails after a final notice's deadline, the committee decides what happens next."
  </p>
  <Winters winters={@winters} today={@me.today} may_change={@may_change}/>
  if @is_editing {
    <PolicyDialog policy={@policy} on.close={@is_editing = false}/>
  }
}

view PolicyDialog(policy: Policy, on.close) {
  var draft = Draft.of(policy)

  <dialog.Dialog aria-label="The standard" on.close={on.close()}>
    <form
      edits={edit @draft}
      key={1}
      on.submit={
        await Server.site_rules.set_standard(form)
        on.close()
      }
    >
      <h2>"The standard"</h2>
      <Field label="Pass mark (%)" type="number" value={edit @draft.pass_mark} required/>
      <Field
        label="Growing days after a friendly word"
        type="number"
        value={edit @draft.friendly_word_days}
        required
      />
      <Field
        label="Growing days after a first notice"
        type="number"
        value={edit @draft.first_notice_days}
        required
      />
      <Field
        label="Growing days after a final notice"
        type="number"
        value={edit @draft.final_notice_days}
        required
      />
      <p class="muted">
        "Results that are recorded, and deadlines that are running, stay as they are. A new pass mark applies to every inspection that's recorded from now on, even of an earlier visit. But a plot with a warning keeps the mark in its letter, and one with a plan its last target, if that's lower."
      </p>
      <footer>
        <button type="button" on.click={on.close()}>"Cancel"</button>
        <button class="primary">"Save"</button>
      </footer>
    </form>
  </dialog.Dialog>
}
