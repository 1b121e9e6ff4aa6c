// A tenant asks for time, or the secretary excuses it unasked, with the same form.
import icons { Icon }
import router
import widgets/dialog
import widgets/toasts
import ../../src/time_off
import ./layout { Field }

pub view AskButton() {
  var is_open = false

  <button on.click={@is_open = true}><Icon name={icons.calendar_off}/>"Ask for time"</button>
  if @is_open {
    <dialog.AlertDialog aria-label="Request" on.close={@is_open = false}>
      <form
        on.submit={
          await Server.time_off.ask(form)
          @is_open = false
          toasts.show("Your request is with the secretary.", kind: :success)
          router.push("/time-off")
        }
      >
        <h2>"Ask for days to be excused"</h2>
        <p class="muted">
          "They can be in the past. A deadline only moves once the secretary agrees."
        </p>
        <RequestFields verb="Send request" on.cancel={@is_open = false}/>
      </form>
    </dialog.AlertDialog>
  }
}

pub view GrantButton(tenancy_id: Str, tenant: Str) {
  var is_open = false

  <button on.click={@is_open = true}><Icon name={icons.calendar_off}/>"Excuse time"</button>
  if @is_open {
    <dialog.AlertDialog aria-label="Excused time" on.close={@is_open = false}>
      <form
        on.submit={
          await Server.time_off.grant(tenancy_id, form)
          @is_open = false
          toasts.show("Those days are excused.", kind: :success)
        }
      >
        <h2>"Excuse time for {tenant}"</h2>
        <p class="muted">
          "This can't be taken back. Past days can set aside a notice that has gone out."
        </p>
        <RequestFields verb="Excuse these days" on.cancel={@is_open = false}/>
      </form>
    </dialog.AlertDialog>
  }
}

view RequestFields(verb: Str, on.cancel) {
  <div class="pair">
    <Field label="First day" name="first" type="date" required/>
    <Field label="Last day" name="last" type="date" required/>
  </div>
  <div>
    <label>
      "Reason" <textarea name="reason" rows="3" required data-never-store=""></textarea>
    </label>
    <small class="muted">"This stays between the tenant and the secretary."</small>
  </div>
  <footer>
    <button type="button" on.click={on.cancel()}>"Cancel"</button>
    <button class="primary">{verb}</button>
  </footer>
}
