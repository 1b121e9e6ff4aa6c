// Withdraws an inspection that was a mistake.
import calls { Seen }
import widgets/dialog
import ../../share/dates { long_date }
import ../../src/inspections { Recorded }
import ./layout { Field }

pub view WithdrawDialog(recorded: Recorded, on.close, children: view()) {
  <dialog.AlertDialog aria-label="Withdrawal" on.close={on.close()}>
    <form
      on.submit={
        // allow(unchecked-edit): this is a copy from when they chose it, so no refresh changes it.
        await Server.inspections.withdraw(Seen.of(recorded), form)
        on.close()
      }
    >
      <h2>"Withdraw this inspection?"</h2>
      <p>
        "It found {recorded.findings.cultivated}% cultivated on {long_date(recorded.made_on)}. "
        "It will stay in the history without counting, and any notice that depended on it will be set aside."
      </p>
      <Field label="Reason, which the tenant will see" name="reason" required/>
      children()
      <footer>
        <button type="button" on.click={on.close()}>"Keep it"</button>
        <button class="danger">"Withdraw it"</button>
      </footer>
    </form>
  </dialog.AlertDialog>
}
