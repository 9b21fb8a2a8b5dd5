// The buttons with which a manager records a fix or withdraws one.
import calls
import icons { Icon }
import widgets/dialog { AlertDialog }
import widgets/toasts
import ../../share/presses
import ../../src/faults { Fault }
import ../../src/fixes
import ./layout { FormButtons }

pub view FixButtons(site_id: Text, fault: Fault, has_visit_under_way: Bool) {
  live decision = calls.deciding_on(fault.last_failed_in)
  var is_recording = false

  action withdraw(fix_id: Text) {
    skip if running

    if await dialog.confirm(
      "Withdraw this fix?",
      detail: "What was written about it will be deleted.",
      accept: "Withdraw",
      is_destructive: true,
    ) {
      await Server.fixes.withdraw(site_id, fault.item_id, fix_id)
    }
  }

  <div class="row">
    if fault.fix is some(fix) {
      <button
        class="ghost small"
        aria-label="Withdraw the fix for {fault.title}"
        disabled={has_visit_under_way}
        on.click={withdraw(fix.id)}
      >
        "Withdraw the fix"
      </button>
      if has_visit_under_way {
        <small class="muted">"It can't be withdrawn while a visit is under way."</small>
      }
    } else {
      <button aria-label="Record a fix for {fault.title}" on.click={@is_recording = true}>
        <Icon name={icons.wrench}/>"Record a fix"
      </button>
    }
  </div>
  if @is_recording {
    <AlertDialog aria-label="Record a fix" on.close={@is_recording = false}>
      <form
        key={fault.item_id}
        on.submit={
          await Server.fixes.record(
            site_id,
            fault.item_id,
            @decision.seen,
            form,
            _press: presses.new(),
          )
          @is_recording = false
          toasts.show("Recorded. The next visit will start with it.", kind: :success)
        }
      >
        <hgroup><h2>"Record a fix"</h2><p>{fault.title}</p></hgroup>
        if not fault.note.is_empty() { <p class="note">"The inspector wrote: “{fault.note}”"</p> }
        <label>
          "What was done?"
          <textarea name="note" required autofocus></textarea>
        </label>
        <small class="muted">"The fault stays open until an inspector passes it."</small>
        <FormButtons submit="Record fix" on.cancel={@is_recording = false}/>
      </form>
    </AlertDialog>
  }
}
