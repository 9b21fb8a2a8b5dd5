// How an open fault is described, wherever it's shown.
import locale
import ../../src/faults { Fault }
import ./labels { Trail }

pub view FaultStory(fault: Fault) {
  if not fault.note.is_empty() { <p class="note">{fault.note}</p> }
  <div class="row spread">
    <small class="muted">
      "Open since {locale.moment_date(fault.since)} · failed at {fault.failures.with_noun("visit", "visits")}"
    </small>
    <Trail steps={fault.trail}/>
  </div>
}
