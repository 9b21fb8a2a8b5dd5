// How an open fault is described, wherever it's shown.
import icons { Icon }
import locale
import ../../src/faults { Fault }
import ../../src/fixes { ShownFix }
import ./labels { FlagBadge, SeverityBadge, Trail }
import ./photo_parts { Gallery }

pub view FaultStory(site_id: Text, fault: Fault) {
  <div class="row tight urgency">
    <SeverityBadge severity={fault.severity}/>
    if fault.flag is some(flag) { " " <FlagBadge flag={flag}/> }
    " " <span>"Deadline {locale.date_time(fault.deadline)}"</span>
  </div>
  if not fault.note.is_empty() { <p class="note">{fault.note}</p> }
  <Gallery site_id={site_id} ids={fault.photo_ids} title={fault.title}/>
  <div class="row spread">
    <small class="muted">
      "Open since {locale.moment_date(fault.since)} · failed at {fault.failures.with_noun("visit", "visits")}"
    </small>
    <Trail steps={fault.trail}/>
  </div>
  if fault.fix is some(fix) { <ClaimedFix fix={fix}/> }
}

pub view ClaimedFix(fix: ShownFix) {
  <div class="fix">
    <small>
      <Icon name={icons.wrench}/>"Fix claimed by {fix.manager} on {locale.moment_date(fix.claimed)}"
    </small>
    <p class="note">{fix.note}</p>
  </div>
}

// A fix that didn't work, or didn't last. It mustn't look like one that's waiting.
pub view LastFix(fix: ShownFix) {
  <div class="last-fix">
    <small class="muted">"Last fix, by {fix.manager} on {locale.moment_date(fix.claimed)}"</small>
    <p class="note">{fix.note}</p>
  </div>
}
