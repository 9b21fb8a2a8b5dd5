// All that has happened to one item at one site.
import locale
import ../../share/visit_kind { visit_title }
import ../../src/timelines { SignedEntry }
import ./fault_parts { ClaimedFix }
import ./labels { FaultBadges, SeverityBadge, Square, outcome_of, setback_words }
import ./layout { BackLink, Shell }
import ./report_screen { Evidence }

view TimelineScreen(site_id: Text, item_id: Text) at "/sites/{site_id}/items/{item_id}" in Shell {
  live timeline = await Server.timelines.of_item(site_id, item_id)
  live standing = @timeline.standing

  <title>"{@timeline.title} at {@timeline.site}"</title>
  <div class="stack reading">
    <div class="row spread">
      <hgroup>
        <BackLink href="/sites/{site_id}">{@timeline.site}</BackLink>
        <h1>{@timeline.title} <small class="muted beside">" · {@timeline.area}"</small></h1>
        <p>"{setback_words(@standing.returns, @standing.failed_repairs)} at this site"</p>
      </hgroup>
      if @standing.label is some(label) {
        <FaultBadges label={label} is_failed_repair={@standing.is_failed_repair}/>
      } else {
        <span class="badge tone passed">"No open fault"</span>
      }
    </div>
    if @timeline.waiting_fix is some(fix) {
      <h2 class="group">"Waiting for an inspector"</h2>
      <ClaimedFix fix={fix}/>
    }
    <h2 class="group">"Visits, from the latest"</h2>
    if @timeline.entries.is_empty() {
      <p class="empty">"No visit here has listed this item."</p>
    } else {
      <ol class="card entries">
        for signed in @timeline.entries key signed.entry.step.visit {
          <TimelineEntry site_id={site_id} signed={signed}/>
        }
      </ol>
    }
  </div>
}

view TimelineEntry(site_id: Text, signed: SignedEntry) {
  live step = signed.entry.step

  <li>
    <Square step={@step}/>
    <div class="stack tight">
      <div class="row spread">
        <span class="row tight">
          <strong>
            {outcome_of(@step).title} if signed.entry.closed_fault { ", closing the fault" }
          </strong>
          if @step.rating is some(rating) { " " <SeverityBadge severity={rating}/> }
        </span>
        <small class="muted">
          <a href="/sites/{site_id}/visits/{@step.visit}">{visit_title(@step.visit, @step.kind)}</a>
          " · {locale.moment_date(@step.at)} · {signed.inspector}"
        </small>
      </div>
      <Evidence site_id={site_id} entry={signed.entry}/>
    </div>
  </li>
}
