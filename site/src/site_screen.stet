// One site, with its open faults and its past visits.
import icons { Icon }
import locale
import router
import widgets/tabs
import ../../share/presses
import ../../share/visit_kind { VisitKind }
import ../../src/account { Me }
import ../../src/faults { Fault }
import ../../src/inspection
import ../../src/sites { SiteSummary }
import ./fault_parts { FaultStory, LastFix }
import ./fix_forms { FixButtons }
import ./history_grid { HistoryGrid }
import ./labels { FaultBadges }
import ./layout { Shell }
import ./report_screen { VisitTable }
import ./site_status { VisitStatus }
import ./tallies { Totals }

table Pane | title: Str {
  faults   | "Open faults"
  history  | "History"
  visits   | "Visits"
}

view SiteScreen(id: Text, edit show: Pane = :faults) at "/sites/{id}" in Shell {
  live me = await Server.account.me()
  live detail = await Server.sites.detail(id)
  live site = @detail.summary

  <title>{@site.name}</title>
  <SiteHeader site={@site} me={@me}/>
  <Totals counts={[@site.counts]} is_compact={true}/>
  <tabs.Tabs
    id="site"
    aria-label="This site"
    items={Pane.all}
    selected={@show}
    on.select={@show = value}
  >
    view label(pane) { {pane.title} }
  </tabs.Tabs>
  <tabs.Panel id="site" class="stack">
    match @show {
      :faults => <OpenFaults site={@site} open={@detail.faults} me={@me}/>
      :history => <HistoryGrid site_id={id}/>
      :visits => <VisitTable site_id={id}/>
    }
  </tabs.Panel>
}

view SiteHeader(site: SiteSummary, me: Me) {
  live managers = if site.managers.is_empty() {
    "No manager yet"
  } else {
    "Managed by {locale.list(site.managers)}"
  }

  <header>
    <hgroup>
      <h1>{site.name}</h1>
      <p>
        if not site.address.is_blank() { "{site.address} · " } {@managers}
      </p>
    </hgroup>
    <VisitStatus site={site}/>
    if me.powers.has(:set_up) {
      <a class="button" href="/sites/{site.id}/settings"><Icon name={icons.settings}/>"Settings"</a>
    }
    if me.powers.has(:inspect) and not site.is_archived { <InspectButtons site={site}/> }
  </header>
}

view InspectButtons(site: SiteSummary) {
  action inspect(kind: VisitKind) {
    skip if running

    if site.under_way is none {
      _ = await Server.inspection.start(site.id, kind, _press: presses.new())
    }

    router.push("/sites/{site.id}/inspect")
  }

  <div class="row">
    // The key stops a new start from being held back for an earlier one that got no answer.
    <button class="primary" key={site.under_way is none} on.click={inspect(:full)}>
      <Icon name={icons.clipboard_check}/>
      if site.under_way is some(visit) { "Open the {visit.kind.noun}" } else { "Start a visit" }
    </button>
    if site.under_way is none and site.counts.claimed > 0 {
      <button on.click={inspect(:recheck)}><Icon name={icons.wrench}/>"Start a recheck"</button>
    }
  </div>
}

view OpenFaults(site: SiteSummary, open: List<Fault>, me: Me) {
  live may_fix = me.powers.has(:record_fixes) and not site.is_archived

  if site.last_full_visit is none {
    <p class="empty">"Any faults will be listed here after the first visit."</p>
  } else if open.is_empty() {
    <p class="empty">"No faults are open here."</p>
  }
  for is_claimed in [false, true] key is_claimed {
    group =
      open.filter(fault => (fault.fix is not none) == is_claimed).sorted_by(fault => fault.deadline)
    if group.is_empty() { continue }
    <h2 class="group">
      if is_claimed { "Waiting for an inspector" } else { "To fix" }
    </h2>
    <div class="cards roomy">
      for fault in group {
        <FaultCard site={site} fault={fault} may_fix={@may_fix}/>
      }
    </div>
  }
}

view FaultCard(site: SiteSummary, fault: Fault, may_fix: Bool) {
  <article class="card stack fault {fault.label.name}">
    <div class="row spread">
      <div class="titled">
        <h3><a href="/sites/{site.id}/items/{fault.item_id}">{fault.title}</a></h3>
        <small>{fault.area}</small>
      </div>
      <FaultBadges label={fault.label} is_failed_repair={fault.is_failed_repair}/>
    </div>
    <FaultStory site_id={site.id} fault={fault}/>
    if fault.last_fix is some(fix) { <LastFix fix={fix}/> }
    if may_fix {
      <FixButtons site_id={site.id} fault={fault} has_visit_under_way={site.under_way is not none}/>
    }
  </article>
}
