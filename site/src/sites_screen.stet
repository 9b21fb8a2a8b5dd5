// The first screen has a card for each site that the user may see.
import icons { Icon }
import time
import ../../src/account { Me }
import ../../src/sites { SiteSummary }
import ./layout { Shell }
import ./site_status { VisitStatus, due_date }
import ./tallies { CountBadges, Totals }

view SitesScreen() at "/" in Shell {
  live me = await Server.account.me()
  live all_sites = await Server.sites.list()
  live active = @all_sites
    .filter(site => not site.is_archived)
    .sorted_by(site => due_date(site) else time.date(Moment.epoch()))
  live archived = @all_sites.filter(site => site.is_archived)

  <title>"Sites"</title>
  <header>
    <hgroup>
      <h1>
        if @me.powers.has(:see_every_site) { "Sites" } else { "Your sites" }
      </h1>
      <p>"The faults that are open now. The site that's due soonest comes first."</p>
    </hgroup>
    if @me.powers.has(:set_up) { <a class="button primary" href="/sites/new">"Add a site"</a> }
  </header>
  if @active.is_empty() {
    <NoSites me={@me}/>
  } else {
    <Totals counts={@active.map(site => site.counts)}/>
    <div class="cards">
      for site in @active { <SiteCard site={site}/> }
    </div>
  }
  if not @archived.is_empty() {
    <p class="row muted archived">
      "Archived: "
      for site in @archived { <a href="/sites/{site.id}">{site.name}</a> }
    </p>
  }
}

view NoSites(me: Me) {
  <div class="empty">
    <Icon name={icons.building_2}/>
    <h2>"No sites yet"</h2>
    if me.powers.has(:set_up) {
      <ol class="first-steps">
        <li><a href="/checklist">"Write the checklist"</a>", or start from the standard one."</li>
        <li><a href="/people">"Invite people"</a>" as inspectors and site managers."</li>
        <li><a href="/sites/new">"Add each building"</a>", and say who manages it."</li>
      </ol>
    } else {
      <p>"They'll appear here once an admin has set them up for you."</p>
    }
  </div>
}

view SiteCard(site: SiteSummary) {
  <a class="card stack site" href="/sites/{site.id}">
    <div class="titled"><h2>{site.name}</h2><small>{site.address}</small></div>
    if site.last_full_visit is not none { <CountBadges counts={site.counts}/> }
    <VisitStatus site={site}/>
  </a>
}
