// The sites that keep mending the same thing, from the worst.
import locale
import ../../src/repeats { Repeat, SiteRepeats }
import ./labels { Legend, Trail, setback_words }
import ./layout { Shell }

view RepeatsScreen() at "/repeats" in Shell {
  live sites = await Server.repeats.by_site()
  live ranked = @sites.filter(site => not site.repeats.is_empty())
  live clear = @sites.filter(site => site.repeats.is_empty()).map(site => copy site.name)
  live most = @ranked.map(site => setbacks(site)).max() else 1

  <title>"What keeps coming back"</title>
  <hgroup>
    <h1>"What keeps coming back"</h1>
    <p>
      "A setback is a fault that returned after a pass, or a claimed fix that failed its check."
    </p>
  </hgroup>
  if @ranked.is_empty() {
    <p class="empty">"Nothing has come back so far."</p>
  } else {
    <Legend/>
    for site in @ranked { <SiteCard site={site} most={@most}/> }
    if not @clear.is_empty() {
      <p class="muted">"Nothing has come back at {locale.list(@clear)}."</p>
    }
  }
}

fn setbacks(site: SiteRepeats) -> Int { site.repeats.sum(repeat => repeat.standing.setbacks()) }

// Every site's bar has the same scale, on which `most` setbacks fill it.
view SiteCard(site: SiteRepeats, most: Int) {
  live returns = site.repeats.sum(repeat => repeat.standing.returns)
  live failed_repairs = site.repeats.sum(repeat => repeat.standing.failed_repairs)

  <article class="card repeats">
    <div class="titled">
      <h2><a href="/sites/{site.id}">{site.name}</a></h2>
      <p class="score">
        <b>{setbacks(site).with_noun("setback", "setbacks")}</b>
        " in {site.visits.with_noun("visit", "visits")}"
      </p>
      <div class="bar" aria-hidden="true">
        <span class="returned" style.width="{100 * @returns / most}%"></span>
        <span class="failed_repair" style.width="{100 * @failed_repairs / most}%"></span>
      </div>
      <small>{setback_words(@returns, @failed_repairs)}</small>
    </div>
    <ul class="list">
      for repeat in site.repeats { <RepeatRow site_id={site.id} repeat={repeat}/> }
    </ul>
  </article>
}

view RepeatRow(site_id: Text, repeat: Repeat) {
  live counts = setback_words(repeat.standing.returns, repeat.standing.failed_repairs)

  <li>
    <div class="titled">
      <h3><a href="/sites/{site_id}/items/{repeat.item_id}">{repeat.title}</a></h3>
      <small>
        "{repeat.area} · {@counts} · "
        if repeat.standing.is_open() { <b>"open now"</b> } else { "closed for now" }
      </small>
    </div>
    <Trail steps={repeat.trail}/>
  </li>
}
