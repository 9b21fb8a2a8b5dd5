// The first screen has a card for each site that the user may see.
import ../../src/account
import ../../src/sites
import ./layout { Shell }

view SitesScreen() at "/" in Shell {
  live me = await Server.account.me()
  live all_sites = await Server.sites.list()

  <title>"Sites"</title>
  <header>
    <h1>"Sites"</h1>
    if @me.powers.has(:set_up) { <a class="button primary" href="/sites/new">"Add a site"</a> }
  </header>
  if @all_sites.is_empty() { <p class="empty">"No sites yet"</p> }
  for site in @all_sites { <h2>{site.name}</h2> }
}
