// The first screen has a card for each site that the user may see.
import ../../src/sites
import ./layout { Shell }

view SitesScreen() at "/" in Shell {
  live all_sites = await Server.sites.list()

  <title>"Sites"</title>
  <h1>"Sites"</h1>
  if @all_sites.is_empty() { <p class="empty">"No sites yet"</p> }
  for site in @all_sites { <h2>{site.name}</h2> }
}
