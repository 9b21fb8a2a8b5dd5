// Which sites keep mending the same thing.
import server/backend { User }
import ../share/standing { Standing }
import ./access { SiteAccess }
import ./checklist
import ./history { Step }
import ./state { State }

// An item that has had a setback at a site, whether or not it's failing now.
pub data Repeat { key item_id: Text, title: Text, standing: Standing, trail: List<Step> }

pub data SiteRepeats { key id: Text, name: Text, visits: Int, repeats: List<Repeat> }

// Both the sites and their items come with the most setbacks first.
export query by_site(user: User, db: State) -> List<SiteRepeats> {
  sites = access.active_sites(db, user).map(site => repeats_at(db, site))
  sites
    .filter(site => site.visits > 0)
    .sorted_by(site => -site.repeats.sum(repeat => repeat.standing.setbacks()))
}

fn repeats_at(db: State, site: SiteAccess) -> SiteRepeats {
  visits = site.visits(db)
  var repeats = List<Repeat>()
  for area in checklist.in_order(db) {
    for item in area.items {
      standing = history.standing_of(visits, item.id)
      if standing.setbacks() == 0 { continue }
      trail = history.trail(visits, item.id)
      repeats.push(Repeat { item_id: item.id, title: item.wording.title, standing, trail })
    }
  }

  repeats.sort_by(repeat => -repeat.standing.setbacks())
  SiteRepeats { id: site.id, name: site.details.name, visits: visits.size, repeats }
}
