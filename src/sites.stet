// The sites that a user may see, and how each is doing.
import server/backend { User }
import ./access
import ./state { State }

pub data SiteSummary { key id: Text, name: Text, address: Text }

export query list(user: User, db: State) -> List<SiteSummary> {
  access.sites(db, user).map(site => SiteSummary {
    id: site.id,
    name: site.details.name,
    address: site.details.address,
  })
}
