// Which sites keep mending the same thing.
import server/backend { User }
import ../share/standing { Standing }
import ./access { SiteAccess }
import ./checklist { ListedItem }
import ./history { Step }
import ./state { State, Visit }

// An item that has had a setback at a site, whether or not it's failing now.
pub data Repeat {
  key item_id: Text,
  title: Text,
  area: Text,
  standing: Standing,
  trail: List<Step>,
}

pub data SiteRepeats { key id: Text, name: Text, visits: Int, repeats: List<Repeat> }

// Both the sites and their items come with the most setbacks first.
export query by_site(user: User, db: State) -> List<SiteRepeats> {
  claim succeeds and is_ranked(result)

  ranked(access.active_sites(db, user).map(site => repeats_at(db, site)))
}

fn ranked(sites: [SiteRepeats]) -> List<SiteRepeats> {
  claim is_ranked(result) and is_permutation(result, sites.filter(site => site.visits > 0))

  sites.filter(site => site.visits > 0).sorted_by(site => -site.setbacks())
}

fn SiteRepeats.setbacks(self) -> Int {
  claim result == setbacks_at(self)

  @repeats.sum(repeat => repeat.standing.setbacks())
}

fn repeats_at(db: State, site: SiteAccess) -> SiteRepeats {
  spec saved = site.visits(db)
  claim result.id == site.id and result.visits == saved.size
  claim every repeat in result.repeats { is_repeat_in(saved, repeat) }
  claim every id: Text {
    if checklist.has_item(db, id) { is_counted(result.repeats, saved, id) }
  }

  claim every at in 1..result.repeats.size {
    setbacks_of(result.repeats[at - 1]) >= setbacks_of(result.repeats[at])
  }

  visits = site.visits(db)
  var repeats = List<Repeat>()
  areas = checklist.in_order(db)
  for areas_done, area in areas {
    invariant every repeat in repeats { is_repeat_in(visits, repeat) }
    invariant every at in 0..areas_done { are_counted(repeats, visits, areas[at].items) }

    for items_done, item in area.items {
      invariant every repeat in repeats { is_repeat_in(visits, repeat) }
      invariant every at in 0..areas_done { are_counted(repeats, visits, areas[at].items) }
      invariant are_counted(repeats, visits, area.items[..items_done])

      standing = history.standing_of(visits, item.id)
      if standing.setbacks() == 0 { continue }
      trail = history.trail(visits, item.id)
      repeats.push(Repeat {
        item_id: item.id,
        title: item.wording.title,
        area: area.name,
        standing,
        trail,
      })
    }
  }

  repeats.sort_by(repeat => -repeat.standing.setbacks())
  SiteRepeats { id: site.id, name: site.details.name, visits: visits.size, repeats }
}

// ## What the claims say

spec fn setbacks_of(repeat: Repeat) -> Int {
  repeat.standing.returns + repeat.standing.failed_repairs
}

spec fn setbacks_at(site: SiteRepeats) -> Int { site.repeats.sum(setbacks_of) }

spec fn is_ranked(sites: [SiteRepeats]) -> Bool {
  every at in 1..sites.size { setbacks_at(sites[at - 1]) >= setbacks_at(sites[at]) }
}

spec fn is_repeat_in(visits: [Frozen<Visit>], repeat: Repeat) -> Bool {
  history.follows_from(repeat.standing, visits, repeat.item_id, visits.size)
    and setbacks_of(repeat) > 0
}

// An item is only left out if it has had no return and no failed repair.
spec fn is_counted(repeats: [Repeat], visits: [Frozen<Visit>], item_id: Str) -> Bool {
  history.setbacks_in(visits, item_id) == 0 or any repeat in repeats { repeat.item_id == item_id }
}

spec fn are_counted(repeats: [Repeat], visits: [Frozen<Visit>], items: [ListedItem]) -> Bool {
  every item in items { is_counted(repeats, visits, item.id) }
}
