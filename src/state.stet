// What the server saves. Rows are held in memory, and each change is synced to a log on disk before
// the reply is sent. rules.stet has the rules that every change has to follow.
part invariants
part private_reads
part rules, rules/fixes, rules/setup, rules/visits

import calls { SavedText }
import server/backend_uploads { SavedFile }
import server/members
import server/private_rows { Private, Reader }
import server/saved_state
import server/store
import ../share/roles { Role }
import ../share/standing { Mark }
import ../share/urgency { Severity }
import ../share/visit_kind { VisitKind }
import ./history
import ./naming

// A form shows the message that follows each `where`.
pub type Name = Text
  where not it.is_blank() and it.char_count() <= 100, "Enter a name of up to 100 characters."

pub type Title = Text
  where not it.is_blank() and it.char_count() <= 120, "Say what to check, in up to 120 characters."

pub type Note = Text where it.char_count() <= 1_000, "Keep it to 1,000 characters."

pub type FixNote = Text
  where not it.is_blank() and it.char_count() <= 1_000,
    "Say what was done, in up to 1,000 characters."

pub type Address = Text where it.char_count() <= 200, "Keep the address to 200 characters."
pub type Days = Int where 1 <= it <= 730, "Enter a number of days from 1 to 730."

pub data Site {
  name: Name,
  address: Address,
  days_between_visits: Days,
  manager_ids: List<Text>,
  skipped_area_ids: List<Text> = [],  // the areas that this building doesn't have
  is_archived: Bool = false,
}

pub data Area { name: Name, position: Int }

pub data Item {
  area_id: Text,
  title: Title,
  guidance: Note = "",
  position: Int,
  is_retired: Bool = false,
}

pub data ItemIndexes { area: store.Index<Text> }

pub ItemIndexes is store.Indexes<Text, Item> {
  fn add_keys(edit self, _id: Text, item: Item) { @area.add(item.area_id) }
}

// A manager's claim to have mended a fault.
pub data Fix { id: Text, manager_id: Text, claimed: Moment, note: FixNote }

pub data Photo { id: Text, file: SavedFile }

// What an inspector made of one item. It has the item's wording, so that a report reads the same
// after the checklist changes. `fix` is the claim that this mark settled.
pub data Finding {
  title: Text,
  area: Text,
  mark: Mark,
  note: Note = "",
  photos: List<Photo> = [],
  fix: Fix? = none,
  severity: Severity = :major,  // This only counts for a failure.
} where mark is not :not_seen or fix is none

pub fn Finding.rating(self) -> Severity? {
  if @mark is :failed { @severity } else { none }
}

pub fn Finding.photo_ids(self) -> List<Text> { @photos.map(photo => copy photo.id) }

// A visit that's under way. Its maps are by item id. The notes are saved as they're typed, and go
// into the findings when it's finished.
pub data Walk {
  id: Text,
  inspector_id: Text,
  started: Moment,
  findings: Map<Text, Finding> = Map(),
  notes: Map<Text, SavedText> = Map(),
  mark_times: Map<Text, Moment> = Map(),
  kind: VisitKind = :full,
}

// When the item was last marked. A mark from before those times were saved counts from the start.
pub fn Walk.marked_at(self, item_id: Str) -> Moment { @mark_times.get(item_id) else @started }

// A visit that's finished. It has a finding for every item that it listed.
pub data Visit {
  inspector_id: Text,
  finished: Moment,
  findings: Map<Text, Finding>,
  kind: VisitKind = :full,
}

// No table says whether a fault is open. history.stet works that out from the visits alone.
pub type State {
  // By user id. Show these to others, and not email addresses.
  pub names: store.Table<Text, Name> = store.Table(),
  pub sites: store.Table<Text, Site> = store.Table(),
  pub areas: store.Table<Text, Area> = store.Table(),
  pub items: store.Table<Text, Item, store.InMemory, ItemIndexes> = store.Table(),

  // These rows belong to their site, and access.stet says who may look inside them.
  pub walks: store.Table<Text, Private<Walk>> = store.Table(),  // by site
  // By site and number, which counts from 1. They're frozen so that reading one doesn't copy it.
  pub visits: store.Table<(Text, Int), Private<Frozen<Visit>>> = store.Table(),
  // The claims that are waiting for an inspector, by site and item.
  pub fixes: store.Table<(Text, Text), Private<Fix>> = store.Table(),
}

pub State is store.Tables

// The finished visits to the site that the reader is for, with the oldest first.
pub fn State.visits_for(self, reader: Reader) -> List<Frozen<Visit>> {
  @visit_rows(reader.owner).filter_map(((_, visit)) => visit.read(reader))
}

pub fn State.visit_rows(self, site_id: Str) -> List<((Text, Int), Private<Frozen<Visit>>)> {
  // These are all of the site's saved visits and no others, in the order of their numbers.
  claim every (key, visit) in result {
    key.0 == site_id and identical(@visits.row(key), some(visit))
  }

  claim every key: (Text, Int) {
    if key.0 == site_id and @visits.row(key) is not none {
      any row in result { row.0 == key }
    }
  }

  claim every at in 1..result.size { result[at - 1].0 < result[at].0 }

  @visits.all().under(site_id).to_list()
}

pub const database = saved_state.Database<State>.new()

// Users sign in with an email address that they've shown is theirs. Their session is in a cookie.
pub const store_options: saved_state.Options = saved_state.Options {
  members: members.Options {
    token_transport: :cookie,
    names: :confirmed_emails,
    top_role: Role.admin.rank,  // An admin who leaves can then be removed by another.
  },
}
