// What the server saves. Rows are held in memory, and each change is synced to a log on disk before
// the reply is sent. rules.stet has the rules that every change has to follow.
part rules

import server/members
import server/saved_state
import server/store
import ../share/roles { Role }

// A form shows the message that follows each `where`.
pub type Name = Text
  where not it.is_blank() and it.char_count() <= 100, "Enter a name of up to 100 characters."

pub type Title = Text
  where not it.is_blank() and it.char_count() <= 120, "Say what to check, in up to 120 characters."

pub type Note = Text where it.char_count() <= 1_000, "Keep it to 1,000 characters."
pub type Address = Text where it.char_count() <= 200, "Keep the address to 200 characters."
pub type Days = Int where 1 <= it <= 730, "Enter a number of days from 1 to 730."

pub data Site {
  name: Name,
  address: Address,
  days_between_visits: Days,
  manager_ids: List<Text>,
  skipped_area_ids: List<Text> = [],  // the areas that this building doesn't have
  is_archived: Bool = false,
}

pub data Area { name: Name, position: Int }

pub data Item {
  area_id: Text,
  title: Title,
  guidance: Note = "",
  position: Int,
  is_retired: Bool = false,
}

pub data ItemIndexes { area: store.Index<Text> }

pub ItemIndexes is store.Indexes<Text, Item> {
  fn add_keys(edit self, _id: Text, item: Item) { @area.add(item.area_id) }
}

pub type State {
  // By user id. Show these to others, and not email addresses.
  pub names: store.Table<Text, Name> = store.Table(),
  pub sites: store.Table<Text, Site> = store.Table(),
  pub areas: store.Table<Text, Area> = store.Table(),
  pub items: store.Table<Text, Item, store.InMemory, ItemIndexes> = store.Table(),
}

pub State is store.Tables

pub const database = saved_state.Database<State>.new()

// Users sign in with an email address that they've shown is theirs. Their session is in a cookie.
pub const store_options: saved_state.Options = saved_state.Options {
  members: members.Options {
    token_transport: :cookie,
    names: :confirmed_emails,
    top_role: Role.admin.rank,  // An admin who leaves can then be removed by another.
  },
}
