// The stores that earlier releases wrote, each in a scene of its own.
import server/scenarios { wait }
import ../main { play_on }

// This scene began with `Company()`. The depot's alarm failed at visits that were finished on 1 and
// 20 February at 09:00 UTC, and the mill has a visit under way in which the door has failed.
pub const before_severities = embed "../before_severities/"

// This one made the calls of `Company.with_two_fixes()`, and then Ivy started visit 2 at the depot.
pub const before_rechecks = embed "../before_rechecks/"

// This one began with `Company.with_two_faults()`. It then added a twin of the fire door, two Old
// Mills and two plant rooms, where each second one has two spaces. Visit 2 to the depot failed both
// doors.
pub const with_twins = embed "../with_twins/"

// A scene's calls have the same keys as the saved scene's, so one that repeats any of those calls
// has to wait until they're forgotten, which takes `after: 48h`.
pub fn play_on_old(store: [(Str, [u8])], scene: fn(), after: Duration = 0s) {
  paths = store.map(((name, _)) => Text("data/{name}"))
  play_on(List.filled_by(store.size, at => (paths[at][..], store[at].1)), () => {
    wait(after)
    scene()
  })
}
