// before_severities/ has a store that the release before severities wrote, in a scene that began
// with `Company()`. The depot's alarm failed at visits that were finished on 1 and 20 February at
// 09:00 UTC, and the mill has a visit under way in which the door has failed.
import test_tabs { css }
import server/scenarios { checkpoint }
import ./account { signed_in }
import ./chasing { mails }
import ./company { wait_until_march }
import ./inspection { seen_marks }
import ./main { play_on }
import ./sites

with scenarios, test_tabs

const first_file: [u8] = embed "before_severities/state.0"
const second_file: [u8] = embed "before_severities/state.1"
const end_file: [u8] = embed "before_severities/state.end"

fn play_on_old_data(scene: fn()) {
  play_on(
    [("data/state.0", first_file), ("data/state.1", second_file), ("data/state.end", end_file)],
    scene,
  )
}

test "older failures count as Major, and are chased, though their visits send no mail" {
  play_on_old_data(() => {
    since = checkpoint()
    tab = signed_in("mo").open_tab("/")
    tab.click(css(".site"))
    expect tab.texts(css(".fault h3, .fault .badges, .urgency"))
      == ["Alarm", "Lingering", "Major Late Deadline Feb 8, 2027, 9:00 AM"]
    tab.click("Alarm")
    expect tab.texts(css(".entries .severity")) == ["Major", "Major"]
    tab.close()

    wait_until_march(2, "06:59")
    expect mails(since).is_empty()
    wait_until_march(2, "07:00")
    expect mails(since) == ["admin: Alarm", "mo: Alarm"]
  })
}

test "a failure in a visit that was under way is Major too, until it's rerated" {
  play_on_old_data(() => {
    ivy = signed_in("ivy")
    mill = copy ivy.send(Server.sites.list())[1].id
    sheet = ivy.send(Server.inspection.sheet(mill))
    expect sheet.lines[0].rating == :major
    ivy.send(Server.inspection.rate(sheet.lines[0].stop.item_id, sheet.walk, :critical))
    _ = ivy.send(Server.inspection.finish(sheet.walk, seen_marks(ivy, mill)))
    expect ivy.send(Server.sites.detail(mill)).faults[0].severity is :critical
  })
}
