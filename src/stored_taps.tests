// What a browser stores of an inspector's taps, and for how long.
import test_tabs { BrowserTab, css }
import server/scenarios { wait }
import ./inspection { WalkId }
import ./main { play }
import ./helpers/company { Company }
import ./helpers/screens { bar, flagged_lines, has_warning }
import ./helpers/signal { reload_after_the_outage, take_back_a_pass }

with scenarios, test_tabs

test "a browser keeps a visit's taps while it's under way, and then lets them go" {
  play(() => {
    firm = Company.with_new_hinge()
    tab = take_back_a_pass(firm)
    reload_after_the_outage(tab)
    _ = firm.begin_visit(firm.mill, [])
    tab.visit("/sites/{firm.mill}/inspect")
    expect not has_warning(tab)
    tab.visit("/sites/{firm.depot}/inspect")
    expect has_warning(tab)

    ended = firm.begin_visit(firm.depot, [])
    firm.finish_visit(ended)  // She does this on another device.
    if each(true, false) { _ = firm.begin_visit(firm.depot, []) }
    expect tab.stored(:unsent, "last_taps")?.contains(ended.id) == true
    tab.visit("/sites/{firm.mill}/inspect")
    expect tab.stored(:unsent, "last_taps")?.contains(ended.id) == false
  })
}

test "a browser lets a visit's ratings go once it has ended" {
  play(() => {
    firm = Company()
    walk = firm.begin_visit(firm.depot, [(firm.door, :failed)])
    tab = firm.ivy.open_tab("/sites/{firm.depot}/inspect")
    tab.click("Fire door: Minor")
    firm.finish_visit(walk)
    expect tab.stored(:unsent, "last_taps")?.contains(walk.id) == true
    _ = firm.begin_visit(firm.mill, [])
    tab.visit("/sites/{firm.mill}/inspect")
    expect tab.stored(:unsent, "last_taps")?.contains(walk.id) == false
  })
}

// ## What earlier releases stored

test "a lost tap that the last release stored in a browser is still asked for" {
  play(() => {
    firm = Company.with_two_faults()
    walk = firm.begin_visit(firm.depot, [(firm.door, :passed)])
    tab = opened_with(firm, """
      \{"marks":\{"{key_of(walk, firm.door)}":"failed"},"ratings":\{}}
      """)

    expect bar(tab) == ["1 mark isn't saved"]
  })
}

test "a lost second tap and a lost rating that were stored in three maps are still asked for" {
  play(() => {
    firm = Company.with_two_faults()
    walk = firm.begin_visit(firm.depot, [(firm.door, :failed), (firm.alarm, :failed)])
    firm.fix(firm.door, "New hinge")
    (door, alarm) = (key_of(walk, firm.door), key_of(walk, firm.alarm))
    fix_id = firm.fault(firm.door).fix?.id else never
    tab = opened_with(firm, """
      \{"marks":\{"{door}":"failed","{alarm}":"failed"},
      "before":\{"{door}":\{"fix_id":"{fix_id}","marked_at":"{doors_time(firm)}"},"{alarm}":\{}},
      "ratings":\{"{alarm}":"minor"}}
      """)

    expect flagged_lines(tab) == ["Fire door", "Alarm"] and bar(tab) == ["1 mark isn't saved"]
    expect tab.texts(css(".line .alert.danger")) == [
      "You chose “Failed”, but that isn't what's saved. Mark this item again.",
      "You chose “Minor”, but that rating isn't saved. Rate this item again.",
    ]

    // A new tap on one line loses nothing that was stored for another.
    tab.click("Fire door: Failed")
    tab.reload()
    expect flagged_lines(tab) == ["Alarm"] and bar(tab) == ["1 rating isn't saved"]
  })
}

test "a renewal of a pass that was stored in three maps is asked for just if it was lost" {
  play(() => {
    (firm, is_lost) = (Company.with_two_faults(), each(true, false))
    door = key_of(firm.begin_visit(firm.depot, [(firm.door, :passed)]), firm.door)
    earlier = doors_time(firm) - if is_lost { 0s } else { 1s }
    wait(169h)
    tab = opened_with(firm, """
      \{"marks":\{"{door}":"passed"},"before":\{"{door}":\{"marked_at":"{earlier}"}},"ratings":\{}}
      """)

    expect bar(tab) == [if is_lost { "1 mark isn't saved" } else { "Saved" }]
  })
}

test "a lost rating that was stored with no mark is still asked for" {
  play(() => {
    firm = Company()
    door = key_of(firm.begin_visit(firm.depot, [(firm.door, :failed)]), firm.door)
    tab = opened_with(firm, """
      \{"marks":\{},"before":\{},"ratings":\{"{door}":"minor"}}
      """)

    expect bar(tab) == ["1 rating isn't saved"]
  })
}

fn key_of(walk: WalkId, item_id: Str) -> Text { "{walk.site_id}/{walk.id}/{item_id}" }

// When the door was last marked, if it's first on the depot's visit.
fn doors_time(firm: Company) -> Moment {
  firm.ivy.send(Server.inspection.sheet(firm.depot)).lines[0].marked_at else never
}

// Ivy opens the depot's visit in a browser that has stored these taps.
fn opened_with(firm: Company, taps: Text) -> BrowserTab {
  tab = firm.ivy.open_tab("/sites/{firm.depot}/inspect")
  tab.store(:unsent, "last_taps", taps)
  tab.reload()
  tab
}
