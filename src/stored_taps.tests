// What a browser stores of an inspector's taps, and for how long.
import test_tabs
import server/scenarios
import ./main { play }
import ./helpers/company { Company }
import ./helpers/screens { bar, has_warning }
import ./helpers/signal { reload_after_the_outage, take_back_a_pass }

with scenarios, test_tabs

test "a browser keeps a visit's taps while it's under way, and then lets them go" {
  play(() => {
    firm = Company.with_new_hinge()
    tab = take_back_a_pass(firm)
    reload_after_the_outage(tab)
    _ = firm.begin_visit(firm.mill, [])
    tab.visit("/sites/{firm.mill}/inspect")
    expect not has_warning(tab)
    tab.visit("/sites/{firm.depot}/inspect")
    expect has_warning(tab)

    ended = firm.begin_visit(firm.depot, [])
    firm.finish_visit(ended)  // She does this on another device.
    if each(true, false) { _ = firm.begin_visit(firm.depot, []) }
    expect tab.stored(:unsent, "last_taps")?.contains(ended.id) == true
    tab.visit("/sites/{firm.mill}/inspect")
    expect tab.stored(:unsent, "last_taps")?.contains(ended.id) == false
  })
}

test "a browser lets a visit's ratings go once it has ended" {
  play(() => {
    firm = Company()
    walk = firm.begin_visit(firm.depot, [(firm.door, :failed)])
    tab = firm.ivy.open_tab("/sites/{firm.depot}/inspect")
    tab.click("Fire door: Minor")
    firm.finish_visit(walk)
    expect tab.stored(:unsent, "last_taps")?.contains(walk.id) == true
    _ = firm.begin_visit(firm.mill, [])
    tab.visit("/sites/{firm.mill}/inspect")
    expect tab.stored(:unsent, "last_taps")?.contains(walk.id) == false
  })
}

test "a lost tap that the last release stored in a browser is still asked for" {
  play(() => {
    firm = Company.with_two_faults()
    walk = firm.begin_visit(firm.depot, [(firm.door, :passed)])
    tab = firm.ivy.open_tab("/sites/{firm.depot}/inspect")
    line_key = "{firm.depot}/{walk.id}/{firm.door}"
    tab.store(:unsent, "last_taps", "\{\"marks\":\{\"{line_key}\":\"failed\"},\"ratings\":\{}}")
    tab.reload()
    expect bar(tab) == ["1 mark isn't saved"]
  })
}
