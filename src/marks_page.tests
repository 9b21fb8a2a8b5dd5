// Whatever the signal does, a visit ends with the marks that the inspector last tapped.
import test_server
import test_tabs { BrowserTab, css }
import server/scenarios { wait }
import ../share/standing { Mark }
import ./company { Company }
import ./inspection_page { start_visit, try_to_finish }
import ./main { play }
import ./reports

with scenarios, test_tabs

type Coverage = good | no_signal | loses_replies

// If she `lingers`, the page has given up on this tap before she makes the next.
data Tap { is_on_door: Bool, mark: Mark, coverage: Coverage, lingers: Bool }

test "a finished visit has each item's last tap, if she taps again where she's told to" (
  taps: [Tap; 4],
) {
  set_time_limit(2m)
  check_visit_after(taps)
}

test "a tap that the page takes for a repeat of an earlier one isn't counted as saved" {
  set_time_limit(2m)
  check_visit_after([
    Tap { is_on_door: false, mark: :passed, coverage: :loses_replies, lingers: false },
    Tap { is_on_door: false, mark: :passed, coverage: :loses_replies, lingers: true },
    Tap { is_on_door: false, mark: :failed, coverage: :no_signal, lingers: false },
    Tap { is_on_door: false, mark: :passed, coverage: :loses_replies, lingers: true },
  ])
}

fn check_visit_after(taps: [Tap]) {
  play(() => {
    firm = Company()
    tab = start_visit(firm)
    tab.click("Fridge: Passed")
    var wanted = Map<Text, Mark>()
    wanted["Fridge"] = :passed
    for tap in taps {
      title = if tap.is_on_door { "Fire door" } else { "Alarm" }
      set_coverage(tab, tap.coverage)
      tab.click("{title}: {tap.mark.title}")
      wanted[title] = tap.mark
      if tap.lingers { wait(1m) }
    }

    set_coverage(tab, :good)
    wait(1m)

    // For each tap that it never heard back about, the page may hold back one later press.
    for _ in 0..=taps.count(tap => tap.coverage is not :good) {
      for title in tab.texts(css(".line:has(.alert) h3")) {
        tab.click("{title}: {(wanted.get(title) else panic("she never marked it")).title}")
      }
    }

    try_to_finish(tab)
    for entry in firm.mo.send(Server.reports.report(firm.depot, 1)).entries {
      expect entry.step.mark == (wanted.get(entry.title) else :not_seen)
    }
  })
}

fn set_coverage(tab: BrowserTab, coverage: Coverage) {
  match coverage {
    :good => tab.set_network(:ok)
    :no_signal => tab.set_network(:offline)
    :loses_replies => tab.set_network(:lost_reply(test_server.every_time), optional: true)
  }
}
