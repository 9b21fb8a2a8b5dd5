// Whatever the signal and the tab do, a visit ends with the ratings that the inspector last chose.
import test_tabs { BrowserTab, css }
import server/scenarios { wait }
import ../share/urgency { Severity }
import ./main { play }
import ./helpers/company { Company }
import ./helpers/screens { has_warning, ratings, start_visit, try_to_finish }
import ./helpers/signal { Coverage, Sequel, reload_after_the_outage, set_coverage, tab_after }

with scenarios, test_tabs

// Ivy fails the fridge, loses her signal, and chooses Critical.
fn lose_a_rating(firm: Company) -> BrowserTab {
  tab = start_visit(firm)
  tab.click("Fridge: Failed")
  tab.set_network(:offline)
  tab.click("Fridge: Critical")
  reload_after_the_outage(tab)
  tab
}

test "a rating that wasn't saved holds up the visit, and choosing it again blames no fix" {
  play(() => {
    firm = Company.with_three_faults()
    tab = start_visit(firm)
    tab.click("Fridge: Failed")
    expect ratings(tab) == ["Minor"]
    firm.fix(firm.fridge, "New seal")
    wait(2s)
    expect tab.has_text(css(".fix"), "New seal")
    tab.set_network(:offline)
    tab.click("Fridge: Critical")
    reload_after_the_outage(tab)

    expect tab.texts(css(".line .alert.danger"))
      == ["You chose “Critical”, but that rating isn't saved. Rate this item again."]
    expect ratings(tab) == ["Minor"] and tab.is_visible("1 rating isn't saved")
    try_to_finish(tab)
    expect tab.has_text(css("body"), "Not every rating is saved. Rate these again: Fridge.")

    tab.click("Fridge: Critical")
    try_to_finish(tab)
    fridge = firm.fault(firm.fridge)
    expect fridge.label is :lingering and fridge.severity is :critical
    expect not fridge.is_failed_repair and fridge.fix?.note == "New seal"
  })
}

test "its warning is cleared by any rating, or any mark but Failed" {
  play(() => {
    tab = lose_a_rating(Company.with_three_faults())
    button = each("Critical", "Minor", "Passed", "Not seen", "Failed")
    tab.click("Fridge: {button}")
    expect has_warning(tab) == (button == "Failed")
  })
}

test "from another device, only the same rating clears it" {
  play(() => {
    firm = Company.with_three_faults()
    (tab, rating) = (lose_a_rating(firm), each(Severity.all))
    firm.rate(firm.begin_visit(firm.depot, []), firm.fridge, rating)
    wait(3s)
    expect has_warning(tab) == (rating is not :critical)
  })
}

test "a rating that she dropped with no signal doesn't come back unnoticed" {
  play(() => {
    tab = start_visit(Company.with_three_faults())
    for button in ["Failed", "Minor"] { tab.click("Fire door: {button}") }
    tab.set_network(:offline)
    for button in ["Passed", "Failed"] { tab.click("Fire door: {button}") }
    expect ratings(tab) == ["Critical"]
    reload_after_the_outage(tab)
    expect ratings(tab) == ["Minor"] and tab.is_visible("1 rating isn't saved")
  })
}

// If she `lingers`, the page has given up on this choice before she does anything else.
data Choice { rating: Severity, coverage: Coverage, lingers: Bool }

type Turn = Int where 0 <= it < 3

test "a finished visit has the last rating, if she chooses again where she's told to" (
  choices: [Choice; 3],
  sequel: Sequel,
  sequel_turn: Turn,
) {
  set_time_limit(5m)  // A second tab needs Chromium, which is slower.
  play(() => {
    firm = Company()
    var tab = start_visit(firm)
    tab.click("Alarm: Failed")
    for turn, choice in choices {
      set_coverage(tab, choice.coverage)
      tab.click("Alarm: {choice.rating.title}")
      if choice.lingers { wait(1m) }
      if turn == sequel_turn { tab = tab_after(sequel, firm, tab) }
    }

    set_coverage(tab, :good)
    wait(1m)

    // For each choice that it never heard back about, the page may hold back one later press.
    for _ in 0..=choices.count(choice => choice.coverage is not :good) {
      if has_warning(tab) { tab.click("Alarm: {choices[2].rating.title}") }
    }

    try_to_finish(tab)
    expect firm.fault(firm.alarm).severity == choices[2].rating
  })
}
