// The mail at 07:00 UTC. The door is Late from 09:00 on 2 March, and the alarm from the 8th.
import server/scenarios { checkpoint, kill, power_loss, set_peer, start, wait }
import ../share/roles
import ./main { play }
import ./people
import ./helpers/accounts { invited }
import ./helpers/company { Company, wait_until_march }
import ./helpers/mailbox { Upset, bring_about, mails }

with scenarios

const late_door: List<Text> = ["admin: Fire door", "mo: Fire door"]

// Returns the mails that are sent from now until then.
fn mails_until(day: Int, at: Str) -> List<Text> {
  since = checkpoint()
  wait_until_march(day, at)
  mails(since)
}

test "each day a manager hears of Late faults, an inspector of checks, and an admin of both" {
  play(() => {
    firm = Company()
    _ = firm.invite_meg()
    since = checkpoint()
    firm.fail_all_three()
    expect mails(since) == ["mo: Fire door, Alarm, Fridge"]
    expect mails_until(3, "06:59").is_empty()
    expect mails_until(3, "07:00") == late_door
    sent = copy since.outgoing_calls("MAIL mo@example.com")[1]
    expect sent.header("subject") == "1 fault is past its deadline on 2027-03-03"
    expect sent.body.trim().lines() == [
      "Depot, Hall: Fire door",
      "Critical, deadline 2027-03-02 09:00 UTC, Late",
      "https://app.example/sites/{firm.depot}/items/{firm.door}",
    ]

    wait_until_march(3, "08:00")
    if each(true, false) { power_loss() }
    start([])
    firm.fix(firm.door, "New hinge")
    wait_until_march(4, "06:59")
    expect mails(since).size == 3
    expect mails_until(4, "07:00") == ["admin: Fire door", "ivy: Fire door"]

    firm.visit(firm.depot, [(firm.door, :passed)])
    wait_until_march(8, "08:00")
    expect mails(since).size == 5
  })
}

test "one mail covers all of a person's sites, in the table's order" {
  play(() => {
    firm = Company.with_three_faults()
    _ = firm.invite_meg()
    walk = firm.begin_visit(firm.mill, [(firm.fridge, :failed)])
    firm.rate(walk, firm.fridge, :critical)
    firm.finish_visit(walk)
    firm.fix(firm.door, "New hinge")
    wait_until_march(9, "06:00")
    expect mails_until(9, "07:00")
      == ["admin: Fire door, Fridge, Alarm", "ivy: Fire door", "meg: Fridge", "mo: Alarm"]
  })
}

test "nobody who is disabled, or hasn't accepted their invitation, gets one" {
  play(() => {
    (firm, role) = (Company.with_three_faults(), each(roles.Role.inspector, :admin))
    firm.admin.send(Server.people.set_disabled(invited("dee", role).1, true))
    firm.admin.send(Server.people.invite("pat", "pat@example.com", role))
    firm.fix(firm.door, "New hinge")
    wait(1m)
    expect mails_until(3, "07:00") == ["admin: Fire door", "ivy: Fire door"]
  })
}

test "if the server was down at 07:00, that day's goes when it's back, and no earlier day's" {
  play(() => {
    _ = Company.with_three_faults()

    // On the 1st, it has never yet been up at 07:00.
    wait_until_march(each(1, 3), "10:00")
    kill()
    is_back_early = each(true, false)
    wait_until_march(6, if is_back_early { "05:00" } else { "15:00" })
    since = checkpoint()
    start([])
    if is_back_early {
      wait_until_march(6, "06:59")
      expect mails(since).is_empty()
      wait_until_march(6, "07:00")
    }

    expect mails(since) == late_door
    start([])
    wait_until_march(7, "06:59")
    expect mails(since) == late_door
    expect mails_until(7, "07:00") == late_door
  })
}

test "after the relay has been down for days, only that day's goes, to those who may have it then" {
  set_time_limit(2m)
  play(() => {
    (firm, upset) = (Company.with_three_faults(), each(Upset.all))
    wait(1m)
    set_peer("smtp", :down)
    wait_until_march(5, "09:00")
    start([])
    bring_about(upset, firm)
    set_peer("smtp", :ok)
    expect mails_until(5, "10:00") == match upset {
      :nothing => late_door
      :archived => []
      else => ["admin: Fire door"]
    }
  })
}

test "an archived site is in no mail, though its deadlines run on" {
  play(() => {
    (firm, since) = (Company(), checkpoint())
    set_peer("smtp", :down)
    firm.fail_all_three()
    deadlines = [firm.door, firm.alarm].map(id => firm.fault(id).deadline)
    wait_until_march(1, "09:30")
    bring_about(:archived, firm)
    wait_until_march(1, "10:00")
    set_peer("smtp", :ok)
    wait_until_march(9, "12:00")
    expect mails(since).is_empty()

    firm.change_site(firm.depot, site => { site.is_archived = false })
    for at, id in [firm.door, firm.alarm] {
      expect firm.fault(id).flag == :late and firm.fault(id).deadline == deadlines[at]
    }

    expect mails_until(10, "07:00") == ["admin: Fire door, Alarm", "mo: Fire door, Alarm"]
  })
}
