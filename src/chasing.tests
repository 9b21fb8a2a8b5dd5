// The mail that follows a visit.
import server/scenarios { checkpoint, kill, listen_at, set_peer, start, wait, write_bytes }
import ./inspection
import ./main { play }
import ./people
import ./helpers/accounts { id_of, invited }
import ./helpers/company { Company, wait_until_march }
import ./helpers/inspecting { seen_marks }
import ./helpers/mailbox { Upset, bring_about, mails }

with scenarios

const all_three = "mo: Fire door, Alarm, Fridge"

test "a site's manager gets one mail of a visit's failures, and nobody else does" {
  play(() => {
    firm = Company()
    (_, since) = (firm.invite_meg(), checkpoint())
    firm.fail_all_three()
    expect mails(since) == [all_three]

    sent = copy since.outgoing_calls("MAIL")[0]
    items = "https://app.example/sites/{firm.depot}/items"
    expect sent.header("subject") == "Visit 1 to Depot found 3 failures"
    expect sent.body.trim().lines() == [
      "Depot, Hall: Fire door",
      "Critical, deadline 2027-03-02 09:00 UTC",
      "{items}/{firm.door}",
      "",
      "Depot, Hall: Alarm",
      "Major, deadline 2027-03-08 09:00 UTC",
      "{items}/{firm.alarm}",
      "",
      "Depot, Kitchen: Fridge",
      "Minor, deadline 2027-03-31 09:00 UTC",
      "{items}/{firm.fridge}",
    ]

    firm.visit(firm.depot, [(firm.door, :passed)])
    expect mails(since) == [all_three]
  })
}

test "it lists just that visit's failures, by their faults' deadlines and then in walking order" {
  play(() => {
    firm = Company.with_three_faults()
    wait_until_march(2, "08:00")
    since = checkpoint()
    firm.make_the_fridge_critical()
    expect mails(since) == ["mo: Fridge, Alarm"]
    expect since.outgoing_calls("MAIL")[0].body.contains("Major, deadline 2027-03-08 09:00 UTC")

    // The mill's second visit lists the fridge first, but both faults get one deadline.
    firm.change_site(firm.mill, site => site.manager_ids.push(firm.mo_id))
    walk = firm.begin_visit(firm.mill, [(firm.fridge, :failed)])
    firm.rate(walk, firm.fridge, :minor)
    firm.finish_visit(walk)
    second = firm.begin_visit(firm.mill, [(firm.fridge, :failed), (firm.door, :failed)])
    firm.rate(second, firm.fridge, :major)
    firm.finish_visit(second)
    expect mails(since) == ["mo: Fire door, Fridge", "mo: Fridge", "mo: Fridge, Alarm"]
  })
}

test "each manager gets one, unless they're disabled or haven't accepted their invitation" {
  play(() => {
    (firm, (_, max_id), (_, dee_id)) = (Company(), invited("max"), invited("dee"))
    firm.admin.send(Server.people.invite("pat", "pat@example.com", :manager))
    added = [max_id, max_id, dee_id, id_of(firm.admin, "pat")]
    firm.change_site(firm.depot, site => site.manager_ids.extend(added))
    firm.admin.send(Server.people.set_disabled(dee_id, true))
    wait(1m)
    since = checkpoint()
    firm.visit(firm.depot, [(firm.door, :failed)])
    expect mails(since) == ["max: Fire door", "mo: Fire door"]
  })
}

test "a site's name can't stop its mail" {
  play(() => {
    (firm, since) = (Company(), checkpoint())
    name = each("Depot\r\nBcc all@example.com", "Dépôt\u{0}\u{85}\u{2028}", "倉".repeat(100))
    firm.change_site(firm.depot, site => { site.name = name })
    firm.visit(firm.depot, [(firm.door, :failed)])
    expect mails(since) == ["mo: Fire door"]
  })
}

test "a mail outlasts an outage and a restart, and goes by who may have it when it's sent" {
  play(() => {
    (firm, since, upset) = (Company(), checkpoint(), each(Upset.all))
    set_peer("smtp", :down)
    firm.fail_all_three()
    wait_until_march(1, "09:15")
    kill()
    start([])
    wait_until_march(1, "09:30")
    bring_about(upset, firm)
    wait_until_march(1, "10:00")
    set_peer("smtp", :ok)
    wait(15m)
    expect mails(since) == if upset is :nothing { [all_three] } else { [] }
    wait(12h)
    expect mails(since).size == if upset is :nothing { 1 } else { 0 }
  })
}

test "a visit's mail is tried for seven days, and then given up" {
  set_time_limit(2m)
  play(() => {
    (firm, since, hours) = (Company(), checkpoint(), each(167, 169))
    set_peer("smtp", each(:down, :status(550)))
    walk = firm.begin_visit(firm.depot, [(firm.door, :failed)])
    firm.rate(walk, firm.door, :minor)
    firm.finish_visit(walk)
    wait(1h * hours)
    back = checkpoint()
    set_peer("smtp", :ok)
    wait(30m)
    expect mails(back) == if hours < 168 { ["mo: Fire door"] } else { [] }
    expect since.was_logged("is given up") == (hours > 168)
  })
}

test "with no mail settings a visit is finished as usual" {
  play(() => {
    (firm, since) = (Company(), checkpoint())
    start(["SMTP=", "MAIL_FROM=", "SITE_URL="])
    firm.fail_all_three()
    wait_until_march(3, "08:00")
    expect firm.fault(firm.door).flag == :late and mails(since).is_empty()
  })
}

test "while a setting is missing, a visit's mail waits for it" {
  play(() => {
    (firm, since) = (Company(), checkpoint())
    start(["SITE_URL="])
    firm.fail_all_three()
    expect mails(since).is_empty() and since.was_logged("nobody will be told about faults")
    start(["SITE_URL=https://app.example"])
    expect mails(since) == [all_three]
  })
}

// The fake relay is only slow once it has the mail, so this plays one by hand.
test "a slow relay holds up no visit, and gets no mail for someone who has lost the site meanwhile" {
  play(() => {
    (firm, upset) = (Company(), each(Upset.all))
    listen_at("relay", 2525)
    start(["SMTP=127.0.0.1:2525"])
    firm.fail_all_three()
    expect relay_says("220 relay").starts_with("EHLO")
    expect relay_says("250 relay").starts_with("MAIL FROM")
    expect relay_says("250 OK").starts_with("RCPT TO:<mo@example.com>")
    expect relay_says("250 OK").starts_with("DATA")
    bring_about(upset, firm)

    // A relay drops a mail that doesn't end in a line with just a dot.
    expect relay_says("354 Go on").ends_with("\r\n.\r\n") == (upset is :nothing)
  })
}

// Returns the server's answer.
fn relay_says(line: Str) -> Text { write_bytes("relay", "{line}\r\n", 5s).bytes().utf8_lossy() }

test "a visit's mail isn't lost in a crash, and any second copy has the first one's id" {
  set_time_limit(5m)
  play(() => {
    (firm, since) = (Company(), checkpoint())
    walk = firm.begin_visit(firm.depot, [(firm.door, :failed)])
    finishing = Server.inspection.finish(walk, seen_marks(firm.ivy, firm.depot))
    same_call = firm.ivy.with_header("idempotency-key", "finish")
    simulate(() => {
      _ = same_call.post_call(finishing)
      wait(1s)
    })

    expect same_call.send(finishing) == 1
    wait(15m)
    expect Set.of(mails(since)) == Set.of([Text("mo: Fire door")])
    ids = Set.of(since.outgoing_calls("MAIL").map(sent => sent.header("message-id")))
    expect ids.size == 1 and not ids.has("")
  })
}
