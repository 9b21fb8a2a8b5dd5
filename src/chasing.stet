// Sends the mail about faults. A job only says whom it's for and what about, and letters.stet works
// out the rest.
import error
import json { Json }
import logging
import smtp
import tasks
import time
import zone
import server/backend { Tx }
import server/jobs
import server/mail
import ./access { SiteAccess }
import ./account_mail
import ./letters { ListedFault, Topic }
import ./mail_settings { Mailer }
import ./state { database, State }

data Letter { member_id: Text, topic: Topic }
Letter is Json { is_saved = true }

data Outbox {}

Outbox is jobs.Queue {
  name = "fault_mail"
  Value = Letter
}

const max_age = 168h
const daily_hour = 7  // in UTC

// Call this in the change that saves a visit which has failures.
pub inline fn report_visit(edit tx: Tx, site: SiteAccess, number: Int) {
  for member_id in Set.of(site.details.manager_ids) {
    Outbox {}.add(edit tx, member_id, Letter { member_id, topic: :visit(site.id, number) })
  }
}

fn queue_daily_mail(edit _db: State, edit tx: Tx) {
  // The server has come back before today's time, and this is making up for a day that's skipped.
  if time.time_of_day(tx.now).hour < daily_hour { return }
  for member in copy tx.members.list().items {
    Outbox {}.add(edit tx, member.id, Letter {
      member_id: member.id,
      topic: :daily(time.date(tx.now)),
    })
  }
}

// Runs until the server stops.
pub fn send_mail() {
  (mailer, site_url) = account_mail.read_settings() catch e {
    logging.warn("nobody will be told about faults, since mail can't be sent: {e}")
    return
  }

  // The queue would give up at a relay's first refusal, which may only mean a full mailbox.
  options = jobs.Options { give_up: :not_ever }
  _ = tasks.all(
    () => jobs.daily(
      database,
      "daily_mail",
      zone.Zone.new_utc(),
      queue_daily_mail,
      hour: daily_hour,
    ),
    () => Outbox {}.run_calls(
      database,
      :one_peer,
      job => try_to_send(job, mailer, site_url),
      options: options,
    ),
  )
}

fn try_to_send(job: jobs.Job<Letter>, mailer: Mailer, site_url: Href) {
  if Clock.now() - job.added_at > max_age {
    logging.warn("a mail about faults is given up, since it couldn't be sent for seven days")
    return
  }

  draft = draft_now(job.value) else return
  address = smtp.Address.parse_international(draft.to)
    else fail jobs.give_up(error.other("the account's address can't be mailed"))
  email = smtp.Mail {
    sender: smtp.Mailbox { name: "", address: mailer.sender },
    to: [smtp.Mailbox { name: "", address }],
    subject: letters.subject(job.value.topic, draft.faults),
    text: letters.text(draft.faults, site_url),
  }

  // Someone may lose a site while a slow relay is answering, so this looks again at the last
  // moment.
  jobs.require_sent(
    mail.try_send_smtp_if(
      mailer.relay,
      job.idempotency_key,
      email,
      () => draft_now(job.value) == draft,
    )
  )
}

data Draft { to: Text, faults: List<ListedFault> }

// Returns none if there's nothing that this person may be told.
fn draft_now(letter: Letter) -> Draft? {
  member = try database.members().get(letter.member_id)
  faults = letters.faults_for(database.state(), member, letter.topic, Clock.now())
  if faults.is_empty() { none } else { Draft { to: member.name, faults } }
}
