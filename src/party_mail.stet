// Tells a party by email when there's news of its trip. A mail may come late, so it only says what
// happened, and links to the trip for the terms.
import error
import json { Json }
import smtp
import server/jobs
import server/mail
import server/saved_state { Tx }
import ../share/passages { Route }
import ../share/schedules { Side }
import ./mail_settings
import ./mail_settings { Mailer }
import ./pairing { Pair }
import ./state { database }

pub table News | headline: Str {
  offered      | "You have an offer"
  changed      | "Your offer has changed, so please answer again"
  firm         | "Your pairing is firm"
  declined     | "The other party has declined"
  called_off   | "Your pairing has been called off"
  withdrawn    | "A broker has withdrawn your trip"
}

data Letter { account_id: Text, trip_id: Text, subject: Text }

Letter is Json { is_saved = true }

data Letters {}

Letters is jobs.Queue {
  name = "letters"
  Value = Letter
}

// The letter is queued in the change that it's about, so neither is saved without the other. It
// replaces any that's still waiting for that trip, which would otherwise be tried again after it.
pub fn tell_owner(edit tx: Tx, account_id: Str, trip_id: Str, route: Route, news: News) {
  subject: Text = "{news.headline}: {route.from.label} to {route.to.label}"
  Letters {}.remove_for(edit tx, trip_id)
  Letters {}.add(edit tx, trip_id, Letter { account_id, trip_id, subject })
}

pub fn tell(edit tx: Tx, pair: Pair, side: Side, news: News) {
  leg = pair.leg(side)
  tell_owner(edit tx, leg.owner_id, leg.trip_id, pair.route_of(side), news)
}

pub fn tell_both(edit tx: Tx, pair: Pair, news: News) {
  tell(edit tx, pair, :outbound, news)
  tell(edit tx, pair, :homeward, news)
}

// Sends the letters until the server stops. account_mail logs what's wrong with the settings.
pub fn send_letters() {
  mailer = mail_settings.mailer() catch _ { return }
  site_url = mail_settings.site_url() catch _ { return }

  // So that a trip's letter can't overtake one that a slow relay is still taking.
  one_at_a_time = jobs.Options { max_concurrent_per_owner: 1 }
  Letters {}.run_calls(
    database,
    :one_peer,
    job => send(mailer, site_url, job),
    options: one_at_a_time,
  )
}

// If this fails, it's called again later.
fn send(mailer: Mailer, site_url: Href, job: jobs.Job<Letter>) {
  letter = job.value
  member = database.members().get(letter.account_id) else return
  if member.disabled { return }
  address =
    smtp.Address.parse_international(member.name) else fail jobs.give_up(error.other("bad address"))
  link: Href = "{site_url}/trips/{letter.trip_id}"
  message = smtp.Mail {
    sender: smtp.Mailbox { name: "Sail It Back", address: mailer.sender },
    to: [smtp.Mailbox { name: "", address }],
    subject: letter.subject,
    text: "{letter.subject}.\n\nSee where your trip stands now:\n{link}\n",
  }

  jobs.require_sent(mail.try_send_smtp(mailer.relay, job.idempotency_key, message))
}
