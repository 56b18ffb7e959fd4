// Tells a client that a report has been issued. The mail has only a link, since the figures are for
// someone who has signed in.
import error
import json { Json }
import smtp
import server/backend { Tx }
import server/jobs
import server/mail
import ./mail_settings { Mailer }
import ./state { database }

data Notice { address: Text, voyage_id: Text, number: Int }

Notice is Json { is_saved = true }

data Notices {}

Notices is jobs.Queue {
  name = "report_notices"
  Value = Notice
}

// This is saved in the same change as the report, so a crash can't lose it.
pub fn queue(edit tx: Tx, client_id: Str, voyage_id: Str, number: Int) {
  client = tx.members.get(client_id) else return
  if client.disabled { return }
  Notices {}.add(edit tx, client_id, Notice { address: client.name, voyage_id, number })
}

// Runs until the server stops. account_mail.stet logs what's wrong with the settings.
pub fn send_queued() {
  (mailer, site_url) = (mail_settings.mailer(), mail_settings.site_url()) catch _ { return }
  Notices {}.run_calls(database, :one_peer, job => send(mailer, site_url, job))
}

fn send(mailer: Mailer, site_url: Href, job: jobs.Job<Notice>) {
  notice = job.value
  address = smtp.Address.parse_international(notice.address)
    else fail jobs.give_up(error.other("bad address"))
  link: Href = "{site_url}/voyages/{notice.voyage_id}/reports/{notice.number}"
  message = smtp.Mail {
    sender: smtp.Mailbox { name: "Good Weather Days", address: mailer.sender },
    to: [smtp.Mailbox { name: "", address }],
    subject: "Your speed report is ready",
    text: "We've issued a report on one of your voyages. Sign in to read it:\n\n{link}\n",
  }

  jobs.require_sent(mail.try_send_smtp(mailer.relay, job.idempotency_key, message))
}
