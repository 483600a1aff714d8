// Mail that tells a manager of a swap. A swap can lapse within hours, so it can't wait for them to
// open the page. It names no task, since a mail may arrive after its reader has left the queue.
import error
import json { Json }
import smtp
import server/backend { Tx }
import server/jobs
import server/mail
import ./account { name_of }
import ./mail_settings
import ./state { State, database }
import ./trading { Outcome, Proposal }

data Letter { to: Text, queue_id: Text, subject: Text, text: Text }

Letter is Json { is_saved = true }

data Letters {}

Letters is jobs.Queue {
  name = "swap_mail"
  Value = Letter
}

pub fn tell_holder(db: State, edit tx: Tx, queue_id: Str, proposal: Proposal) {
  to = db.managers.get((queue_id, proposal.falling.owner_id))?.email else return
  (wanted, offered) = (proposal.falling.place + 1, proposal.rising.place + 1)
  text = "{name_of(db, proposal.rising.owner_id)} asks for your place {wanted}, and offers place {offered}."
  Letters {}.add(edit tx, queue_id, Letter {
    to,
    queue_id,
    subject: "You have a swap to answer",
    text,
  })
}

pub fn tell_proposer(db: State, edit tx: Tx, queue_id: Str, proposal: Proposal, outcome: Outcome) {
  if proposal.rising.owner_id == tx.user_id { return }
  to = db.managers.get((queue_id, proposal.rising.owner_id))?.email else return
  ending = match outcome {
    :accepted => "was accepted"
    :declined(_) => "was declined"
    :lapsed => "has lapsed"
    :taken_back => return
  }

  holder = name_of(db, proposal.falling.owner_id)
  text = "Your swap with {holder} for place {proposal.falling.place + 1} {ending}."
  Letters {}.add(edit tx, queue_id, Letter { to, queue_id, subject: "Your swap {ending}", text })
}

// Sends the letters until the server stops.
pub fn send_letters() { Letters {}.run_calls(database, :one_peer, send) }

// If this fails, it's called again later.
fn send(job: jobs.Job<Letter>) {
  (letter, mailer) = (job.value, mail_settings.mailer())
  address =
    smtp.Address.parse_international(letter.to) else fail jobs.give_up(error.other("bad address"))
  link: Href = "{mail_settings.site_url()}/queues/{letter.queue_id}/swaps"
  message = smtp.Mail {
    sender: smtp.Mailbox { name: "", address: mailer.sender },
    to: [smtp.Mailbox { name: "", address }],
    subject: letter.subject,
    text: "{letter.text}\n\n{link}\n",
  }

  with mail.Transport = mailer.relay {
    jobs.require_sent(mail.try_send(job.idempotency_key, message))
  }
}
