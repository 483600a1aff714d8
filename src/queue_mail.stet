// A queue's mail to its managers: that a swap was proposed or has closed, that a task was put on
// hold, or that they've been put back. None can wait for them to open the page. It names no task,
// since a mail may arrive after its reader has left the queue.
import error
import json { Json }
import smtp
import time { Date }
import server/backend { Tx }
import server/jobs
import server/mail
import server/rate
import ./account { name_of }
import ./mail_settings
import ./schedule { day_text }
import ./setbacks { Setback }
import ./state { State, database }
import ./trading { Outcome, Proposal }

// This counts what one person causes to be sent to another, so a flood keeps out nobody else's
// mail.
const letters_per_pair = rate.Rate { name: "swap_mail", n: 20, per: 1h }

// Where a letter's link leads.
type Screen = swaps | list

Screen is Json

// A letter is saved until it's sent, so an earlier release may have left one that lacks the last
// two fields. Their defaults are only for reading those, which were all about swaps.
data Letter {
  to: Text,
  queue_id: Text,
  subject: Text,
  text: Text,
  actor_id: Text = "",
  screen: Screen = :swaps,
}

Letter is Json { is_saved = true }

data Letters {}

Letters is jobs.Queue {
  // Waiting letters are saved under this name, so a new one would leave them unsent.
  name = "swap_mail"
  Value = Letter
}

// This goes to the manager whose place is asked for.
pub fn tell_swap_proposed(db: State, edit tx: Tx, queue_id: Str, proposal: Proposal) {
  (wanted, offered) = (proposal.falling.place + 1, proposal.rising.place + 1)
  text = "{name_of(db, proposal.rising.owner_id)} asks for your place {wanted}, and offers place {offered}."
  post(db, edit tx, queue_id, proposal.falling.owner_id, "You have a swap to answer", text, :swaps)
}

// This goes to the proposer, unless it was their own doing.
pub fn tell_swap_closed(
  db: State,
  edit tx: Tx,
  queue_id: Str,
  proposal: Proposal,
  outcome: Outcome,
) {
  if proposal.rising.owner_id == tx.user_id { return }
  ending = match outcome {
    :accepted => "was accepted"
    :declined(_) => "was declined"
    :lapsed => "has lapsed"
    :taken_back => return
  }

  holder = name_of(db, proposal.falling.owner_id)
  text = "Your swap with {holder} for place {proposal.falling.place + 1} {ending}."
  post(db, edit tx, queue_id, proposal.rising.owner_id, "Your swap {ending}", text, :swaps)
}

// This goes to the task's manager.
pub fn tell_put_on_hold(db: State, edit tx: Tx, queue_id: Str, manager_id: Str, place: Size) {
  text = "{name_of(db, tx.user_id)} has put your task at number {place + 1} on hold."
  post(db, edit tx, queue_id, manager_id, "A task of yours is on hold", text, :list)
}

// `parties` has the manager whose tasks were changed, or both if it's a swap.
pub fn tell_put_back(
  db: State,
  edit tx: Tx,
  queue_id: Str,
  parties: [Text],
  setback: Setback,
  today: Date,
) {
  names = parties.map(id => name_of(db, id)).join(" and ")
  cause = if parties.size > 1 { "A swap between {names}" } else { name_of(db, tx.user_id) }
  text = "{cause} has put you back. {describe(setback, today)}"
  post(db, edit tx, queue_id, setback.manager_id, "You've been put back", text, :list)
}

fn describe(setback: Setback, today: Date) -> Text {
  Setback { manager_id: _, tasks, newly_late, place, from, to } = setback
  (finish, which) = if tasks == 1 {
    ("finishes", "Number {place + 1}")
  } else {
    ("finish", "The highest, number {place + 1},")
  }

  late = match newly_late {
    0 => "none has"
    1 => "1 has"
    else => "{newly_late} have"
  }

  days = "from {day_text(from, today)} to {day_text(to, today)}"
  "{tasks} of your tasks {finish} later, and {late} become late. {which} has gone {days}."
}

fn post(
  db: State,
  edit tx: Tx,
  queue_id: Str,
  manager_id: Str,
  subject: Str,
  text: Str,
  screen: Screen,
) {
  to = db.managers.get((queue_id, manager_id))?.email else return
  if tx.members.get(manager_id)?.disabled == true { return }
  letter = Letter { to, queue_id, subject, text, actor_id: tx.user_id, screen }
  Letters {}.add(edit tx, queue_id, letter)
}

// Sends the letters until the server stops.
pub fn send_letters() { Letters {}.run_calls(database, :one_peer, send) }

// If this fails, it's called again later.
fn send(job: jobs.Job<Letter>) {
  letter = job.value
  pair = "{letter.actor_id} {letter.to}"
  if job.earlier_tries == 0 and not rate.spend(letters_per_pair, pair, 1) { return }

  mailer = mail_settings.mailer()
  address =
    smtp.Address.parse_international(letter.to) else fail jobs.give_up(error.other("bad address"))
  link: Href = match letter.screen {
    :swaps => "{mail_settings.site_url()}/queues/{letter.queue_id}/swaps"
    :list => "{mail_settings.site_url()}/queues/{letter.queue_id}"
  }

  message = smtp.Mail {
    sender: smtp.Mailbox { name: "", address: mailer.sender },
    to: [smtp.Mailbox { name: "", address }],
    subject: letter.subject,
    text: "{letter.text}\n\n{link}\n",
  }

  with mail.Transport = mailer.relay {
    jobs.require_sent(mail.try_send(job.idempotency_key, message))
  }
}
