import server/scenarios { Checkpoint, checkpoint, last_as_reply, wait }
import ./main { play }
import ./account { signed_in }
import ./office { busy_office, member_id }
import ./people
import ./swaps

fn last_mail_to(name: Str, since: Checkpoint) -> Text? {
  wait(20s)
  to_them: Text = "MAIL {name}@example.com"
  sent = since.outgoing_calls(to_them)
  if sent.is_empty() { none } else { Text(last_as_reply(sent).body.lines()[0]) }
}

test "the holder is mailed a swap, and the proposer how it ended" with scenarios {
  play(() => {
    office = busy_office()
    since = checkpoint()
    swap = office.propose(office.bo, "Venue", "Report")
    expect last_mail_to("Ann", since) == "Bo asks for your place 1, and offers place 5."
    expect last_mail_to("Bo", since) is none and last_mail_to("Cy", since) is none

    _ = office.propose(office.cy, "Survey", "Report")
    office.ann.send(office.accepting(office.ann, swap))
    expect last_mail_to("Bo", since) == "Your swap with Ann for place 1 was accepted."
    expect last_mail_to("Cy", since) == "Your swap with Ann for place 1 has lapsed."
  })
}

fn mails_to(name: Str, since: Checkpoint) -> Int {
  wait(20s)
  to_them: Text = "MAIL {name}@example.com"
  since.outgoing_calls(to_them).size
}

test "asking over and over doesn't flood the holder, or keep out anyone else's mail"
    with scenarios {
  play(() => {
    (office, since) = (busy_office(), checkpoint())
    for _ in 0..30 {
      office.bo.send(
        Server.swaps.take_back(office.id, office.propose(office.bo, "Venue", "Report"))
      )
    }

    expect mails_to("Ann", since) == 20
    _ = office.propose(office.cy, "Survey", "Report")
    expect mails_to("Ann", since) == 21
    wait(2h)
    _ = office.propose(office.bo, "Venue", "Report")
    expect mails_to("Ann", since) == 22
  })
}

test "someone whose account is disabled isn't mailed" with scenarios {
  play(() => {
    (office, since) = (busy_office(), checkpoint())
    signed_in("admin")
      .send(Server.people.set_disabled(member_id(office.sam, office.id, "Ann"), true))
    _ = office.propose(office.bo, "Venue", "Report")
    expect mails_to("Ann", since) == 0
  })
}
