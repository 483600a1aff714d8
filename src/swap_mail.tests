import server/scenarios { Checkpoint, checkpoint, last_as_reply, wait }
import ./main { play }
import ./office { busy_office }

fn last_mail_to(name: Str, since: Checkpoint) -> Text? {
  wait(20s)
  to_them: Text = "MAIL {name}@example.com"
  sent = since.outgoing_calls(to_them)
  if sent.is_empty() { none } else { Text(last_as_reply(sent).body.lines()[0]) }
}

test "the holder is mailed a swap, and the proposer how it ended" with scenarios {
  play(() => {
    office = busy_office()
    since = checkpoint()
    swap = office.propose(office.bo, "Venue", "Report")
    expect last_mail_to("Ann", since) == "Bo asks for your place 1, and offers place 5."
    expect last_mail_to("Bo", since) is none and last_mail_to("Cy", since) is none

    _ = office.propose(office.cy, "Survey", "Report")
    office.ann.send(office.accepting(office.ann, swap))
    expect last_mail_to("Bo", since) == "Your swap with Ann for place 1 was accepted."
    expect last_mail_to("Cy", since) == "Your swap with Ann for place 1 has lapsed."
  })
}
