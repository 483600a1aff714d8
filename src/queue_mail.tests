import server/scenarios { checkpoint, wait }
import ./main { play }
import ./account { signed_in }
import ./office { Office, busy_office, inbox, member_id, open_office, put_back_subject }
import ./people
import ./swaps
import ./team
import ./work { Hours }

test "the holder is mailed a swap, and the proposer how it ended" with scenarios {
  play(() => {
    office = busy_office()
    since = checkpoint()
    swap = office.propose(office.bo, "Venue", "Report")
    expect inbox("Ann", since) == [
      office.mail(
        "You have a swap to answer",
        "Bo asks for your place 1, and offers place 5.",
        "/swaps",
      ),
    ]
    expect inbox("Bo", since).is_empty() and inbox("Cy", since).is_empty()

    _ = office.propose(office.cy, "Survey", "Report")
    office.ann.send(office.accepting(office.ann, swap))
    expect inbox("Bo", since) == [
      office.mail(
        "Your swap was accepted",
        "Your swap with Ann for place 1 was accepted.",
        "/swaps",
      ),
    ]
    expect inbox("Cy", since).sorted_by(it => copy it.text) == [
      office.mail(
        put_back_subject,
        "A swap between Bo and Ann has put you back. 1 of your tasks finishes later, and none has become late. Number 3 has gone from 3 March to 5 March.",
      ),
      office.mail("Your swap has lapsed", "Your swap with Ann for place 1 has lapsed.", "/swaps"),
    ]
  })
}

test "each mail has its subject, and only one about a swap links to Swaps" with scenarios {
  play(() => {
    (office, since) = (open_office(), checkpoint())
    office.add(office.ann, "A", 16)
    office.add(office.bo, "B", 2)
    office.ann.send(Server.swaps.decline(office.id, office.propose(office.bo, "B", "A"), ""))
    wait(20s)  // so that the mails arrive in order
    office.hold("A")
    office.ann.send(office.releasing("A"))

    expect inbox("Ann", since) == [
      office.mail(
        "You have a swap to answer",
        "Bo asks for your place 1, and offers place 2.",
        "/swaps",
      ),
      office.mail("A task of yours is on hold", "Sam has put your task at number 1 on hold."),
    ]
    expect inbox("Bo", since) == [
      office.mail(
        "Your swap was declined",
        "Your swap with Ann for place 1 was declined.",
        "/swaps",
      ),
      office.mail(
        "You've been put back",
        "Ann has put you back. 1 of your tasks finishes later, and none has become late. Number 2 has gone from 1 March to 3 March.",
      ),
    ]
  })
}

test "asking over and over doesn't flood the holder, or keep out anyone else's mail"
    with scenarios {
  play(() => {
    (office, since) = (busy_office(), checkpoint())
    for _ in 0..30 {
      office.bo.send(
        Server.swaps.take_back(office.id, office.propose(office.bo, "Venue", "Report"))
      )
    }

    expect inbox("Ann", since).size == 20
    _ = office.propose(office.cy, "Survey", "Report")
    expect inbox("Ann", since).size == 21
    wait(2h)
    _ = office.propose(office.bo, "Venue", "Report")
    expect inbox("Ann", since).size == 22
  })
}

test "someone whose account is disabled isn't mailed" with scenarios {
  play(() => {
    (office, since) = (busy_office(), checkpoint())
    signed_in("admin")
      .send(Server.people.set_disabled(member_id(office.sam, office.id, "Ann"), true))
    _ = office.propose(office.bo, "Venue", "Report")
    expect inbox("Ann", since).size == 0
  })
}

test "a letter that an earlier release left waiting is still found and read" {
  expect Letters.name == "swap_mail"
  saved = `{"to": "ann@example.com", "queue_id": "q", "subject": "A swap", "text": "Hello."}`
  letter = json.decode_saved<Letter>(saved)
  expect letter.text == "Hello." and letter.actor_id == "" and letter.screen is :swaps
}

// ## Each kind of letter

fn each_answer() -> Outcome { each(Outcome.accepted, :declined(""), :lapsed) }

// Ann and Bo each add a task, and Bo asks for Ann's place.
fn ask(office: Office, round: Int) -> Text {
  office.add(office.ann, "Ann {round}", 1)
  office.add(office.bo, "Bo {round}", 1)
  office.propose(office.bo, "Bo {round}", "Ann {round}")
}

fn answer(office: Office, round: Int, swap_id: Str, outcome: Outcome) {
  office.ann.send(match outcome {
    :accepted => office.accepting(office.ann, swap_id)
    :declined(reply) => Server.swaps.decline(office.id, swap_id, reply)
    else => office.withdrawing("Ann {round}")
  })
}

test "one person causes at most 20 mails to another in an hour, of any kind" with scenarios {
  play(() => {
    (office, since, outcome) = (open_office(), checkpoint(), each_answer())
    for round in 0..22 { answer(office, round, ask(office, round), outcome) }
    expect inbox("Ann", since).size == 20 and inbox("Bo", since).size == 20
  })
}

test "a proposer is only mailed while they can open the queue" with scenarios {
  play(() => {
    (office, since) = (open_office(), checkpoint())
    (swap_id, bo_id) = (ask(office, 0), member_id(office.sam, office.id, "Bo"))
    if each(true, false) {
      office.sam.send(Server.team.remove(office.id, bo_id))
    } else {
      signed_in("admin").send(Server.people.set_disabled(bo_id, each(true, false)))
      answer(office, 0, swap_id, each_answer())
    }

    can_open = office.bo.post_call(Server.team.list(office.id)).status() == 200
    expect inbox("Bo", since).size == if can_open { 1 } else { 0 }
  })
}

test "being put back shares that limit, which for a swap is its holder's" with scenarios {
  play(() => {
    (office, since) = (open_office(), checkpoint())
    office.add(office.ann, "A", 1)
    office.add(office.cy, "B", 1)
    office.add(office.bo, "C", 200)
    for _ in 0..10 {
      office.cy.send(Server.swaps.take_back(office.id, office.propose(office.cy, "B", "A")))
      office.ann.send(Server.swaps.decline(office.id, office.propose(office.cy, "B", "A"), ""))
    }

    for day in 1..=11 {
      office.revise("A", it => { it.hours = Hours.units(day * 800) })
    }

    expect inbox("Cy", since).size == 20

    office.ann.send(office.accepting(office.ann, office.propose(office.bo, "C", "A")))
    expect office.last_line().ends_with("which put back Cy (1 task)")
    expect inbox("Cy", since).size == 20

    for hours in [Hours.units(100), 200] {
      office.revise("C", it => { it.hours = hours })
    }

    expect inbox("Cy", since).size == 21
  })
}

test "a hold's mail shares that limit, and isn't written to a disabled account" with scenarios {
  play(() => {
    (office, since, is_disabled) = (open_office(), checkpoint(), each(false, true))
    office.add(office.ann, "A", 1)
    ann_id = member_id(office.sam, office.id, "Ann")
    signed_in("admin").send(Server.people.set_disabled(ann_id, is_disabled))
    for _ in 0..22 {
      office.hold("A")
      office.sam.send(office.releasing("A"))
    }

    expect inbox("Ann", since).size == if is_disabled { 0 } else { 20 }
  })
}

pub fn letters_added(tx: Tx, queue_id: Str) -> Int { Letters {}.count_for(tx, queue_id) }
