import calls { Edit }
import test_tabs { css }
import time { Date }
import server/saved_state
import server/scenarios { checkpoint, wait }
import ./account { signed_in }
import ./hours
import ./main { play }
import ./office { Office, inbox, member_id, open_office, put_back_subject }
import ./people
import ./places
import ./schedule { march, off_in_march }
import ./state { Manager, sample_state }
import ./work { Details }

with scenarios

test "a manager is told when a place that she gave up is filled with more work" with test_tabs {
  play(() => {
    office = open_office()
    pack = Details { title: "Board pack", hours: 4, needed_by: march(5) }
    _ = office.ann.send(Server.places.add(office.id, pack))
    office.add(office.bo, "Call", 0.25)
    office.ann.send(office.accepting(office.ann, office.propose(office.bo, "Call", "Board pack")))
    expect office.last_line() == "Ann agreed to swap “Call” (2) with “Board pack” (1)"
    wait(20s)  // for the swap's own mail

    since = checkpoint()
    office.revise("Call", it => { it.hours = 200 })
    expect office.entry("Call").details.hours == 200
    expect inbox("Ann", since) == [
      office.mail(
        put_back_subject,
        "Bo has put you back. 1 of your tasks finishes later, and 1 has become late. Number 2 has gone from 1 March to 5 April.",
      ),
    ]
    expect since.places_reached("Board pack").is_empty() and since.places_reached("Call").is_empty()
    expect office.ann.open_tab("/queues/{office.id}/history").texts(css(".activity p")).first()
      == "Bo changed “Call” from 0.25 h to 200 h, which put back Ann (1 task)"
  })
}

test "a task that finishes later on the same day isn't put back" {
  play(() => {
    (office, since) = (open_office(), checkpoint())
    office.add(office.bo, "Call", 1)
    office.add(office.ann, "Report", 4)
    office.revise("Call", it => { it.hours = 4 })
    expect office.last_line() == "Bo changed “Call” from 1 h to 4 h"

    office.revise("Call", it => { it.hours = 4.25 })
    expect office.last_line() == "Bo changed “Call” from 4 h to 4.25 h, which put back Ann (1 task)"
    expect inbox("Ann", since) == [
      office.mail(
        put_back_subject,
        "Bo has put you back. 1 of your tasks finishes later, and none has become late. Number 2 has gone from 1 March to 2 March.",
      ),
    ]
  })
}

fn office_of_five_tasks() -> Office {
  office = open_office()
  office.add(office.bo, "A", 1)
  office.add(office.ann, "B", 2)
  office.add(office.cy, "C", 2)
  office.add(office.ann, "D", 2)
  office.add(office.bo, "E", 16)
  office
}

const line_for_drag = "Bo rearranged their own places, which put back Ann (2 tasks) and Cy (1 task)"

test "a drag tells each manager whom it puts back, once, and dragging back tells nobody" {
  play(() => {
    (office, since) = (office_of_five_tasks(), checkpoint())
    office.bo.send(office.rearranging(["E", "A"]))
    expect office.last_line() == line_for_drag
    office.bo.send(office.rearranging(["A", "E"]))
    expect office.last_line() == "Bo rearranged their own places"

    expect inbox("Ann", since) == [
      office.mail(
        put_back_subject,
        "Bo has put you back. 2 of your tasks finish later, and none has become late. The highest, number 2, has gone from 1 March to 3 March.",
      ),
    ]
    expect inbox("Cy", since) == [
      office.mail(
        put_back_subject,
        "Bo has put you back. 1 of your tasks finishes later, and none has become late. Number 3 has gone from 1 March to 3 March.",
      ),
    ]
    expect inbox("Bo", since).is_empty()
  })
}

test "a swap tells those between its tasks once it's accepted, and not its two parties" {
  play(() => {
    (office, since) = (open_office(), checkpoint())
    office.add(office.ann, "A", 1)
    office.add(office.cy, "B", 2)
    office.add(office.bo, "C", 16)
    swap = office.propose(office.bo, "C", "A")
    expect inbox("Cy", since).is_empty()

    office.ann.send(office.accepting(office.ann, swap))
    expect office.last_line()
      == "Ann agreed to swap “C” (3) with “A” (1), which put back Cy (1 task)"
    expect inbox("Cy", since) == [
      office.mail(
        put_back_subject,
        "A swap between Bo and Ann has put you back. 1 of your tasks finishes later, and none has become late. Number 2 has gone from 1 March to 3 March.",
      ),
    ]

    expect inbox("Ann", since) == [
      office.mail(
        "You have a swap to answer",
        "Bo asks for your place 1, and offers place 3.",
        "/swaps",
      ),
    ]
    expect inbox("Bo", since) == [
      office.mail(
        "Your swap was accepted",
        "Your swap with Ann for place 1 was accepted.",
        "/swaps",
      ),
    ]
  })
}

test "a disabled manager is named but not mailed, and a day off tells nobody" {
  play(() => {
    (office, since) = (office_of_five_tasks(), checkpoint())
    signed_in("admin")
      .send(Server.people.set_disabled(member_id(office.sam, office.id, "Cy"), true))
    office.bo.send(office.rearranging(["E", "A"]))
    expect office.last_line() == line_for_drag

    office.sam.send(Server.hours.add_time_off(office.id, off_in_march(2, 2)))
    expect office.last_line() == "Sam added days off"
    expect ["Ann", "Bo", "Cy"].map(name => inbox(name, since).size) == [1, 0, 0]
  })
}

test "a mail counts only the tasks that this change made later, and late" {
  play(() => {
    (office, since) = (open_office(), checkpoint())
    office.add(office.ann, "Ahead", 7)
    office.add(office.bo, "Call", 1)

    // They go from 2 March to 3 March, so the first was late already and the last still isn't.
    for day in [1, 2, 2, 3] {
      due = Details { title: "Due", hours: 1, needed_by: march(day) }
      _ = office.ann.send(Server.places.add(office.id, due))
    }

    office.revise("Call", it => { it.hours = 9 })
    expect inbox("Ann", since) == [
      office.mail(
        put_back_subject,
        "Bo has put you back. 4 of your tasks finish later, and 2 have become late. The highest, number 3, has gone from 2 March to 3 March.",
      ),
    ]
  })
}

test "nobody is told of a delay that only came of time passing" {
  play(() => {
    (office, since) = (office_of_five_tasks(), checkpoint())
    wait(24h)
    _ = signed_in("Bo").send(office.revising("A", it => { it.hours = 2 }))
    expect office.last_line() == "Bo changed “A” from 1 h to 2 h" and inbox("Ann", since).is_empty()
  })
}

test "a day in another year is given with its year" {
  expect schedule.day_text(Date.of(2028, 1, 5) else never, march(1)) == "5 January 2028"
}

test "one edit can put back 199 managers, and each gets a letter" {
  var db = sample_state(), ids = List<Text>()
  details = Details { title: "Work", hours: 8 }
  for i in 0..lineup.max_tasks {
    db.managers.put(("q", "{i}"), Manager { email: "{i}@example.com", is_let_in: true })
    var adding = saved_state.fake_tx("{i}", Moment.epoch() + 1ms * i)
    ids.push(places.add(edit db, edit adding, "q", details))
  }

  var after = copy db, tx = saved_state.fake_tx("0", Moment.epoch() + 1s)
  _ = places.revise(edit after, edit tx, "q", ids[0], Edit.of(details, Details {
    ..details,
    hours: 9,
  }))

  saved_state.run_rules(db, after, edit tx)
  expect tx.broken_rule is none and queue_mail.letters_added(tx, "q") == 199
}
