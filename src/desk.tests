import calls { Edit }
import json
import tasks
import server/scenarios { checkpoint, kill, move_clock, wait }
import ./account { signed_in }
import ./history
import ./hours
import ./lineup { no_longer_next, order_has_changed }
import ./schedule { off_in_march }
import ./swap_lists
import ./team
import ./main { play }
import ./office {
  Office, abc_office, busy_office, flights_office, inbox, member_id, open_office, put_back_subject,
}
import ./board

with scenarios

test "the assistant works down the list, one task at a time" {
  play(() => {
    office = busy_office()
    expect office.start("Flights") fails e
      and e.message == "That task isn't first in the queue now."
    expect office.finish("Report") fails e and e.message == "You aren't working on that task now."
    office.start("Report")
    expect office.start("Flights") fails e and e.message == "You're already working on “Report”."
    office.finish("Report")
    expect office.order() == "Flights Survey Minutes Venue"
  })
}

test "a manager can't do the assistant's part, even for their own task" {
  play(() => {
    office = busy_office()
    (id, ann, report) = (copy office.id, copy office.ann, office.id_of("Report"))
    expect ann.send(office.starting("Report")) fails e and e.kind is :forbidden
    office.start("Report")
    expect ann.send(Server.desk.set_hours_left(id, report, 1)) fails e and e.kind is :forbidden
    expect ann.send(Server.desk.finish(id, report)) fails e and e.kind is :forbidden
  })
}

// ## Holding

test "a task on hold keeps its number and its time, and the assistant carries on" {
  play(() => {
    (office, since) = (flights_office(), checkpoint())
    expect office.days() == [1, 2, 3]
    office.hold("Flights", "Need passport number")
    expect office.order() == "Flights Report Survey" and office.days() == [0, 2, 2]
    expect office.entry("Flights").minutes_left == 4 * 60
    expect office.last_line() == "Sam put “Flights” on hold: Need passport number"

    expect inbox("Ann", since)
      == [office.mail("A task of yours is on hold", "Sam has put your task at number 1 on hold.")]
    expect inbox("Bo", since).is_empty() and inbox("Cy", since).is_empty()
    expect since.places_reached("Flights").is_empty()
      and since.places_reached("passport").is_empty()

    expect office.start("Flights") fails e and e.message == "That task is on hold."
    expect office.start("Survey") fails e and e.message == "That task isn't first in the queue now."
    expect office.finish("Flights") fails e and e.message == "You aren't working on that task now."
    office.start("Report")
    expect office.sam.send(
      Server.desk.set_hours_left(office.id, office.id_of("Flights"), 1)
    ) fails e and e.message == "You aren't working on that task now."
  })
}

test "a hold is the assistant's, is of the current task, and needs a reason" {
  play(() => {
    office = open_office()
    office.add(office.ann, "A", 1)
    office.add(office.bo, "B", 1)
    (before, line, since) = (office.entries(), office.last_line(), checkpoint())
    expect office.ann.send(office.holding("A")) fails e and e.kind is :forbidden
    expect office.hold("B") fails e and e.message == "That task isn't first in the queue now."
    expect office.ann.send(office.releasing("A")) fails e
      and e.message == "That task isn't on hold."
    for reason in ["", " ", "é".repeat(201)] {
      body =
        json.fill(`{"queue_id": ?, "task_id": ?, "reason": ?}`, office.id, before[0].id, reason)
      expect office.sam.post("/_calls/desk/hold", body).contains("Give a reason of up to 200")
    }

    expect office.entries() == before and office.last_line() == line
    expect inbox("Ann", since).is_empty()

    office.hold("A", "é".repeat(200))
    expect office.hold("A") fails e and e.message == "That task is on hold."
  })
}

test "any task but the one being worked on can go, and that can't be held once its manager has" {
  play(() => {
    office = open_office()
    Office { id, sam, ann, bo, cy } = office
    for (manager, title) in [(ann, "A"), (bo, "B"), (bo, "C"), (cy, "D")] {
      office.add(manager, title, 2)
    }

    office.start("A")
    office.hold("A")
    office.hold("B")
    office.start("C")
    expect office.hold("D") fails e and e.message == "You're already working on “C”."
    expect bo.send(office.withdrawing("C")) fails e and e.message.contains("can't be withdrawn")
    ann.send(office.withdrawing("A"))
    expect sam.send(Server.history.finished(id)).is_empty()

    sam.send(Server.team.remove(id, member_id(sam, id, "Bo")))
    expect office.order() == "C D" and office.entry("C").is_worked_on
    if each(false, true) { bo.send(Server.team.ask_to_join(id)) }
    expect office.hold("C") fails e and e.message.contains("manager has left")
    office.finish("C")
    expect sam.send(Server.history.finished(id)).map(it => copy it.title) == ["C"]
  })
}

// ## Releasing

test "a released task waits for the one being worked on, and goes on from where it was" {
  play(() => {
    office = flights_office()
    office.hold("Flights")
    office.start("Report")
    wait(20s)  // for the hold's own mail
    move_clock(4h)

    since = checkpoint()
    expect office.bo.send(office.releasing("Flights")) fails e and e.kind is :forbidden
    office.ann.send(office.releasing("Flights"))
    expect office.entry("Report").is_worked_on and office.days() == [2, 2, 3]
    expect office.last_line() == "Ann released “Flights”, which put back Cy (1 task)"
    expect inbox("Cy", since) == [
      office.mail(
        put_back_subject,
        "Ann has put you back. 1 of your tasks finishes later, and none has become late. Number 3 has gone from 2 March to 3 March.",
      ),
    ]
    expect ["Ann", "Bo", "Sam"].all(name => inbox(name, since).is_empty())
    expect office.start("Flights") fails e and e.message == "You're already working on “Report”."

    move_clock(20h)
    office.finish("Report")
    expect office.order() == "Flights Survey"
    expect office.start("Survey") fails _
    office.start("Flights")
    expect office.entry("Flights").minutes_left == 4 * 60
  })
}

test "the assistant's release puts a manager back, in the assistant's name" {
  play(() => {
    office = open_office()
    office.add(office.ann, "A", 16)
    office.add(office.bo, "B", 2)
    office.add(office.cy, "C", 1)
    since = checkpoint()
    office.hold("A")
    office.start("B")
    office.sam.send(office.releasing("A"))
    expect office.days() == [3, 1, 3]
    expect office.last_line() == "Sam released “A”, which put back Cy (1 task)"
    expect inbox("Cy", since) == [
      office.mail(
        put_back_subject,
        "Sam has put you back. 1 of your tasks finishes later, and none has become late. Number 3 has gone from 1 March to 3 March.",
      ),
    ]
    expect inbox("Ann", since).size == 1 and inbox("Bo", since).is_empty()

    office.ann.send(office.withdrawing("A"))
    expect office.order() == "B C" and office.entry("B").is_worked_on and office.days() == [1, 1]
  })
}

test "a hold lapses its own task's swaps, and drags and other swaps pass over it" {
  play(() => {
    office = open_office()
    Office { id, ann, bo, cy, .. } = office
    office.add(ann, "A", 4)
    office.add(bo, "B", 8)
    office.add(cy, "C", 2)
    office.add(ann, "D", 1)
    office.add(ann, "E", 1)
    office.add(bo, "F", 1)
    (bos, cys) = (office.propose(bo, "F", "A"), office.propose(cy, "C", "B"))
    from_old_screen = office.accepting(bo, cys)
    office.hold("A")
    expect bo.send(Server.swap_lists.past(id)).map(it => (copy it.id, copy it.outcome))
      == [(bos, :lapsed)]
    expect office.propose(bo, "F", "A") fails e and e.message.contains("on hold")
    expect office.propose(cy, "C", "A") fails e and e.message.contains("on hold")

    [still_open] = office.open_swaps(bo) else never
    expect [still_open.effect.falling, still_open.effect.rising].map(
      it => "{it.title} {it.before.finishes?.day else 0} {it.after.finishes?.day else 0}"
    ) == ["B 1 2", "C 2 1"]
    expect bo.send(from_old_screen) fails e and e.message.contains("Have another look")
    bo.send(office.accepting(bo, cys))

    ann.send(office.rearranging(["E", "D"]))
    expect office.order() == "A C B E D F"
    expect ann.send(office.rearranging(each(["E", "A", "D"], ["D", "A", "E"]))) fails e
      and e.message.contains("on hold")
    ann.send(office.releasing("A"))
    ann.send(office.rearranging(["E", "A", "D"]))
    expect office.order() == "E C B A D F"
  })
}

fn expect_fixed(office: Office) {
  expect office.ann.send(office.revising("A", it => { it.hours = 2 })) fails e
    and e.message.contains("been started")
  expect office.ann.send(office.rearranging(["C", "A"])) fails e and e.message == order_has_changed
  expect office.propose(office.bo, "B", "A") fails e and e.message.contains("been started")
}

test "a task on hold keeps its time through new hours, days off and a restart, and stays fixed" {
  (estimate, kept) = each((Hours.units(600), 4 * 60), (Hours.units(100), 15))
  play(() => {
    var office = open_office()
    office.add(office.ann, "A", estimate)
    office.add(office.bo, "B", 1)
    office.add(office.ann, "C", 1)
    office.start("A")
    move_clock(2h)
    office.hold("A")

    move_clock(1h)
    office.change_week(it => { it.ends_at.hour = 13 })
    office.sam.send(Server.hours.add_time_off(office.id, off_in_march(1, 1)))
    kill()
    scenarios.start([])

    move_clock(165h)
    office = Office { ..office, sam: signed_in("Sam"), ann: signed_in("Ann"), bo: signed_in("Bo") }
    expect_fixed(office)
    office.ann.send(office.releasing("A"))
    expect office.entry("A").minutes_left == kept and office.days()[0] == 8
    expect_fixed(office)
    office.start("A")
    expect office.entry("A").minutes_left == kept
  })
}

test "when the assistant and its manager release a task at once, it's released once" {
  play(() => {
    office = flights_office()
    office.hold("Flights")
    (people, releasing) = ([office.sam, office.ann], office.releasing("Flights"))
    simulate(only: [], () => {
      are_saved = tasks.map_index(2, i => people[i].post_call(releasing).status() < 300)
      expect are_saved[0] != are_saved[1]
      lines = office.sam.send(Server.history.activity(office.id, "")).happenings
      expect lines.count(it => it.text.starts_with("released")) == 1
    })
  })
}

// ## Finishing one task and starting the next

test "one request finishes a task and starts the next, at the same moment" {
  play(() => {
    office = flights_office()
    move_clock(4h)
    office.finish_and_start("Flights", "Report")
    expect office.done() == ["Flights"] and office.worked_on() == "Report"
    expect office.order() == "Report Survey" and office.days() == [2, 3]
    expect office.lines()[..2] == ["Sam started “Report”", "Sam finished “Flights”"]

    started_at = office.sam.send(Server.board.show(office.id)).started_at else never
    expect "{started_at}".starts_with("2027-03-01T15:00")
    lines = office.sam.send(Server.history.activity(office.id, "")).happenings
    expect lines[0].at == started_at and lines[1].at == started_at
    move_clock(2h)
    expect office.entry("Report").minutes_left == 6 * 60
  })
}

test "only the assistant can, and only from the task being worked on to the next" {
  play(() => {
    office = abc_office()
    (entries, lines) = (office.entries(), office.lines())
    expect office.ann.send(office.finishing_and_starting("A", "B")) fails e and e.kind is :forbidden
    expect office.finish_and_start("A", each("A", "C")) fails e and e.message == no_longer_next
    expect office.finish_and_start("B", "C") fails e
      and e.message == "You aren't working on that task now."
    expect office.entries() == entries and office.lines() == lines and office.done().is_empty()
  })
}

test "a released task above keeps its turn, so no task is started with the finish" {
  play(() => {
    office = abc_office()
    office.hold("A")
    office.start("B")
    from_old_screen = office.finishing_and_starting("B", "C")
    office.ann.send(office.releasing("A"))
    expect office.sam.send(from_old_screen) fails e and e.message == no_longer_next
    expect office.finish_and_start("B", "A") fails e and e.message == no_longer_next
    expect office.worked_on() == "B" and office.done().is_empty()
  })
}

test "the swaps lapse, and each proposer is mailed once" {
  play(() => {
    office = abc_office()
    Office { id, bo, cy, .. } = office
    swap_id = office.propose(cy, "C", "B")
    (accepting, since) = (office.accepting(bo, swap_id), checkpoint())
    office.finish_and_start("A", "B")
    expect cy.send(Server.swap_lists.past(id)).map(it => (copy it.id, copy it.outcome))
      == [(swap_id, :lapsed)]
    expect inbox("Cy", since) == [
      office.mail("Your swap has lapsed", "Your swap with Bo for place 2 has lapsed.", "/swaps"),
    ]
    expect bo.send(accepting) fails e and e.message.starts_with("That swap has lapsed")
    expect office.order() == "B C"
  })
}

test "of two such requests at once, one finishes a task" {
  play(() => {
    office = abc_office()
    finishing_and_starting = office.finishing_and_starting("A", "B")
    simulate(only: [], () => {
      are_saved =
        tasks.map_index(2, _ => office.sam.post_call(finishing_and_starting).status() < 300)
      expect are_saved[0] != are_saved[1]
      expect office.done() == ["A"] and office.worked_on() == "B"
    })
  })
}

test "when it races an edit of the next task, just one of them is saved" {
  play(() => {
    office = abc_office()
    (finishing_and_starting, revising) =
      (office.finishing_and_starting("A", "B"), office.revising("B", it => { it.hours = 5 }))
    simulate(only: [], () => {
      are_saved = tasks.map_index(2, i => {
        reply = if i == 0 {
          office.sam.post_call(finishing_and_starting)
        } else {
          office.bo.post_call(revising)
        }

        reply.status() < 300
      })

      expect are_saved[0] != are_saved[1]
      expect (office.done().size, office.worked_on(), office.entry("B").minutes_left)
        == if are_saved[0] { (1, "B", 60) } else { (0, "A", 300) }
    })
  })
}

test "a crash leaves both things done or neither, and sending it again does them once" {
  play(() => {
    office = abc_office()
    (same_call, finishing_and_starting) =
      (office.sam.with_header("idempotency-key", "k1"), office.finishing_and_starting("A", "B"))
    _ = simulate(() => same_call.post_call(finishing_and_starting))
    expect (office.done().size, office.worked_on()) is (0, some("A")) | (1, some("B"))
    same_call.send(finishing_and_starting)
    expect office.done() == ["A"] and office.worked_on() == "B"
  })
}
