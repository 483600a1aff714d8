import json
import server/scenarios { checkpoint, move_clock }
import ./history
import ./team
import ./main { play }
import ./office { Office, busy_office, inbox, member_id, open_office }

with scenarios

test "the assistant works down the list, one task at a time" {
  play(() => {
    office = busy_office()
    expect office.start("Flights") fails e
      and e.message == "That task isn't first in the queue now."
    expect office.finish("Report") fails e and e.message == "You aren't working on that task now."
    office.start("Report")
    expect office.start("Flights") fails e and e.message == "You're already working on “Report”."
    office.finish("Report")
    expect office.order() == "Flights Survey Minutes Venue"
  })
}

test "a manager can't do the assistant's part, even for their own task" {
  play(() => {
    office = busy_office()
    (id, ann, report) = (copy office.id, copy office.ann, office.id_of("Report"))
    expect ann.send(office.starting("Report")) fails e and e.kind is :forbidden
    office.start("Report")
    expect ann.send(Server.desk.set_hours_left(id, report, 1)) fails e and e.kind is :forbidden
    expect ann.send(Server.desk.finish(id, report)) fails e and e.kind is :forbidden
  })
}

// ## Holding

// It's 11:00, and Sam has worked on Flights since 09:00.
pub fn flights_office() -> Office {
  office = open_office()
  office.add(office.ann, "Flights", 6)
  office.add(office.bo, "Report", 8)
  office.add(office.cy, "Survey", 3)
  office.start("Flights")
  move_clock(2h)
  office
}

test "a task on hold keeps its number and its time, and the assistant carries on" {
  play(() => {
    (office, since) = (flights_office(), checkpoint())
    expect office.days() == [1, 2, 3]
    office.hold("Flights", "Need passport number")
    expect office.order() == "Flights Report Survey" and office.days() == [0, 2, 2]
    expect office.entry("Flights").minutes_left == 4 * 60
    expect office.last_line() == "Sam put “Flights” on hold: Need passport number"

    expect inbox("Ann", since)
      == ["Sam has put your task at number 1 on hold. https://app.example/queues/{office.id}"]
    expect inbox("Bo", since).is_empty() and inbox("Cy", since).is_empty()
    expect since.places_reached("Flights").is_empty()
      and since.places_reached("passport").is_empty()

    expect office.start("Flights") fails e and e.message == "That task is on hold."
    expect office.start("Survey") fails e and e.message == "That task isn't first in the queue now."
    expect office.finish("Flights") fails e and e.message == "You aren't working on that task now."
    office.start("Report")
    expect office.sam.send(
      Server.desk.set_hours_left(office.id, office.id_of("Flights"), 1)
    ) fails e and e.message == "You aren't working on that task now."
  })
}

test "a hold is the assistant's, is of the current task, and needs a reason" {
  play(() => {
    office = open_office()
    office.add(office.ann, "A", 1)
    office.add(office.bo, "B", 1)
    (before, line, since) = (office.entries(), office.last_line(), checkpoint())
    expect office.ann.send(office.holding("A")) fails e and e.kind is :forbidden
    expect office.hold("B") fails e and e.message == "That task isn't first in the queue now."
    for reason in ["", " ", "é".repeat(201)] {
      body =
        json.fill(`{"queue_id": ?, "task_id": ?, "reason": ?}`, office.id, before[0].id, reason)
      expect office.sam.post("/_calls/desk/hold", body).contains("Give a reason of up to 200")
    }

    expect office.entries() == before and office.last_line() == line
    expect inbox("Ann", since).is_empty()

    office.hold("A", "é".repeat(200))
    expect office.hold("A") fails e and e.message == "That task is on hold."
  })
}

test "any task but the one being worked on can go, and that can't be held once its manager has" {
  play(() => {
    office = open_office()
    Office { id, sam, ann, bo, cy } = office
    for (manager, title) in [(ann, "A"), (bo, "B"), (bo, "C"), (cy, "D")] {
      office.add(manager, title, 2)
    }

    office.start("A")
    office.hold("A")
    office.hold("B")
    office.start("C")
    expect office.hold("D") fails e and e.message == "You're already working on “C”."
    expect bo.send(office.withdrawing("C")) fails e and e.message.contains("can't be withdrawn")
    ann.send(office.withdrawing("A"))
    expect sam.send(Server.history.finished(id)).is_empty()

    sam.send(Server.team.remove(id, member_id(sam, id, "Bo")))
    expect office.order() == "C D" and office.entry("C").is_worked_on
    if each(false, true) { bo.send(Server.team.ask_to_join(id)) }
    expect office.hold("C") fails e and e.message.contains("manager has left")
    office.finish("C")
    expect sam.send(Server.history.finished(id)).map(it => copy it.title) == ["C"]
  })
}
