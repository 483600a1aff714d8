import server/scenarios
import ./main { play }
import ./office { busy_office }

with scenarios

test "the assistant works down the list, one task at a time" {
  play(() => {
    office = busy_office()
    expect office.start("Flights") fails e
      and e.message == "That task isn't first in the queue now."
    expect office.finish("Report") fails e and e.message == "You aren't working on that task now."
    office.start("Report")
    expect office.start("Flights") fails e and e.message == "You're already working on “Report”."
    office.finish("Report")
    expect office.order() == "Flights Survey Minutes Venue"
  })
}

test "a manager can't do the assistant's part, even for their own task" {
  play(() => {
    office = busy_office()
    (id, ann, report) = (copy office.id, copy office.ann, office.id_of("Report"))
    expect ann.send(office.starting("Report")) fails e and e.kind is :forbidden
    office.start("Report")
    expect ann.send(Server.desk.set_hours_left(id, report, 1)) fails e and e.kind is :forbidden
    expect ann.send(Server.desk.finish(id, report)) fails e and e.kind is :forbidden
  })
}
