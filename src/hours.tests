import test_tabs { css }
import server/scenarios { wait }
import ./main { play }
import ./office { Office, busy_office, open_office }

with scenarios

fn finishing_days(office: Office) -> List<Int> { office.entries().map(it => Int(it.finishes.day)) }

// At five hours a day, the tasks end on working days 2, 4, 5, 5 and 9.
test "the finishing days follow the assistant's week and days off" with test_tabs {
  play(() => {
    office = busy_office()
    tab = office.sam.open_tab("/queues/{office.id}/hours")
    tab.click("Wed")
    tab.type("Until", "14:00")
    tab.click("Save hours")
    expect tab.has_text(css(".headline"), "Mon, Tue, Thu, Fri · 9:00 AM to 2:00 PM · UTC")
    expect finishing_days(office) == [2, 5, 8, 8, 15]

    tab.type("First day off", "2027-03-05")
    tab.type("Last day off", "2027-03-08")
    tab.click("Add days off")
    expect finishing_days(office) == [2, 9, 11, 11, 18]
    tab.click("Remove Fri, Mar 5 to Mon, Mar 8")
    expect finishing_days(office) == [2, 5, 8, 8, 15]
  })
}

// It's Monday morning, and Sam has just started on 40 hours of work.
fn working_office() -> Office {
  office = open_office()
  office.add(office.ann, "Audit", 40)
  office.start("Audit")
  office
}

fn march(first: Int, last: Int) -> TimeOff {
  TimeOff { first: Date.of(2027, 3, first) else never, last: Date.of(2027, 3, last) else never }
}

test "going over to half days doesn't undo work that's been done" {
  play(() => {
    office = working_office()
    wait(70h)
    was = office.sam.send(Server.hours.show(office.id)).week
    var half_days = copy was
    half_days.ends_at.hour = 13
    _ = office.sam.send(Server.hours.set_week(office.id, Edit.of(was, half_days)))
    expect office.entry("Audit").minutes_left == 16 * 60
    expect finishing_days(office) == [9]
  })
}

test "coming back early doesn't count the days away as work" {
  play(() => {
    office = working_office()
    office.sam.send(Server.hours.add_time_off(office.id, march(2, 12)))
    wait(94h)
    office.sam.send(Server.hours.remove_time_off(office.id, march(2, 12)))
    expect office.entry("Audit").minutes_left == 32 * 60
    expect finishing_days(office) == [10]
  })
}

test "hours that make no sense are explained" with test_tabs {
  play(() => {
    office = open_office()
    tab = office.sam.open_tab("/queues/{office.id}/hours")
    tab.type("Time zone", "Mars")
    tab.click("Save hours")
    expect tab.has_text(css("main"), "Choose a time zone from the list")
    tab.type("Time zone", "UTC")
    tab.type("Until", "08:00")
    tab.click("Save hours")
    expect tab.has_text(css("main"), "at least an hour after it starts")
    for day in ["Mon", "Tue", "Wed", "Thu", "Fri"] { tab.click(day) }
    tab.click("Save hours")
    expect tab.has_text(css("main"), "Choose at least one working day.")

    tab.type("First day off", "2027-02-10")
    for (last, why) in [
      ("2027-02-09", "can't come before"), ("2027-02-11", "already passed"),
      ("2029-01-01", "at most a year"),
    ] {
      tab.type("Last day off", last)
      tab.click("Add days off")
      expect tab.has_text(css("main"), why)
    }
  })
}

test "a manager can see the hours, but not change them" with test_tabs {
  play(() => {
    Office { id, ann, .. } = open_office()
    expect ann.open_tab("/queues/{id}/hours").count(css("main form")) == 0
    WorkingHours { week, today, .. } = ann.send(Server.hours.show(id))
    off = TimeOff { first: today, last: today }
    expect ann.send(Server.hours.set_week(id, Edit.of(week, week))) fails e and e.kind is :forbidden
    expect ann.send(Server.hours.add_time_off(id, off)) fails e and e.kind is :forbidden
    expect ann.send(Server.hours.remove_time_off(id, off)) fails e and e.kind is :forbidden
  })
}
