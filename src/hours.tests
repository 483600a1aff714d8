import test_tabs { css }
import server/scenarios
import ./main { play }
import ./office { Office, busy_office, open_office }

with scenarios

fn finishing_days(office: Office) -> List<Int> { office.entries().map(it => Int(it.finishes.day)) }

// At five hours a day, the tasks end on working days 2, 4, 5, 5 and 9.
test "the finishing days follow the assistant's week and days off" with test_tabs {
  play(() => {
    office = busy_office()
    tab = office.sam.open_tab("/queues/{office.id}/hours")
    tab.click("Wed")
    tab.type("Until", "14:00")
    tab.click("Save hours")
    expect tab.has_text(css(".headline"), "Mon, Tue, Thu, Fri · 9:00 AM to 2:00 PM · UTC")
    expect finishing_days(office) == [2, 5, 8, 8, 15]

    tab.type("First day off", "2027-03-05")
    tab.type("Last day off", "2027-03-08")
    tab.click("Add days off")
    expect finishing_days(office) == [2, 9, 11, 11, 18]
    tab.click("Remove Fri, Mar 5 to Mon, Mar 8")
    expect finishing_days(office) == [2, 5, 8, 8, 15]
  })
}

test "hours that make no sense are explained" with test_tabs {
  play(() => {
    office = open_office()
    tab = office.sam.open_tab("/queues/{office.id}/hours")
    tab.type("Time zone", "Mars")
    tab.click("Save hours")
    expect tab.has_text(css("main"), "Choose a time zone from the list")
    tab.type("Time zone", "UTC")
    tab.type("Until", "08:00")
    tab.click("Save hours")
    expect tab.has_text(css("main"), "at least an hour after it starts")
    for day in ["Mon", "Tue", "Wed", "Thu", "Fri"] { tab.click(day) }
    tab.click("Save hours")
    expect tab.has_text(css("main"), "Choose at least one working day.")

    tab.type("First day off", "2027-02-10")
    for (last, why) in [
      ("2027-02-09", "can't come before"), ("2027-02-11", "already passed"),
      ("2029-01-01", "at most a year"),
    ] {
      tab.type("Last day off", last)
      tab.click("Add days off")
      expect tab.has_text(css("main"), why)
    }
  })
}

test "a manager can see the hours, but not change them" with test_tabs {
  play(() => {
    Office { id, ann, .. } = open_office()
    expect ann.open_tab("/queues/{id}/hours").count(css("main form")) == 0
    WorkingHours { week, today, .. } = ann.send(Server.hours.show(id))
    off = TimeOff { first: today, last: today }
    expect ann.send(Server.hours.set_week(id, Edit.of(week, week))) fails e and e.kind is :forbidden
    expect ann.send(Server.hours.add_time_off(id, off)) fails e and e.kind is :forbidden
    expect ann.send(Server.hours.remove_time_off(id, off)) fails e and e.kind is :forbidden
  })
}
