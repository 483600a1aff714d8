import test_tabs { BrowserTab, css, role }
import server/saved_state
import server/scenarios { wait }
import ./desk
import ./forecast { Forecast }
import ./places
import ./schedule { Weekdays, march, off_in_march }
import ./state { sample_state }
import ./work { Details }
import ./main { play }
import ./office { Office, busy_office, open_office }

with scenarios

// At five hours a day, the tasks end on working days 2, 4, 5, 5 and 9.
test "the finishing days follow the assistant's week and days off" with test_tabs {
  play(() => {
    office = busy_office()
    tab = office.sam.open_tab("/queues/{office.id}/hours")
    tab.click("Wed")
    tab.type("Until", "14:00")
    tab.click("Save hours")
    expect tab.has_text(css(".headline"), "Mon, Tue, Thu, Fri · 9:00 AM to 2:00 PM · UTC")
    expect office.days() == [2, 5, 8, 8, 15]

    tab.type("First day off", "2027-03-05")
    tab.type("Last day off", "2027-03-08")
    tab.click("Add days off")
    expect office.days() == [2, 9, 11, 11, 18]
    tab.click("Remove Fri, Mar 5 to Mon, Mar 8")
    expect office.days() == [2, 5, 8, 8, 15]
  })
}

// It's Monday morning, and Sam has just started on 40 hours of work.
fn working_office() -> Office {
  office = open_office()
  office.add(office.ann, "Audit", 40)
  office.start("Audit")
  office
}

test "going over to half days doesn't undo work that's been done" {
  play(() => {
    office = working_office()
    wait(70h)
    office.change_week(it => { it.ends_at.hour = 13 })
    expect office.entry("Audit").minutes_left == 16 * 60
    expect office.days() == [9]
  })
}

test "coming back early doesn't count the days away as work" {
  play(() => {
    office = working_office()
    office.sam.send(Server.hours.add_time_off(office.id, off_in_march(2, 12)))
    wait(94h)
    office.sam.send(Server.hours.remove_time_off(office.id, off_in_march(2, 12)))
    expect office.entry("Audit").minutes_left == 32 * 60
    expect office.days() == [10]
  })
}

// It's Thursday at three, and Audit has 10 hours left.
fn thursday_office() -> Office {
  office = working_office()
  wait(78h)
  expect audit(office) == (10 * 60, 5)
  office
}

// The minutes that Audit has left, and the day of the month on which it's expected.
fn audit(office: Office) -> (Int, Int) { (office.entry("Audit").minutes_left, office.days()[0]) }

test "days off that are added by mistake and removed leave things as they were" {
  play(() => {
    office = thursday_office()
    office.sam.send(Server.hours.add_time_off(office.id, off_in_march(1, 12)))
    expect audit(office) == (10 * 60, 16)
    expect office.last_line() == "Sam added days off"

    office.sam.send(Server.hours.remove_time_off(office.id, off_in_march(1, 12)))
    expect audit(office) == (10 * 60, 5)
  })
}

test "after an illness the time left is as it was, until the assistant says otherwise" {
  (illness, holiday) = (off_in_march(2, 4), off_in_march(22, 23))
  stretches = each([copy illness, copy holiday], [copy holiday, copy illness])
  play(() => {
    office = thursday_office()
    for off in stretches { office.sam.send(Server.hours.add_time_off(office.id, off)) }
    expect audit(office) == (10 * 60, 8)

    office.sam.send(Server.desk.set_hours_left(office.id, office.id_of("Audit"), 32))
    expect audit(office) == (32 * 60, 10)
  })
}

const unchanged = "The time left on “Audit” hasn't changed"

fn add_by_form(tab: BrowserTab, off: TimeOff) {
  tab.type("First day off", "{off.first}")
  tab.type("Last day off", "{off.last}")
  tab.click("Add days off")
}

test "the assistant is told that the time left hasn't changed, and where to change it"
    with test_tabs {
  play(() => {
    office = thursday_office()
    tab = office.sam.open_tab("/queues/{office.id}/hours")
    add_by_form(tab, off_in_march(1, 12))
    wait(1m)
    expect tab.has_text(css("main"), unchanged)
    add_by_form(tab, off_in_march(22, 23))
    expect not tab.has_text(css("main"), unchanged)
    tab.click("Remove Mon, Mar 1 to Fri, Mar 12")
    expect tab.has_text(css("main"), unchanged)

    tab.click("Update time left")
    tab.click(role(:button, "Update time left"))
    tab.type("Hours left", "32")
    tab.click("Save")
    expect office.entry("Audit").minutes_left == 32 * 60
  })
}

test "that's only said of days that have begun, while a task is being worked on" with test_tabs {
  (first, is_held) = (each(3, 4, 5), each(false, true))
  play(() => {
    office = thursday_office()
    tab = office.sam.open_tab("/queues/{office.id}/hours")
    if is_held { office.hold("Audit") }
    add_by_form(tab, off_in_march(first, 8))
    expect tab.count(css(".days-off li")) == 1
    expect tab.has_text(css("main"), unchanged) == (first <= 4 and not is_held)
  })
}

test "days off that are over leave room for more" {
  var db = sample_state()
  for days in 0..=max_time_off {
    day = march(1).plus_days(days) else never
    var tx = saved_state.fake_tx("sam", day.start_of_day())
    add_time_off(edit db, edit tx, "q", TimeOff { first: day, last: day })
    expect access.queue(db, "q").schedule.time_off.size == 1
  }
}

test "hours that make no sense are explained" with test_tabs {
  play(() => {
    office = open_office()
    tab = office.sam.open_tab("/queues/{office.id}/hours")
    tab.type("Time zone", "Mars")
    tab.click("Save hours")
    expect tab.has_text(css("main"), "Choose a time zone from the list")
    tab.type("Time zone", "UTC")
    tab.type("Until", "08:00")
    tab.click("Save hours")
    expect tab.has_text(css("main"), "at least an hour after it starts")
    for day in ["Mon", "Tue", "Wed", "Thu", "Fri"] { tab.click(day) }
    tab.click("Save hours")
    expect tab.has_text(css("main"), "Choose at least one working day.")

    tab.type("First day off", "2027-02-10")
    for (last, why) in [
      ("2027-02-09", "can't come before"), ("2027-02-11", "already passed"),
      ("2029-01-01", "at most a year"),
    ] {
      tab.type("Last day off", last)
      tab.click("Add days off")
      expect tab.has_text(css("main"), why)
    }
  })
}

test "a manager can see the hours, but not change them" with test_tabs {
  play(() => {
    Office { id, ann, .. } = open_office()
    expect ann.open_tab("/queues/{id}/hours").count(css("main form")) == 0
    WorkingHours { week, today, .. } = ann.send(Server.hours.show(id))
    off = TimeOff { first: today, last: today }
    expect ann.send(Server.hours.set_week(id, Edit.of(week, week))) fails e and e.kind is :forbidden
    expect ann.send(Server.hours.add_time_off(id, off)) fails e and e.kind is :forbidden
    expect ann.send(Server.hours.remove_time_off(id, off)) fails e and e.kind is :forbidden
  })
}

// ## Against a stopwatch

type Few = Int where 0 <= it <= 11

type Step =
  | pass_time(quarter_days: Few)
  | new_week(days: Weekdays, first_hour: Few, length: Few, is_in_tokyo: Bool)
  | add_days_off(days_to_last: Few, length: Few)  // They may have begun.
  | cancel_days_off

// The rules judge each request by itself, as they do in the server.
fn send(edit db: State, now: Moment, request: fn(edit State, edit Tx)) {
  before = copy db
  var tx = saved_state.fake_tx("sam", now)
  request(edit db, edit tx)
  saved_state.run_rules(before, db, edit tx)
  expect tx.broken_rule is none
}

fn take_step(edit db: State, now: Moment, step: Step) {
  schedule = access.queue(db, "q").schedule
  match step {
    :pass_time(_) => {}
    :new_week(days, hour, length, is_in_tokyo) => {
      starts_at = time.TimeOfDay { ..schedule.week.starts_at, hour }
      ends_at = time.TimeOfDay { ..starts_at, hour: hour + length + 1 }
      week = Week { days, starts_at, ends_at, zone: if is_in_tokyo { "Asia/Tokyo" } else { "UTC" } }
      change = Edit.of(schedule.week, week)
      send(edit db, now, (draft, tx) => { _ = set_week(edit draft, edit tx, "q", change) })
    }
    :add_days_off(days_to_last, length) => {
      today = forecast.local_time(schedule, now).date
      last = today.plus_days(days_to_last) else never
      off = TimeOff { first: last.plus_days(-length) else never, last }
      if schedule.time_off.count(it => it != off and it.last >= today) < 100 {
        send(edit db, now, (draft, tx) => add_time_off(edit draft, edit tx, "q", off))
      } else {
        var tx = saved_state.fake_tx("sam", now)
        expect add_time_off(edit db, edit tx, "q", off) fails e
          and "{e}".contains("only room for 100")
      }
    }
    :cancel_days_off => for i, off in schedule.time_off {
      // Two fake requests at the very same moment would get the same ids.
      send(edit db, now + 1ms * i, (draft, tx) => remove_time_off(edit draft, edit tx, "q", off))
    }
  }
}

fn is_at_work(schedule: Schedule, at: Moment) -> Bool {
  clock = forecast.local_time(schedule, at)
  schedule.works_on(clock.date)
    and schedule.week.starts_at.hour <= clock.time.hour < schedule.week.ends_at.hour
}

test "however the hours change, the task being worked on is used up by those that were worked" (
  steps: List<Step>,
) {
  var db = sample_state(), now = march(1).start_of_day(), hours_left = 30
  var tx = saved_state.fake_tx("a", now - 1m)
  details = Details { title: "Audit", hours: 30 }
  task_id = places.add(edit db, edit tx, "q", details)
  tx = saved_state.fake_tx("sam", now)
  desk.start(edit db, edit tx, "q", task_id, calls.Seen.of(details))

  for step in steps {
    for _ in 0..if step is :pass_time(quarter_days) { 6 * quarter_days + 1 } else { 1 } {
      if is_at_work(access.queue(db, "q").schedule, now) { hours_left -= 1 }
      now += 1h
    }

    take_step(edit db, now, step)
    viewer = access.viewer(db, "sam", "q", :see)
    shown = Forecast(viewer.schedule(db), viewer.lineup(db), now)
    expect shown.minutes_needed(viewer.lineup(db)) == [max(hours_left * 60, 15)]
    expect shown.is_running_over == (hours_left <= 0)
  }
}
