import calls { Edit, ExportCall }
import json
import tasks
import test_tabs { BrowserTab, css }
import time
import server/scenarios { TestClient, checkpoint, kill, move_clock, start, wait }
import ./account { joined }
import ./desk
import ./hours
import ./main { play }
import ./office { Office, abc_office, ask_to_finish, inbox, member_id, move_last_up, open_office }
import ./places
import ./queues
import ./schedule { TimeOff }
import ./swaps
import ./team
import ./work { Details }

with scenarios

const refusal = "You've reached today's limit of 1,000 changes. It lifts at 00:00 UTC on 2 March."

fn is_over_limit<T: Owned>(person: TestClient, call: ExportCall<T>) -> Bool {
  _ = person.send(call) catch e { return e.message == refusal }
  false
}

fn adding(office: Office, title: Str) -> ExportCall<Text> {
  Server.places.add(office.id, Details { title, hours: 1 })
}

// Bo makes this many counted changes to one of his tasks. `Office.revise` would fetch the list
// twice for each, which is too slow for a thousand.
fn edit_often(office: Office, title: Str, times: Int) {
  var entry = office.entry(title)
  for round in 0..times {
    change = Edit.of(entry.details, Details { ..entry.details, note: "{round}" })
    entry.details = office.bo.send(Server.places.revise(office.id, entry.id, change))
  }
}

// Sam makes this many counted changes, to a day off that's long after the list is done.
fn dither(office: Office, times: Int) {
  day = time.Date.of(2027, 12, 1) else never
  off = TimeOff { first: day, last: day }
  for round in 0..times {
    office.sam.send(
      if round % 2 == 0 {
        Server.hours.add_time_off(office.id, off)
      } else {
        Server.hours.remove_time_off(office.id, off)
      }
    )
  }
}

// Sam has made 1 counted change, which is the queue. Bo has made 3, with asking to join.
fn small_office() -> Office {
  office = open_office()
  office.add(office.ann, "Report", 1)
  office.add(office.bo, "Call", 1)
  office.add(office.cy, "Survey", 1)
  office.add(office.bo, "Venue", 20)
  office
}

test "an account has 1,000 changes in a UTC day, across its queues and across a restart" {
  set_time_limit(10m)
  play(() => {
    office = small_office()
    other = Office { ..office, id: office.sam.send(Server.queues.create("Asia/Tokyo", "Annex")) }
    office.bo.send(Server.team.ask_to_join(other.id))
    office.sam.send(Server.team.let_in(other.id, member_id(office.sam, other.id, "Bo")))
    other.add(office.bo, "Keys", 1)
    edit_often(office, "Call", 495)
    edit_often(other, "Keys", 500)

    (line, since) = (office.last_line(), checkpoint())
    for _ in 0..2 {
      expect is_over_limit(office.bo, adding(office, "Cake"))
      expect is_over_limit(office.bo, office.revising("Call", it => { it.hours = 200 }))
      expect is_over_limit(office.bo, office.rearranging(["Venue", "Call"]))
      expect is_over_limit(office.bo, office.proposing(office.bo, "Venue", "Report"))
      expect is_over_limit(office.bo, Server.queues.create("UTC", "Mine"))
      kill()
      start([])
    }

    expect office.last_line() == line and office.order() == "Report Call Survey Venue"
    expect inbox("Ann", since).is_empty() and inbox("Cy", since).is_empty()
    expect office.bo.send(Server.queues.mine()).size == 2
    office.add(office.ann, "Minutes", 1)

    midnight = time.parse("2027-03-02T00:00:00Z") else never
    wait(midnight - Clock.now() - 1s)
    expect is_over_limit(office.bo, adding(office, "Cake"))
    wait(1s)
    office.add(office.bo, "Cake", 1)
  })
}

test "someone at the limit can still answer, take back, withdraw, work, admit and leave" {
  set_time_limit(10m)
  play(() => {
    office = small_office()
    Office { id, sam, ann, bo, cy } = office
    office.add(ann, "Minutes", 1)
    to_accept = office.propose(cy, "Survey", "Call")
    to_decline = office.propose(ann, "Minutes", "Venue")
    his_own = office.propose(bo, "Venue", "Report")
    edit_often(office, "Call", 996)
    dither(office, 999)
    expect is_over_limit(bo, adding(office, "Cake"))
    expect is_over_limit(sam, Server.queues.create("UTC", "Annex"))

    bo.send(office.accepting(bo, to_accept))
    bo.send(Server.swaps.decline(id, to_decline, "No."))
    bo.send(Server.swaps.take_back(id, his_own))
    bo.send(office.withdrawing("Venue"))
    office.start("Report")
    office.finish("Report")
    sam.send(Server.team.remove(id, member_id(sam, id, "Cy")))
    expect office.order() == "Call Minutes"

    cy.send(Server.team.ask_to_join(id))
    sam.send(Server.team.turn_away(id, member_id(sam, id, "Cy")))
    cy.send(Server.team.ask_to_join(id))
    sam.send(Server.team.let_in(id, member_id(sam, id, "Cy")))
    bo.send(Server.team.remove(id, member_id(sam, id, "Bo")))
    expect sam.send(Server.team.list(id)).managers.map(it => copy it.badge.name) == ["Ann", "Cy"]
    expect is_over_limit(bo, Server.team.ask_to_join(id))
  })
}

test "a hold counts toward the limit, and a release doesn't and isn't refused by it" {
  set_time_limit(10m)
  play(() => {
    office = open_office()
    office.add(office.ann, "A", 1)
    office.add(office.bo, "B", 1)
    dither(office, 997)
    office.hold("A")
    office.sam.send(office.releasing("A"))
    office.hold("A")
    expect is_over_limit(office.sam, office.holding("B"))
    office.sam.send(office.releasing("A"))
    office.start("A")
  })
}

test "a refusal doesn't count, and of two adds that race for the last change, one is saved" {
  set_time_limit(10m)
  play(() => {
    office = small_office()
    edit_often(office, "Call", 996)
    blank = json.fill(`{"queue_id": ?, "details": {"title": " ", "hours": 1}}`, office.id)
    expect office.bo.post("/_calls/places/add", blank).contains("Name the task")
    overdue = Details { title: "Cake", hours: 1, needed_by: time.Date.of(2027, 2, 1) }
    expect office.bo.send(Server.places.add(office.id, overdue)) fails e and e.field == "needed_by"

    titles = ["Cake", "Tea"]
    simulate(only: [], () => {
      refused = tasks.map_index(2, i => is_over_limit(office.bo, adding(office, titles[i])))
      expect refused[0] != refused[1]
      expect office.order() == "Report Call Survey Venue {titles[refused.find(false) else never]}"
    })
  })
}

// ## Through the page

test "a manager's last change counts once though its reply is lost, and the next ones keep their typing"
    with test_tabs {
  set_time_limit(10m)
  play(() => {
    office = small_office()
    edit_often(office, "Call", 995)
    tab = office.bo.open_tab("/queues/{office.id}")
    for title in ["Cake", "Tea"] {
      tab.click("Add a task")
      tab.type("Task", title)
      tab.type("Estimated hours", "1")
      tab.set_network(:lost_reply(1))
      tab.click("Add to the queue")
      wait(45s)
      expect not tab.is_visible(refusal)
    }

    move_last_up(tab)
    expect tab.has_text(css("body"), refusal)
    expect tab.texts(css(".own-places .what")) == ["Call", "Venue", "Cake", "Tea"]

    tab.visit("/")
    expect_kept(tab, "Name of your queue", "Mine", "Make my queue")
    tab.visit("/join/{joined("Di").send(Server.queues.create("UTC", "Annex"))}")
    tab.click("Ask to join")
    expect tab.has_text(css("body"), refusal)

    tab.visit("/queues/{office.id}")
    tab.click("Ask for place 1")
    expect_kept(tab, "Why do you need it? (optional)", "It's urgent.", "Propose swap")
    for label in ["Cancel", "Options for Venue", "Edit"] { tab.click(label) }
    expect_kept(tab, "Task", "Hall", "Save")
    for label in ["Cancel", "Add a task"] { tab.click(label) }
    tab.type("Estimated hours", "1")
    expect_kept(tab, "Task", "Milk", "Add to the queue")

    move_clock(15h)
    tab.click("Add to the queue")
    expect office.order() == "Report Call Survey Venue Cake Tea Milk"
  })
}

test "the assistant at the limit is told so, and keeps their typing" with test_tabs {
  set_time_limit(10m)
  play(() => {
    office = small_office()
    office.start("Report")
    office.sam.send(Server.desk.set_hours_left(office.id, office.id_of("Report"), 2))
    week = office.sam.send(Server.hours.show(office.id)).week
    _ = office.sam.send(Server.hours.set_week(office.id, Edit.of(week, week)))
    dither(office, 997)

    tab = office.sam.open_tab("/queues/{office.id}")
    tab.click("Update time left")
    expect_kept(tab, "Hours left", "3", "Save")
    for label in ["Cancel", "Put on hold"] { tab.click(label) }
    expect_kept(tab, "What is it waiting for?", "A signature", "Hold it")
    tab.visit("/queues/{office.id}/hours")
    expect_kept(tab, "Until", "13:00", "Save hours")
    tab.type("First day off", "2027-03-04")
    expect_kept(tab, "Last day off", "2027-03-05", "Add days off")
    tab.click("Remove Wed, Dec 1")

    shown = office.sam.send(Server.hours.show(office.id))
    expect shown.week == week and shown.time_off.map(it => Int(it.first.month)) == [12]
    expect office.entry("Report").minutes_left == 120
  })
}

test "at the limit, one press still finishes a task and starts the next, once" with test_tabs {
  set_time_limit(10m)
  play(() => {
    office = abc_office()
    dither(office, 999)
    expect is_over_limit(office.sam, office.holding("A"))
    expect office.ann.send(office.finishing_and_starting("A", "B")) fails e and e.kind is :forbidden

    tab = ask_to_finish(office)
    tab.set_network(:lost_reply(1))
    tab.click("It's done, start “B”")
    wait(45s)
    expect tab.texts(css(".desk .headline")) == ["B"] and not tab.has_text(css("body"), "Dismiss")
    kill()
    start([])
    expect office.done() == ["A"]
      and office.worked_on() == "B"
      and not office.entry("C").was_started
  })
}

// Sends a form, which has to say why it's refused and keep what was typed.
fn expect_kept(tab: BrowserTab, field: Str, typed: Str, button: Str) {
  tab.type(field, typed)
  tab.click(button)
  expect tab.texts(css("form")).any(text => text.contains(field) and text.contains(refusal))
  expect tab.value(field) == typed
}
