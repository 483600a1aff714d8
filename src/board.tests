import test_tabs { BrowserTab, css }
import server/scenarios { becomes_true, checkpoint, move_clock, wait }
import ./account { signed_in }
import ./places
import ./team
import ./work { Details }
import ./main { play }
import ./office {
  Office, abc_office, ask_to_finish, busy_office, flights_office, inbox, member_id, open_office,
}
import ./schedule { march }

with scenarios, test_tabs

// At eight hours a day from Monday morning, the tasks end after 6, 18, 21, 22.5 and 42.5 hours.
test "the list shows each task's number, manager, hours and finishing day" {
  play(() => {
    office = busy_office()
    tab = office.ann.open_tab("/queues/{office.id}")
    expect tab.texts(css(".entry .ticket")) == ["1", "2", "3", "4", "5"]
    expect tab.texts(css(".entry .ticket.mine")) == ["1", "4"]
    expect tab.texts(css(".entry .title")) == ["Report", "Flights", "Survey", "Minutes", "Venue"]
    expect tab.texts(css(".entry .what small"))
      == ["Ann (you) · 6 h", "Bo · 12 h", "Cy · 3 h", "Ann (you) · 1.5 h", "Bo · 20 h"]
    expect tab.texts(css(".entry .day"))
      == ["Today", "Wed, Mar 3", "Wed, Mar 3", "Wed, Mar 3", "Mon, Mar 8"]
    expect tab.is_visible("5 tasks · 42.5 h to go · all done by Mon, Mar 8")
    expect not tab.is_visible("Start")
  })
}

test "an empty queue says what to do next" {
  play(() => {
    office = open_office()
    tab = office.sam.open_tab("/queues/{office.id}")
    expect tab.is_visible("Nothing is waiting.") and tab.is_visible("Invite a manager")
  })
}

test "the days follow as the assistant starts, re-estimates and finishes a task" {
  play(() => {
    office = busy_office()
    desk = office.sam.open_tab("/queues/{office.id}")
    watcher = office.bo.open_tab("/queues/{office.id}")
    desk.click("Start")
    desk.click("Update time left")
    desk.type("Hours left", "14")
    desk.click("Save")
    expect desk.has_text(css(".progress"), "about 14 h left")
    expect desk.is_visible("5 tasks · 50.5 h to go · all done by Tue, Mar 9")
    expect desk.texts(css(".entry .day"))
      == ["Tomorrow", "Thu, Mar 4", "Thu, Mar 4", "Thu, Mar 4", "Tue, Mar 9"]

    desk.click("Finish")
    desk.click("It's done")
    expect becomes_true(15s, () => watcher.count(css(".entry")) == 4)
    expect watcher.texts(css(".entry .day")) == ["Tomorrow", "Tomorrow", "Wed, Mar 3", "Fri, Mar 5"]
  })
}

test "a screen that's left open keeps up with the clock" {
  play(() => {
    office = open_office()
    office.add(office.ann, "Call", 0.25)
    desk = office.sam.open_tab("/queues/{office.id}")
    desk.click("Start")
    expect desk.has_text(css(".progress"), "about 15 min left")
    wait(18m)
    expect desk.is_visible("running over")
  })
}

test "the assistant doesn't start a task that has just been rewritten" {
  play(() => {
    office = busy_office()
    tab = office.sam.open_tab("/queues/{office.id}")
    tab.set_network(:late_request(2s))
    tab.click("Start")
    office.revise("Report", it => { it = Details { title: "Audit", hours: 200 } })
    wait(10s)
    expect not office.entry("Audit").is_worked_on
  })
}

test "the questions for Put on hold and Finish only speak of swaps that would lapse" {
  play(() => {
    office = busy_office()
    _ = office.propose(office.bo, "Venue", "Report")
    desk = office.sam.open_tab("/queues/{office.id}")
    expect question_for(desk, "Put on hold")
      == "It keeps place 1, and you can carry on with the next task. Its swaps will lapse."
    desk.click("Start")
    expect question_for(desk, "Finish") == "The tasks behind it will move up one place."

    _ = office.propose(office.bo, "Venue", "Survey")
    desk.reload()
    expect question_for(desk, "Finish")
      == "The tasks behind it will move up one place, and their swaps will lapse."
    expect question_for(desk, "Put on hold")
      == "It keeps place 1, and you can carry on with the next task."
  })
}

// Presses a button, reads what its question says will happen, and cancels.
fn question_for(desk: BrowserTab, button: Str) -> Text {
  desk.click(button)
  [detail] = desk.texts(css("dialog hgroup p")) else never
  desk.click("Cancel")
  detail
}

// ## Holds

test "the assistant holds a task and carries on, and its manager releases it" {
  play(() => {
    office = flights_office()
    desk = office.sam.open_tab("/queues/{office.id}")
    desk.click("Put on hold")
    desk.type("What is it waiting for?", "Need passport number")
    desk.click("Hold it")
    expect desk.texts(css(".entry .ticket")) == ["1", "2", "3"]
    expect desk.texts(css(".held .what > small")) == ["Ann · 6 h · 4 h left"]
    expect desk.texts(css(".reason")) == ["Need passport number"]
    expect desk.count(css(".held .day")) == 0
    expect desk.texts(css(".entry .day")) == ["Tomorrow", "Tomorrow"]
    expect desk.is_visible("3 tasks · 1 on hold · 11 h to go · the rest done by Tue, Mar 2")
    expect desk.texts(css(".stint")) == ["2", "2", "3"]
    expect desk.texts(css(".desk .headline")) == ["Report"] and not desk.is_visible("Hold it")

    desk.click("Start")
    move_clock(4h)
    expect not office.bo.open_tab("/queues/{office.id}").is_visible("Release Flights")
    ann = office.ann.open_tab("/queues/{office.id}")
    expect ann.texts(css(".entry .badge")) == ["On hold", "In progress"]
    expect ann.texts(css(".hold small")) == ["Hold began 4 hours ago"]
    ann.click("Options for Flights")
    expect ann.is_visible("Withdraw") and not ann.is_visible("Edit")
    ann.press("escape")

    ann.click("Release Flights")
    expect ann.texts(css(".entry .badge")) == ["In progress"] and ann.count(css(".place")) == 0
    expect ann.texts(css(".entry .day")) == ["Tomorrow", "Tomorrow", "Wed, Mar 3"]
    expect ann.texts(css(".stint")) == ["2", "2", "1", "3", "3"]

    desk.click("Finish")
    desk.click("It's done")
    expect desk.texts(css(".desk .headline")) == ["Flights"]
    expect desk.texts(css(".progress")) == ["Partly done · 4 h left"]
  })
}

test "the day by which all is done is the latest, and not the last task's" {
  play(() => {
    office = open_office()
    office.add(office.ann, "A", 16)
    office.add(office.bo, "B", 2)
    office.hold("A")
    office.start("B")
    desk = office.sam.open_tab("/queues/{office.id}")
    desk.click("Release A")
    expect desk.is_visible("2 tasks · 18 h to go · all done by Wed, Mar 3")

    office.sam.send(Server.team.remove(office.id, member_id(office.sam, office.id, "Bo")))
    desk.reload()
    expect desk.is_visible("Finish") and not desk.is_visible("Put on hold")
  })
}

test "with everything on hold there's no day, and a task is late once its day has passed" {
  play(() => {
    var office = open_office()
    due = Details { title: "A", hours: 4, needed_by: march(2) }
    _ = office.ann.send(Server.places.add(office.id, due))
    office.hold("A")
    move_clock(38h)
    desk = signed_in("Sam").open_tab("/queues/{office.id}")
    expect desk.is_visible("Everything is on hold") and not desk.is_visible("Start")
    expect desk.texts(css(".summary")) == ["1 task · 1 on hold"] and desk.count(css(".stint")) == 0
    expect desk.texts(css(".when")) == ["Needed by Tue, Mar 2"]

    move_clock(10h)
    desk.reload()
    expect desk.texts(css(".when .danger")) == ["Misses Tue, Mar 2"]
    office.add(signed_in("Bo"), "B", 1)
    expect office.order() == "A B" and office.days() == [0, 3]
    office.start("B")

    (ann, since) = (signed_in("Ann").open_tab("/queues/{office.id}"), checkpoint())
    for label in ["Options for A", "Edit"] { ann.click(label) }
    ann.type("Estimated hours", "200")
    ann.click("Save")
    expect office.last_line() == "Ann changed “A” from 4 h to 200 h"
    expect ann.texts(css(".held .title")) == ["A"] and office.days() == [0, 3]
    expect inbox("Bo", since).is_empty()
  })
}

test "a release from a screen that shows an earlier hold is refused" {
  play(() => {
    office = open_office()
    office.add(office.ann, "A", 1)
    office.hold("A")
    tab = office.ann.open_tab("/queues/{office.id}")
    tab.set_network(:late_request(2s))
    tab.click("Release A")
    office.sam.send(office.releasing("A"))
    office.hold("A")
    wait(10s)
    expect tab.has_text(css("body"), "That task has been put on hold again since you saw it.")
    expect office.entry("A").hold is not none
  })
}

// ## Finishing one task and starting the next

fn answers(desk: BrowserTab) -> List<Text> { desk.texts(css("dialog button")) }

test "one press finishes a task and starts the next" {
  play(() => {
    office = flights_office()
    move_clock(4h)
    desk = ask_to_finish(office)
    expect desk.texts(css("dialog h2")) == ["Finish “Flights”?"] and desk.is_focused("Cancel")
    expect answers(desk) == ["Cancel", "It's done", "It's done, start “Report”"]
    desk.double_click("It's done, start “Report”")
    expect office.done() == ["Flights"] and desk.count(css("dialog")) == 0
    expect desk.texts(css(".entry .title")) == ["Report", "Survey"]
    expect desk.texts(css(".started .ticket")) == ["1"]
    expect desk.texts(css(".entry .day")) == ["Tomorrow", "Wed, Mar 3"]

    move_clock(2h)
    desk.reload()
    expect desk.texts(css(".progress")) == ["Started 2 hours ago · about 6 h left"]
  })
}

test "the plain answer starts nothing, and the last task has no other" {
  play(() => {
    office = flights_office()
    move_clock(4h)
    desk = ask_to_finish(office)
    desk.click("Cancel")
    expect office.worked_on() == "Flights" and desk.is_focused("Finish")
    for label in ["Finish", "It's done"] { desk.click(label) }
    move_clock(2h)
    expect office.worked_on() is none and office.entry("Report").minutes_left == 8 * 60

    for label in ["Start", "Finish", "It's done, start “Survey”", "Finish"] { desk.click(label) }
    expect desk.texts(css("dialog h2")) == ["Finish “Survey”?"]
    expect answers(desk) == ["Cancel", "It's done"]
  })
}

test "the button passes over a task on hold" {
  play(() => {
    office = open_office()
    Office { sam, ann, bo, cy, .. } = office
    for (manager, title) in [(ann, "A"), (bo, "B"), (cy, "C"), (ann, "D")] {
      office.add(manager, title, 2)
    }

    office.hold("A")
    office.hold("B")
    sam.send(office.releasing("A"))
    office.start("A")
    anns = ann.open_tab("/queues/{office.id}")
    expect anns.has_text(css(".own-places"), "Only one of your tasks can move.")

    desk = ask_to_finish(office)
    desk.click("It's done, start “C”")
    expect desk.texts(css(".entry .title")) == ["B", "C", "D"]
    expect desk.texts(css(".held .ticket")) == ["1"]
      and desk.texts(css(".started .ticket")) == ["2"]
    expect becomes_true(15s, () => anns.has_text(css(".own-places"), "You hold one place."))
  })
}

test "a task that the button starts again goes on from the time that it kept" {
  play(() => {
    office = open_office()
    office.add(office.ann, "A", 1)
    office.add(office.bo, "B", 6)
    office.hold("A")
    office.start("B")
    move_clock(2h)
    office.hold("B")
    for title in ["A", "B"] { office.sam.send(office.releasing(title)) }
    office.start("A")
    move_clock(1h)
    ask_to_finish(office).click("It's done, start “B”")
    expect office.worked_on() == "B" and office.entry("B").minutes_left == 4 * 60
    expect office.days() == [1]
  })
}

test "there's no such button while a released task waits above" {
  play(() => {
    office = abc_office()
    office.hold("A")
    office.start("B")
    office.ann.send(office.releasing("A"))
    desk = ask_to_finish(office)
    expect answers(desk) == ["Cancel", "It's done"]
    desk.click("It's done")
    expect desk.texts(css(".desk .headline")) == ["A"] and desk.is_visible("Start")
  })
}

test "a press is refused if its task was edited or is no longer next, and a fresh one works" {
  (change, why, next) = each(
    ("edit", "has been edited", "B"),
    ("drag", "is no longer next", "C"),
    ("withdraw", "is no longer next", "C"),
  )

  // The screen behind the question may or may not have had the change.
  delay = each(0s, 15s)
  play(() => {
    office = open_office()
    office.add(office.ann, "A", 1)
    for title in ["B", "C"] { office.add(office.bo, title, 1) }
    office.start("A")
    desk = ask_to_finish(office)
    match change {
      "edit" => office.revise("B", it => { it.hours = 5 })
      "drag" => office.bo.send(office.rearranging(["C", "B"]))
      else => office.bo.send(office.withdrawing("B"))
    }

    lines = office.lines()
    wait(delay)
    desk.click("It's done, start “B”")
    expect desk.has_text(css("body"), "you chose to start {why}, so nothing was finished.")
    expect office.worked_on() == "A" and office.done().is_empty() and office.lines() == lines

    for label in ["Finish", "It's done, start “{next}”"] { desk.click(label) }
    expect office.worked_on() == next and office.done() == ["A"]
  })
}

test "a question that's left open doesn't go on to finish the next task" {
  play(() => {
    office = abc_office()
    desk = ask_to_finish(office)
    office.finish_and_start("A", "B")
    expect becomes_true(15s, () => desk.count(css("dialog")) == 0)
    expect office.done() == ["A"] and desk.texts(css(".desk .headline")) == ["B"]
  })
}
