import test_tabs { css }
import time { Date }
import server/scenarios { becomes_true, checkpoint, move_clock, wait }
import ./account { signed_in }
import ./desk { flights_office }
import ./places
import ./team
import ./work { Details }
import ./main { play }
import ./office { busy_office, inbox, member_id, open_office }

with scenarios, test_tabs

// At eight hours a day from Monday morning, the tasks end after 6, 18, 21, 22.5 and 42.5 hours.
test "the list shows each task's number, manager, hours and finishing day" {
  play(() => {
    office = busy_office()
    tab = office.ann.open_tab("/queues/{office.id}")
    expect tab.texts(css(".entry .ticket")) == ["1", "2", "3", "4", "5"]
    expect tab.texts(css(".entry .ticket.mine")) == ["1", "4"]
    expect tab.texts(css(".entry .title")) == ["Report", "Flights", "Survey", "Minutes", "Venue"]
    expect tab.texts(css(".entry .what small"))
      == ["Ann (you) · 6 h", "Bo · 12 h", "Cy · 3 h", "Ann (you) · 1.5 h", "Bo · 20 h"]
    expect tab.texts(css(".entry .day"))
      == ["Today", "Wed, Mar 3", "Wed, Mar 3", "Wed, Mar 3", "Mon, Mar 8"]
    expect tab.is_visible("5 tasks · 42.5 h to go · all done by Mon, Mar 8")
    expect not tab.is_visible("Start")
  })
}

test "an empty queue says what to do next" {
  play(() => {
    office = open_office()
    tab = office.sam.open_tab("/queues/{office.id}")
    expect tab.is_visible("Nothing is waiting.") and tab.is_visible("Invite a manager")
  })
}

test "the days follow as the assistant starts, re-estimates and finishes a task" {
  play(() => {
    office = busy_office()
    desk = office.sam.open_tab("/queues/{office.id}")
    watcher = office.bo.open_tab("/queues/{office.id}")
    desk.click("Start")
    desk.click("Update time left")
    desk.type("Hours left", "14")
    desk.click("Save")
    expect desk.has_text(css(".progress"), "about 14 h left")
    expect desk.is_visible("5 tasks · 50.5 h to go · all done by Tue, Mar 9")
    expect desk.texts(css(".entry .day"))
      == ["Tomorrow", "Thu, Mar 4", "Thu, Mar 4", "Thu, Mar 4", "Tue, Mar 9"]

    desk.click("Finish")
    desk.click("It's done")
    expect becomes_true(15s, () => watcher.count(css(".entry")) == 4)
    expect watcher.texts(css(".entry .day")) == ["Tomorrow", "Tomorrow", "Wed, Mar 3", "Fri, Mar 5"]
  })
}

test "a screen that's left open keeps up with the clock" {
  play(() => {
    office = open_office()
    office.add(office.ann, "Call", 0.25)
    desk = office.sam.open_tab("/queues/{office.id}")
    desk.click("Start")
    expect desk.has_text(css(".progress"), "about 15 min left")
    wait(18m)
    expect desk.is_visible("running over")
  })
}

// ## Holds

test "the assistant holds a task and carries on, and its manager releases it" {
  play(() => {
    office = flights_office()
    desk = office.sam.open_tab("/queues/{office.id}")
    desk.click("Put on hold")
    desk.type("What is it waiting for?", "Need passport number")
    desk.click("Hold it")
    expect desk.texts(css(".entry .ticket")) == ["1", "2", "3"]
    expect desk.texts(css(".held .what > small")) == ["Ann · 6 h · 4 h left"]
    expect desk.texts(css(".reason")) == ["Need passport number"]
    expect desk.count(css(".held .day")) == 0
    expect desk.texts(css(".entry .day")) == ["Tomorrow", "Tomorrow"]
    expect desk.is_visible("3 tasks · 1 on hold · 11 h to go · the rest done by Tue, Mar 2")
    expect desk.texts(css(".stint")) == ["2", "2", "3"]
    expect desk.texts(css(".desk .headline")) == ["Report"] and not desk.is_visible("Hold it")

    desk.click("Start")
    move_clock(4h)
    expect not office.bo.open_tab("/queues/{office.id}").is_visible("Release Flights")
    ann = office.ann.open_tab("/queues/{office.id}")
    expect ann.texts(css(".entry .badge")) == ["On hold", "In progress"]
    expect ann.texts(css(".hold small")) == ["Hold began 4 hours ago"]
    ann.click("Options for Flights")
    expect ann.is_visible("Withdraw") and not ann.is_visible("Edit")
    ann.press("escape")

    ann.click("Release Flights")
    expect ann.texts(css(".entry .badge")) == ["In progress"] and ann.count(css(".place")) == 0
    expect ann.texts(css(".entry .day")) == ["Tomorrow", "Tomorrow", "Wed, Mar 3"]
    expect ann.texts(css(".stint")) == ["2", "2", "1", "3", "3"]

    desk.click("Finish")
    desk.click("It's done")
    expect desk.texts(css(".desk .headline")) == ["Flights"]
    expect desk.texts(css(".progress")) == ["Partly done · 4 h left"]
  })
}

test "the day by which all is done is the latest, and not the last task's" {
  play(() => {
    office = open_office()
    office.add(office.ann, "A", 16)
    office.add(office.bo, "B", 2)
    office.hold("A")
    office.start("B")
    desk = office.sam.open_tab("/queues/{office.id}")
    desk.click("Release A")
    expect desk.is_visible("2 tasks · 18 h to go · all done by Wed, Mar 3")

    office.sam.send(Server.team.remove(office.id, member_id(office.sam, office.id, "Bo")))
    desk.reload()
    expect desk.is_visible("Finish") and not desk.is_visible("Put on hold")
  })
}

test "with everything on hold there's no day, and a task is late once its day has passed" {
  play(() => {
    var office = open_office()
    due = Details { title: "A", hours: 4, needed_by: Date.of(2027, 3, 2) }
    _ = office.ann.send(Server.places.add(office.id, due))
    office.hold("A")
    move_clock(38h)
    desk = signed_in("Sam").open_tab("/queues/{office.id}")
    expect desk.is_visible("Everything is on hold") and not desk.is_visible("Start")
    expect desk.texts(css(".summary")) == ["1 task · 1 on hold"] and desk.count(css(".stint")) == 0
    expect desk.texts(css(".when")) == ["Needed by Tue, Mar 2"]

    move_clock(10h)
    desk.reload()
    expect desk.texts(css(".when .danger")) == ["Misses Tue, Mar 2"]
    office.add(signed_in("Bo"), "B", 1)
    expect office.order() == "A B" and office.days() == [0, 3]
    office.start("B")

    (ann, since) = (signed_in("Ann").open_tab("/queues/{office.id}"), checkpoint())
    for label in ["Options for A", "Edit"] { ann.click(label) }
    ann.type("Estimated hours", "200")
    ann.click("Save")
    expect office.last_line() == "Ann changed “A” from 4 h to 200 h"
    expect ann.texts(css(".held .title")) == ["A"] and office.days() == [0, 3]
    expect inbox("Bo", since).is_empty()
  })
}

test "a release from a screen that shows an earlier hold is refused" {
  play(() => {
    office = open_office()
    office.add(office.ann, "A", 1)
    office.hold("A")
    tab = office.ann.open_tab("/queues/{office.id}")
    tab.set_network(:late_request(2s))
    tab.click("Release A")
    office.sam.send(office.releasing("A"))
    office.hold("A")
    wait(10s)
    expect tab.has_text(css("body"), "That task has been put on hold again since you saw it.")
    expect office.entry("A").hold is not none
  })
}
