import test_tabs { css }
import server/scenarios { becomes_true, wait }
import ./main { play }
import ./office { busy_office, open_office }

with scenarios, test_tabs

// At eight hours a day from Monday morning, the tasks end after 6, 18, 21, 22.5 and 42.5 hours.
test "the list shows each task's number, manager, hours and finishing day" {
  play(() => {
    office = busy_office()
    tab = office.ann.open_tab("/queues/{office.id}")
    expect tab.texts(css(".entry .ticket")) == ["1", "2", "3", "4", "5"]
    expect tab.texts(css(".entry .ticket.mine")) == ["1", "4"]
    expect tab.texts(css(".entry .title")) == ["Report", "Flights", "Survey", "Minutes", "Venue"]
    expect tab.texts(css(".entry .what small"))
      == ["Ann (you) · 6 h", "Bo · 12 h", "Cy · 3 h", "Ann (you) · 1.5 h", "Bo · 20 h"]
    expect tab.texts(css(".entry .day"))
      == ["Today", "Wed, Mar 3", "Wed, Mar 3", "Wed, Mar 3", "Mon, Mar 8"]
    expect tab.is_visible("5 tasks · 42.5 h to go · all done by Mon, Mar 8")
    expect not tab.is_visible("Start")
  })
}

test "an empty queue says what to do next" {
  play(() => {
    office = open_office()
    tab = office.sam.open_tab("/queues/{office.id}")
    expect tab.is_visible("Nothing is waiting.") and tab.is_visible("Invite a manager")
  })
}

test "the days follow as the assistant starts, re-estimates and finishes a task" {
  play(() => {
    office = busy_office()
    desk = office.sam.open_tab("/queues/{office.id}")
    watcher = office.bo.open_tab("/queues/{office.id}")
    desk.click("Start")
    desk.click("Update time left")
    desk.type("Hours left", "14")
    desk.click("Save")
    expect desk.has_text(css(".progress"), "about 14 h left")
    expect desk.is_visible("5 tasks · 50.5 h to go · all done by Tue, Mar 9")
    expect desk.texts(css(".entry .day"))
      == ["Tomorrow", "Thu, Mar 4", "Thu, Mar 4", "Thu, Mar 4", "Tue, Mar 9"]

    desk.click("Finish")
    desk.click("It's done")
    expect becomes_true(15s, () => watcher.count(css(".entry")) == 4)
    expect watcher.texts(css(".entry .day")) == ["Tomorrow", "Tomorrow", "Wed, Mar 3", "Fri, Mar 5"]
  })
}

test "a screen that's left open keeps up with the clock" {
  play(() => {
    office = open_office()
    office.add(office.ann, "Call", 0.25)
    desk = office.sam.open_tab("/queues/{office.id}")
    desk.click("Start")
    expect desk.has_text(css(".progress"), "about 15 min left")
    wait(18m)
    expect desk.is_visible("running over")
  })
}
