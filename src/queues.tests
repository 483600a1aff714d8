import test_tabs { css, open_tab }
import server/scenarios
import ./account { join_by_form, joined }
import ./hours
import ./main { play }
import ./office { busy_office }

with scenarios

test "someone joins and makes a queue, which nobody else is shown" with test_tabs {
  play(() => {
    tab = open_tab("/")
    join_by_form(tab, "sam")
    tab.type("Name of your queue", "Front office")
    tab.click("Make my queue")
    tab.visit("/")
    expect tab.texts(css(".queue-card h2")) == ["Front office"]
    expect joined("ann").send(Server.queues.mine()).is_empty()
  })
}

test "each person's first screen says what's waiting for them" with test_tabs {
  play(() => {
    (office, di) = (busy_office(), joined("Di"))
    di.send(Server.team.ask_to_join(office.id))
    _ = office.propose(office.bo, "Venue", "Report")
    expect office.sam.open_tab("/").texts(css(".badge"))
      == ["1 asking to join", "You're the assistant"]
    expect office.ann.open_tab("/").texts(css(".badge")) == ["1 swap to answer", "You're a manager"]
    expect office.bo.open_tab("/").texts(css(".badge")) == ["You're a manager"]
    expect di.open_tab("/").texts(css(".badge")) == ["Waiting to be let in"]
  })
}

test "a queue gets the zone of its maker's browser, or UTC if that's unknown" {
  (guess, zone) = each(("Asia/Tokyo", "Asia/Tokyo"), ("Mars/Olympus", "UTC"))
  play(() => {
    sam = joined("Sam")
    id = sam.send(Server.queues.create(guess, "Front office"))
    expect sam.send(Server.hours.show(id)).week.zone == zone
  })
}
