import test_tabs { css, open_tab }
import server/scenarios
import ./account { join_by_form, joined }
import ./main { play }

with scenarios

test "someone joins and makes a queue, which nobody else is shown" with test_tabs {
  play(() => {
    tab = open_tab("/")
    join_by_form(tab, "sam")
    tab.type("Name of your queue", "Front office")
    tab.click("Make my queue")
    tab.visit("/")
    expect tab.texts(css(".queue-card h2")) == ["Front office"]
    expect joined("ann").send(Server.queues.mine()).is_empty()
  })
}
