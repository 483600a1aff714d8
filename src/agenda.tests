import test_tabs { css }
import server/scenarios { wait }
import ./main { play }
import ./office { busy_office, open_office }

test "the days ahead are filled in order, starting from now" with scenarios, test_tabs {
  play(() => {
    office = busy_office()
    wait(1h)
    tab = office.ann.open_tab("/queues/{office.id}")
    expect tab.texts(css(".agenda small"))
      == ["Today", "Tomorrow", "Wed, Mar 3", "Thu, Mar 4", "Fri, Mar 5", "Mon, Mar 8"]

    // Wednesday's last half hour is too narrow for its number.
    expect tab.texts(css(".stint")) == ["1", "2", "2", "2", "3", "4", "", "5", "5", "5"]
    expect tab.attribute(css(".gone"), "style")?.contains("12.5%") == true

    wednesday = ".agenda li:nth-child(3)"
    expect tab.texts(css("{wednesday} .stint")) == ["2", "3", "4", ""]
    expect tab.attribute(css("{wednesday} .mine"), "style")?.contains("18.75%") == true
    expect tab.attribute(css("{wednesday} .stint:last-child"), "data-tip") == "Venue · 30 min"
  })
}

test "only the first ten days of a longer list are drawn" with scenarios, test_tabs {
  play(() => {
    office = open_office()
    office.add(office.ann, "Audit", 200)
    tab = office.ann.open_tab("/queues/{office.id}")
    expect tab.texts(css(".entry .day")) == ["Fri, Apr 2"]
    days = tab.texts(css(".agenda small"))
    expect (days.size, days.first(), days.last()) == (10, "Today", "Fri, Mar 12")
  })
}
