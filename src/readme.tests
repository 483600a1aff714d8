// README.md's example, step by step. If this has to change, so does that.
import test_tabs { css, open_tab }
import server/scenarios { becomes_true }
import ./account { join_by_form }
import ./main { play }

test "the example in README.md runs as it's shown" with scenarios, test_tabs {
  set_time_limit(2m)
  play(() => {
    sam = open_tab("/", browser: "sam")
    join_by_form(sam, "Sam")
    sam.type("Name of your queue", "Front office")
    sam.click("Make my queue")
    sam.click("Team")
    link = "/join/{sam.value("Link for managers").cut_last('/').1 else never}"

    (ann, bo) = (open_tab(link, browser: "ann"), open_tab(link, browser: "bo"))
    for (tab, name, title) in [(ann, "Ann", "Report"), (bo, "Bo", "Flights")] {
      join_by_form(tab, name)
      tab.click("Ask to join")
      expect becomes_true(15s, () => sam.is_visible("Let {name} in"))
      sam.click("Let {name} in")
      expect becomes_true(15s, () => tab.is_visible("Open the queue"))
      for label in ["Open the queue", "Add a task"] { tab.click(label) }
      tab.type("Task", title)
      tab.type("Estimated hours", "8")
      tab.click("Add to the queue")
    }

    expect bo.texts(css(".entry .title")) == ["Report", "Flights"]
    bo.click("Ask for place 1")
    expect bo.texts(css(".impacts li")) == ["Ann 1 task later", "Bo (you) 1 task sooner"]
    bo.click("Propose swap")

    expect becomes_true(15s, () => ann.is_visible("Have a look"))
    for label in ["Have a look", "Accept swap", "Queue"] { ann.click(label) }
    expect ann.texts(css(".entry .title")) == ["Flights", "Report"]

    for label in ["Queue", "Start", "Finish", "It's done"] { sam.click(label) }
    expect sam.texts(css(".entry .title")) == ["Report"]
    sam.click("History")
    expect sam.texts(css("tbody td"))[..3] == ["Flights", "Bo", "8 h"]
    expect sam.texts(css(".activity p"))[..4] == [
      "Sam (you) finished “Flights”",
      "Sam (you) started “Flights”",
      "Ann agreed to swap “Flights” (2) with “Report” (1)",
      "Bo asked to swap “Flights” (2) with “Report” (1)",
    ]
  })
}
