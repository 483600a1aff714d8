import calls { Edit, Seen }
import tasks
import test_tabs { css }
import server/scenarios { TestClient, anonymous, becomes_true, kill, start, wait }
import ./account { joined, signed_in }
import ./main { play }
import ./office { Office, busy_office, member_id, move_last_up, open_office }
import ./schedule { march }
import ./board
import ./team
import ./swap_lists

with scenarios

test "managers who rearrange at the same time each get their own order" {
  play(() => {
    office = busy_office()
    wishes = [(copy office.ann, ["Minutes", "Report"]), (copy office.bo, ["Venue", "Flights"])]
    moves = wishes.map(wish => office.rearranging(wish.1))
    simulate(only: [], () => {
      _ = tasks.map_index(2, i => wishes[i].0.post_call(moves[i]))
      expect office.order() == "Minutes Venue Survey Report Flights"
    })
  })
}

test "nobody else can edit, withdraw or move a manager's task, not even the assistant" {
  play(() => {
    office = busy_office()
    revising = office.revising("Report", it => { it = Details { title: "Nothing", hours: 1 } })
    for person in [copy office.bo, copy office.sam] {
      expect person.send(revising) fails e and e.kind is :forbidden
      expect person.send(office.withdrawing("Report")) fails e and e.kind is :forbidden
      expect person.send(office.rearranging(["Report"])) fails e and e.kind is :forbidden
    }

    adding = Server.places.add(office.id, office.entry("Report").details)
    expect office.sam.send(adding) fails e and e.kind is :forbidden
  })
}

test "a stranger can't see the list or add to it, and nor can the site's admin" {
  play(() => {
    Office { id, .. } = busy_office()
    expect anonymous().send(Server.board.show(id)) fails e and e.kind is :signed_out
    for outsider in [joined("mal"), signed_in("admin")] {
      expect outsider.send(Server.history.activity(id, "")) fails e and e.kind is :not_found
      expect outsider.send(Server.swap_lists.preview(id, "", "")) fails e and e.kind is :not_found
      expect outsider.send(Server.board.show(id)) fails e and e.kind is :not_found
      expect outsider.send(Server.places.add(id, Details { title: "Mine", hours: 1 })) fails e
        and e.kind is :not_found
    }
  })
}

test "a task is added once, even if it's sent again after a crash" {
  play(() => {
    office = busy_office()
    same_call = office.cy.with_header("idempotency-key", "k1")
    adding = Server.places.add(office.id, Details { title: "Badges", hours: 1 })
    _ = simulate(() => same_call.post_call(adding))
    _ = same_call.send(adding)
    kill()
    start([])
    expect office.order() == "Report Flights Survey Minutes Venue Badges"
  })
}

test "removing a manager withdraws their tasks, but not one that's being worked on" {
  play(() => {
    office = busy_office()
    office.start("Report")
    office.sam.send(Server.team.remove(office.id, member_id(office.sam, office.id, "Ann")))
    expect office.order() == "Report Flights Survey Venue"
  })
}

test "an overdue task can still be edited, but not from a screen that's out of date" {
  play(() => {
    office = busy_office()
    Office { id, ann, .. } = office
    first = Details { title: "Badges", hours: 1, needed_by: march(1) }
    task_id = ann.send(Server.places.add(id, first))
    wait(48h)
    stale = office.revising("Badges", it => { it.hours = 3 })
    office.revise("Badges", it => { it.hours = 2 })

    expect ann.send(stale) fails e and e.code == "changed_elsewhere"
    expect ann.send(Server.places.withdraw(id, task_id, 6, Seen.of(first))) fails e
      and e.code == "changed_elsewhere"
  })
}

// ## Through the page

test "a manager adds a task, has their mistakes explained, and sees that it will be late"
    with test_tabs {
  play(() => {
    office = busy_office()
    tab = office.cy.open_tab("/queues/{office.id}")
    tab.click("Add a task")
    tab.type("Task", "Badges")
    tab.type("Estimated hours", "0")
    tab.click("Add to the queue")
    expect tab.is_visible("Enter from 0.25 to 200 hours.")

    tab.type("Estimated hours", "7.5")
    tab.type("Needed by (optional)", "2027-02-28")
    tab.click("Add to the queue")
    expect tab.is_visible("That day has already passed.")

    tab.type("Needed by (optional)", "2027-03-08")
    tab.set_network(:lost_reply(1))
    tab.click("Add to the queue")
    wait(45s)
    expect office.order() == "Report Flights Survey Minutes Venue Badges"
    expect tab.texts(css(".entry .day")).last() == "Tue, Mar 9"
    expect tab.is_visible("Misses Mon, Mar 8")
  })
}

test "a manager edits a task, and withdraws another" with test_tabs {
  play(() => {
    office = busy_office()
    tab = office.ann.open_tab("/queues/{office.id}")
    tab.click("Options for Minutes")
    tab.click("Edit")
    tab.type("Needed by (optional)", "2027-03-03")
    tab.type("Notes (optional)", "Keep them short.")
    tab.click("Save")
    expect tab.is_visible("Keep them short.") and tab.is_visible("Needed by Wed, Mar 3")

    tab.click("Options for Report")
    tab.click("Withdraw")
    tab.click("Withdraw it")
    expect tab.texts(css(".entry .title")) == ["Flights", "Survey", "Minutes", "Venue"]
  })
}

test "a manager moves a task up among their own places" with test_tabs {
  play(() => {
    office = busy_office()
    tab = office.ann.open_tab("/queues/{office.id}")
    move_last_up(tab)
    expect tab.texts(css(".own-places .ticket")) == ["1", "4"]
    expect tab.texts(css(".entry .title")) == ["Minutes", "Flights", "Survey", "Report", "Venue"]
  })
}

test "a manager is only told that they hold one place if they do" with test_tabs {
  steps = each("start", "hold", "start hold release")
  play(() => {
    office = busy_office()
    if steps.contains("start") { office.start("Report") }
    if steps.contains("hold") { office.hold("Report") }
    if steps.contains("release") { office.sam.send(office.releasing("Report")) }
    expect [office.ann, office.bo, office.cy].map(it => advice_for(office, it)) == [
      "Only one of your tasks can move. To move it higher, ask for a swap.",
      "Drag your tasks into any order. The numbers stay yours, and nobody else moves.",
      "You hold one place. To move higher, ask for a swap.",
    ]
  })
}

fn advice_for(office: Office, manager: TestClient) -> Text {
  copy manager.open_tab("/queues/{office.id}").texts(css(".own-places p"))[0]
}

test "a manager whose only task can't move isn't told that they have none" with test_tabs {
  play(() => {
    office = open_office()
    office.add(office.ann, "A", 6)
    office.add(office.bo, "B", 2)
    office.start("A")
    wait(1h)
    office.hold("A")
    office.start("B")
    office.ann.send(office.releasing("A"))
    expect [office.ann, office.bo, office.cy].map(it => advice_for(office, it)) == [
      "None of your tasks can move. Each task that you add gets you a place.",
      "None of your tasks can move. Each task that you add gets you a place.",
      "You have no tasks waiting. Each one that you add gets you a place.",
    ]
  })
}

// Ann gets up to two tasks that can move, after one in each state that stops a task from moving.
test "whatever has become of a manager's tasks, what \"Your places\" says of them is true"
    with test_tabs {
  set_time_limit(2m)
  steps = each(
    "",
    "add start",
    "add hold",
    "add start hold",
    "add start hold release",
    "add hold add start",
  )
  movable = each(0, 1, 2)
  play(() => {
    office = open_office()
    var fixed = 0
    for step in steps.words() {
      if step == "add" { fixed += 1 }
      title = "Fixed {fixed}"
      match step {
        "add" => office.add(office.ann, title, 1)
        "start" => office.start(title)
        "hold" => office.hold(title)
        else => office.sam.send(office.releasing(title))
      }
    }

    office.add(office.bo, "Other", 1)
    for _ in 0..movable { office.add(office.ann, "Free", 1) }
    advice = advice_for(office, office.ann)
    expect advice.contains("no tasks") == (fixed + movable == 0)
    expect advice.contains("None of your tasks can move") == (fixed > 0 and movable == 0)
    expect advice.contains("You hold one place") == (fixed == 0 and movable == 1)
    expect advice.contains("Only one of your tasks can move") == (fixed > 0 and movable == 1)
    expect advice.contains("Drag") == (movable > 1)
  })
}

test "a move goes back if the assistant starts the task while it's on its way" with test_tabs {
  play(() => {
    office = busy_office()
    tab = office.ann.open_tab("/queues/{office.id}")
    tab.set_network(:late_request(2s))
    move_last_up(tab)
    expect tab.texts(css(".own-places .what")) == ["Minutes", "Report"]
    expect tab.texts(css(".own-places .ticket")) == ["1", "4"]

    office.start("Report")
    expect becomes_true(10s, () => tab.has_text(css("body"), "Your tasks have changed"))
    expect office.order() == "Report Flights Survey Minutes Venue"
  })
}

test "drags that follow each other on a bad line are all saved" with test_tabs {
  play(() => {
    office = busy_office()
    tab = office.ann.open_tab("/queues/{office.id}")
    tab.set_network(each(:late_request(2s), :lost_reply(1)))
    for _ in 0..3 { move_last_up(tab) }
    wait(45s)
    expect office.order() == "Minutes Flights Survey Report Venue"
    latest = office.ann.send(Server.history.activity(office.id, "")).happenings
    expect latest.map(it => copy it.text).filter(text => text.starts_with("rearranged")) == [
      "rearranged their own places",
      "rearranged their own places, which put back Bo (1 task)",
      "rearranged their own places",
    ]
  })
}

test "a drag that crosses an accepted swap doesn't undo it" with test_tabs {
  play(() => {
    office = busy_office()
    office.add(office.bo, "Badges", 1)
    accepting = office.accepting(office.ann, office.propose(office.bo, "Badges", "Report"))
    tab = office.bo.open_tab("/queues/{office.id}")
    tab.set_network(:late_request(2s))
    move_last_up(tab)
    office.ann.send(accepting)
    wait(10s)
    expect office.order() == "Badges Flights Survey Minutes Venue Report"
  })
}

test "a manager who agrees to give up place 5 doesn't lose place 1" with test_tabs {
  play(() => {
    office = busy_office()
    accepting = office.accepting(office.ann, office.propose(office.bo, "Venue", "Report"))
    tab = office.bo.open_tab("/queues/{office.id}")
    tab.click("Options for Venue")
    tab.click("Withdraw")
    office.ann.send(accepting)
    wait(10s)
    expect tab.has_text(css("dialog"), "You'll give up place 5")
    tab.click("Withdraw it")
    expect office.order() == "Venue Flights Survey Minutes Report"

    tab.click("Options for Venue")
    tab.click("Withdraw")
    expect tab.has_text(css("dialog"), "You'll give up place 1")
    tab.click("Withdraw it")
    expect office.order() == "Flights Survey Minutes Report"
  })
}

test "the assistant doesn't start a task that has just been rewritten" with test_tabs {
  play(() => {
    office = busy_office()
    tab = office.sam.open_tab("/queues/{office.id}")
    tab.set_network(:late_request(2s))
    tab.click("Start")
    office.revise("Report", it => { it = Details { title: "Audit", hours: 200 } })
    wait(10s)
    expect not office.entry("Audit").is_worked_on
  })
}
