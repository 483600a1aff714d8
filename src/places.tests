import calls { Edit, Seen }
import tasks
import test_tabs { css }
import server/scenarios { TestClient, anonymous, becomes_true, kill, start, wait }
import ./account { joined, signed_in }
import ./main { play }
import ./office { Office, busy_office, member_id, move_last_up, open_office }
import ./schedule { march }
import ./board
import ./team
import ./swap_lists
import ./work { Hours }

with scenarios

test "managers who rearrange at the same time each get their own order" {
  play(() => {
    office = busy_office()
    wishes = [(copy office.ann, ["Minutes", "Report"]), (copy office.bo, ["Venue", "Flights"])]
    moves = wishes.map(wish => office.rearranging(wish.1))
    simulate(only: [], () => {
      _ = tasks.map_index(2, i => wishes[i].0.post_call(moves[i]))
      expect office.order() == "Minutes Venue Survey Report Flights"
    })
  })
}

test "nobody else can edit, withdraw or move a manager's task, not even the assistant" {
  play(() => {
    office = busy_office()
    revising = office.revising("Report", it => { it = Details { title: "Nothing", hours: 1 } })
    for person in [copy office.bo, copy office.sam] {
      expect person.send(revising) fails e and e.kind is :forbidden
      expect person.send(office.withdrawing("Report")) fails e and e.kind is :forbidden
      expect person.send(office.rearranging(["Report"])) fails e and e.kind is :forbidden
    }

    adding = Server.places.add(office.id, office.entry("Report").details)
    expect office.sam.send(adding) fails e and e.kind is :forbidden
  })
}

test "a stranger can't see the list or add to it, and nor can the site's admin" {
  play(() => {
    Office { id, .. } = busy_office()
    expect anonymous().send(Server.board.show(id)) fails e and e.kind is :signed_out
    for outsider in [joined("mal"), signed_in("admin")] {
      expect outsider.send(Server.history.activity(id, "")) fails e and e.kind is :not_found
      expect outsider.send(Server.swap_lists.preview(id, "", "")) fails e and e.kind is :not_found
      expect outsider.send(Server.board.show(id)) fails e and e.kind is :not_found
      expect outsider.send(Server.places.add(id, Details { title: "Mine", hours: 1 })) fails e
        and e.kind is :not_found
    }
  })
}

test "a task is added once, even if it's sent again after a crash" {
  play(() => {
    office = busy_office()
    same_call = office.cy.with_header("idempotency-key", "k1")
    adding = Server.places.add(office.id, Details { title: "Badges", hours: 1 })
    _ = simulate(() => same_call.post_call(adding))
    _ = same_call.send(adding)
    kill()
    start([])
    expect office.order() == "Report Flights Survey Minutes Venue Badges"
  })
}

test "removing a manager withdraws their tasks, but not one that's being worked on" {
  play(() => {
    office = busy_office()
    office.start("Report")
    office.sam.send(Server.team.remove(office.id, member_id(office.sam, office.id, "Ann")))
    expect office.order() == "Report Flights Survey Venue"
  })
}

test "an overdue task can still be edited, but not from a screen that's out of date" {
  play(() => {
    office = busy_office()
    Office { id, ann, .. } = office
    first = Details { title: "Badges", hours: 1, needed_by: march(1) }
    task_id = ann.send(Server.places.add(id, first))
    wait(48h)
    stale = office.revising("Badges", it => { it.hours = 3 })
    office.revise("Badges", it => { it.hours = 2 })

    expect ann.send(stale) fails e and e.code == "changed_elsewhere"
    expect ann.send(Server.places.withdraw(id, task_id, 6, Seen.of(first))) fails e
      and e.code == "changed_elsewhere"
  })
}

// ## Through the page

test "a manager adds a task, has their mistakes explained, and sees that it will be late"
    with test_tabs {
  play(() => {
    office = busy_office()
    tab = office.cy.open_tab("/queues/{office.id}")
    tab.click("Add a task")
    tab.type("Task", "Badges")
    tab.type("Estimated hours", "0")
    tab.click("Add to the queue")
    expect tab.is_visible("Enter from 0.25 to 200 hours.")

    tab.type("Estimated hours", "7.5")
    tab.type("Needed by (optional)", "2027-02-28")
    tab.click("Add to the queue")
    expect tab.is_visible("That day has already passed.")

    tab.type("Needed by (optional)", "2027-03-08")
    tab.set_network(:lost_reply(1))
    tab.click("Add to the queue")
    wait(45s)
    expect office.order() == "Report Flights Survey Minutes Venue Badges"
    expect tab.texts(css(".entry .day")).last() == "Tue, Mar 9"
    expect tab.is_visible("Misses Mon, Mar 8")
  })
}

test "a manager edits a task, and withdraws another" with test_tabs {
  play(() => {
    office = busy_office()
    tab = office.ann.open_tab("/queues/{office.id}")
    tab.click("Options for Minutes")
    tab.click("Edit")
    tab.type("Needed by (optional)", "2027-03-03")
    tab.type("Notes (optional)", "Keep them short.")
    tab.click("Save")
    expect tab.is_visible("Keep them short.") and tab.is_visible("Needed by Wed, Mar 3")

    tab.click("Options for Report")
    tab.click("Withdraw")
    tab.click("Withdraw it")
    expect tab.texts(css(".entry .title")) == ["Flights", "Survey", "Minutes", "Venue"]
  })
}

test "a manager moves a task up among their own places" with test_tabs {
  play(() => {
    office = busy_office()
    tab = office.ann.open_tab("/queues/{office.id}")
    move_last_up(tab)
    expect tab.texts(css(".own-places .ticket")) == ["1", "4"]
    expect tab.texts(css(".entry .title")) == ["Minutes", "Flights", "Survey", "Report", "Venue"]
  })
}

test "a move goes back if the assistant starts the task while it's on its way" with test_tabs {
  play(() => {
    office = busy_office()
    tab = office.ann.open_tab("/queues/{office.id}")
    tab.set_network(:late_request(2s))
    move_last_up(tab)
    expect tab.texts(css(".own-places .what")) == ["Minutes", "Report"]
    expect tab.texts(css(".own-places .ticket")) == ["1", "4"]

    office.start("Report")
    expect becomes_true(10s, () => tab.has_text(css("body"), "Your tasks have changed"))
    expect office.order() == "Report Flights Survey Minutes Venue"
  })
}

test "drags that follow each other on a bad line are all saved" with test_tabs {
  play(() => {
    office = busy_office()
    tab = office.ann.open_tab("/queues/{office.id}")
    tab.set_network(each(:late_request(2s), :lost_reply(1)))
    for _ in 0..3 { move_last_up(tab) }
    wait(45s)
    expect office.order() == "Minutes Flights Survey Report Venue"
    latest = office.ann.send(Server.history.activity(office.id, "")).happenings
    expect latest.map(it => copy it.text).filter(text => text.starts_with("rearranged")) == [
      "rearranged their own places",
      "rearranged their own places, which put back Bo (1 task)",
      "rearranged their own places",
    ]
  })
}

test "a drag that crosses an accepted swap doesn't undo it" with test_tabs {
  play(() => {
    office = busy_office()
    office.add(office.bo, "Badges", 1)
    accepting = office.accepting(office.ann, office.propose(office.bo, "Badges", "Report"))
    tab = office.bo.open_tab("/queues/{office.id}")
    tab.set_network(:late_request(2s))
    move_last_up(tab)
    office.ann.send(accepting)
    wait(10s)
    expect office.order() == "Badges Flights Survey Minutes Venue Report"
  })
}

test "a manager who agrees to give up place 5 doesn't lose place 1" with test_tabs {
  play(() => {
    office = busy_office()
    accepting = office.accepting(office.ann, office.propose(office.bo, "Venue", "Report"))
    tab = office.bo.open_tab("/queues/{office.id}")
    tab.click("Options for Venue")
    tab.click("Withdraw")
    office.ann.send(accepting)
    wait(10s)
    expect tab.has_text(css("dialog"), "You'll give up place 5")
    tab.click("Withdraw it")
    expect office.order() == "Venue Flights Survey Minutes Report"

    tab.click("Options for Venue")
    tab.click("Withdraw")
    expect tab.has_text(css("dialog"), "You'll give up place 1")
    tab.click("Withdraw it")
    expect office.order() == "Flights Survey Minutes Report"
  })
}

// ## What "Your places" says

const no_tasks = "You have no tasks waiting. Each one that you add gets you a place."
const none_can_move = "None of your tasks can move. Each task that you add gets you a place."
const one_place = "You hold one place. To move higher, ask for a swap."
const one_can_move = "Only one of your tasks can move. To move it higher, ask for a swap."
const drag_them = "Drag your tasks into any order. The numbers stay yours, and nobody else moves."

// Plays steps such as "Ann adds A 6, Sam starts A", where 6 is the task's hours.
fn act_out(office: Office, story: Str) {
  for step in story.split(',') {
    match step.words().list() {
      [] => {}
      ["five", "tasks"] => office.add_five_tasks()
      ["an", "hour", "passes"] => wait(1h)
      [name, "adds", title, hours] =>
        office.add(office.person(name), title, Hours.units(100 * (hours.to_int() else never)))
      ["Sam", "starts", title] => office.start(title)
      ["Sam", "holds", title] => office.hold(title)
      [name, "releases", title] => office.person(name).send(office.releasing(title))
      else => panic("there's no such step")
    }
  }
}

// A story, and then what Ann, Bo and Cy should be told.
fn each_story() -> (Text, [Str; 3]) {
  match each(0, 1, 2) {
    // Each manager has a different number of tasks that can move.
    0 => {
      steps = each(
        "Sam starts Report",
        "Sam holds Report",
        "Sam starts Report, Sam holds Report, Sam releases Report",
      )

      ("five tasks, {steps}", [one_can_move, drag_them, one_place])
    }

    // Ann's only task was stopped and released, and Bo's is being worked on.
    1 => (
      "Ann adds A 6, Bo adds B 2, Sam starts A, an hour passes, Sam holds A, Sam starts B, Ann releases A",
      [none_can_move, none_can_move, no_tasks],
    )

    // Ann gets up to two tasks that can move, after one in each state that stops a task from
    // moving.
    else => {
      fixed = each(
        "",
        "Ann adds A 1, Sam starts A",
        "Ann adds A 1, Sam holds A",
        "Ann adds A 1, Sam starts A, Sam holds A",
        "Ann adds A 1, Sam starts A, Sam holds A, Sam releases A",
        "Ann adds A 1, Sam holds A, Ann adds B 1, Sam starts B",
      )

      movable = each(0, 1, 2)
      for_ann = if fixed == "" {
        [no_tasks, one_place, drag_them]
      } else {
        [none_can_move, one_can_move, drag_them]
      }

      (
        "{fixed}, Bo adds Other 1{", Ann adds Free 1".repeat(movable)}",
        [for_ann[movable], one_place, no_tasks],
      )
    }
  }
}

test "whatever has become of a manager's tasks, what \"Your places\" says of them is true"
    with test_tabs {
  set_time_limit(4m)
  (story, expected) = each_story()
  play(() => {
    office = open_office()
    act_out(office, story)
    for i, manager in [office.ann, office.bo, office.cy] {
      expect manager.open_tab("/queues/{office.id}").texts(css(".own-places p"))[0] == expected[i]
    }
  })
}
