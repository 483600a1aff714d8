// The Ask screen, on which a manager chooses a task to offer, sees the effect, and proposes a swap.
import test_server
import test_tabs { BrowserTab, css }
import server/scenarios { TestClient, becomes_true, wait }
import ./main { play }
import ./office { Office, busy_office, open_office }
import ./schedule { march }
import ./swaps

with scenarios, test_tabs

const offer_box = "Your task to move up"
const reason_box = "Why do you need it? (optional)"
const previews = "/_calls/swap_lists/preview"
const deposit = "They want a deposit."

// The manager has asked for place 1 and typed any reason. The box still has their nearest task.
fn asking(office: Office, manager: TestClient, reason: Str? = none) -> BrowserTab {
  tab = manager.open_tab("/queues/{office.id}")
  tab.click("Ask for place 1")
  if reason is some(text) { tab.type(reason_box, text) }
  tab
}

// ## The effect

// The tasks end after 6, 18, 21, 22.5 and 42.5 hours. With Venue first and Report last, they'd end
// after 20, 32, 35, 36.5 and 42.5. It's ten o'clock, so Monday has 7 hours left.
test "a manager previews a swap and proposes it, and its holder sees the same and accepts" {
  play(() => {
    office = busy_office()
    office.revise("Survey", it => { it.needed_by = march(4) })
    wait(1h)

    asker = asking(office, office.bo)
    expect asker.texts(css(".shifts .title")) == ["Flights", "Report"]
    expect asker.texts(css(".impacts li")).sorted()
      == ["Ann 1 task later", "Bo (you) 1 task sooner", "Cy no change"]
    asker.type(offer_box, "5. Venue")
    asker.type(reason_box, deposit)
    asker.click("Propose swap")
    expect asker.is_visible("You ask Ann for place 1, and offer place 5")

    holder = office.ann.open_tab("/queues/{office.id}")
    expect holder.texts(css("nav .count")) == ["1 waiting"]
    expect holder.texts(css(".entry:has(.badge) .title")) == ["Report", "Venue"]
    holder.click("Have a look")
    expect holder.is_visible(deposit)
    expect holder.texts(css(".impacts li")).sorted()
      == ["Ann (you) 2 tasks later", "Bo 1 task sooner 1 task later", "Cy 1 task later"]
    for tab in [copy asker, copy holder] {
      expect tab.texts(css(".shifts .ticket")) == ["1", "2", "3", "4", "5"]
      expect tab.texts(css(".shifts .title")) == ["Venue", "Flights", "Survey", "Minutes", "Report"]
      expect tab.texts(css(".before"))
        == ["Mon, Mar 8", "Wed, Mar 3", "Wed, Mar 3", "Wed, Mar 3", "Today"]
      expect tab.texts(css(".after"))
        == ["Wed, Mar 3", "Fri, Mar 5", "Fri, Mar 5", "Fri, Mar 5", "Mon, Mar 8"]
      expect tab.texts(css(".change")) == [
        "5 days sooner",
        "2 days later",
        "2 days later Becomes late",
        "2 days later",
        "7 days later",
      ]
    }

    promised = holder.texts(css(".after"))
    holder.click("Accept swap")
    holder.click("Queue")
    expect office.order() == "Venue Flights Survey Minutes Report"
    expect holder.texts(css(".entry .day")) == promised
  })
}

test "a swap's effect says which tasks get back on time, and which are still late" {
  play(() => {
    office = open_office()
    office.add(office.ann, "A", 8)
    office.add(office.cy, "B", 8)
    office.add(office.bo, "C", 8)
    for title in ["B", "C"] {
      office.revise(title, it => { it.needed_by = march(1) })
    }

    tab = asking(office, office.bo)
    expect tab.texts(css(".shifts .title")) == ["C", "B", "A"]
    expect tab.texts(css(".change"))
      == ["2 days sooner Back on time", "Same day Still late", "2 days later"]
  })
}

test "a swap's effect lists a task on hold that it passes over, with no day" {
  play(() => {
    office = busy_office()
    office.hold("Report")
    office.hold("Flights")
    office.sam.send(office.releasing("Report"))
    tab = office.cy.open_tab("/queues/{office.id}")
    expect not tab.is_visible("Ask for place 2")
    tab.click("Ask for place 1")
    expect tab.texts(css(".shifts .title")) == ["Survey", "Flights", "Report"]
    expect tab.texts(css(".before")) == ["Tomorrow", "On hold", "Today"]
    expect tab.texts(css(".after")) == ["Today", "On hold", "Tomorrow"]
    expect tab.texts(css(".impacts li")).sorted()
      == ["Ann 1 task later", "Bo no change", "Cy (you) 1 task sooner"]
  })
}

// ## Choosing a task

test "a manager is offered only the places that they could get" {
  play(() => {
    office = busy_office()
    office.start("Report")
    tab = office.cy.open_tab("/queues/{office.id}")
    expect tab.texts(css(".entry:has(.actions a) .title")) == ["Flights"]
  })
}

test "the task on offer doesn't change while its manager writes their reason" {
  play(() => {
    office = busy_office()
    earlier = office.propose(office.bo, "Flights", "Report")
    tab = asking(office, office.bo)
    expect tab.texts(css(".shifts .title")).first() == "Venue"
    tab.type(reason_box, deposit)
    office.ann.send(Server.swaps.decline(office.id, earlier, ""))
    wait(10s)

    tab.click("Propose swap")
    [swap] = office.open_swaps(office.ann) else never
    expect swap.effect.rising.title == "Venue"
    expect swap.reason == deposit
  })
}

test "no other task is offered in place of one that can't be" {
  play(() => {
    office = busy_office()
    tab = asking(office, office.bo)
    tab.type(offer_box, "5. Venue")
    _ = office.propose(office.bo, "Venue", "Survey")
    wait(10s)
    tab.click("Propose swap")
    expect office.open_swaps(office.bo).size == 1
    expect tab.has_text(css("body"), "You've already asked for a swap for that task.")
  })
}

test "a reason isn't lost by choosing another task to offer" {
  play(() => {
    office = busy_office()
    tab = asking(office, office.bo, deposit)
    tab.type(offer_box, "5. Venue")
    tab.click("Propose swap")
    expect tab.is_visible("You ask Ann for place 1, and offer place 5")
    expect tab.texts(css(".swap blockquote")) == [deposit]
  })
}

// ## On a slow line

test "a press before the chosen task's effect has come proposes nothing, and keeps the reason" {
  play(() => {
    office = busy_office()
    (tab, venue) = (asking(office, office.bo, deposit), office.id_of("Venue"))
    tab.set_network(:late_reply(1s), only: previews)
    tab.type(offer_box, "5. Venue")
    always(
      () => tab.value(offer_box) == venue,
      () => {
        wait(800ms)
        tab.click("Propose swap")
        expect tab.has_text(css("form"), "Nothing was proposed")
        expect becomes_true(1s, () => tab.texts(css(".shifts .title")).first() == "Venue")
      },
    )

    expect office.open_swaps(office.ann).is_empty() and tab.value(reason_box) == deposit
    wait(1s)
    tab.click("Propose swap")
    [swap] = office.open_swaps(office.ann) else never
    expect swap.reason == deposit
    expect office.last_line() == "Bo asked to swap “Venue” (5) with “Report” (1)"
  })
}

test "if the chosen task's effect never comes, the earlier task still isn't offered" {
  play(() => {
    office = busy_office()
    tab = asking(office, office.bo, deposit)
    tab.set_network(:lost_request(test_server.every_time), only: previews)
    tab.type(offer_box, "5. Venue")
    for pause in [800ms, 5s, 30s, 2m] {
      wait(pause)
      tab.click("Propose swap")
      expect office.open_swaps(office.ann).is_empty()
      expect tab.value(offer_box) == office.id_of("Venue")
      expect tab.value(reason_box) == deposit
    }

    tab.set_network(:ok)
    expect becomes_true(2m, () => tab.texts(css(".shifts .title")).first() == "Venue")
    wait(1s)
    tab.click("Propose swap")
    expect office.open_swaps(office.ann).map(it => copy it.effect.rising.title) == ["Venue"]
  })
}

test "a preview that arrives after its choice was taken back changes nothing" {
  play(() => {
    office = busy_office()
    tab = asking(office, office.bo, deposit)
    tab.set_network(:late_reply(1s), only: previews)
    for choice in ["5. Venue", "2. Flights"] { tab.type(offer_box, choice) }
    wait(2s)
    tab.click("Propose swap")
    expect office.last_line() == "Bo asked to swap “Flights” (2) with “Report” (1)"
  })
}

// Each choice's preview takes its own time, so they can arrive in any order, and around any press.
test "however previews are delayed, a swap offers the last choice, with the effect on the screen" {
  set_time_limit(2m)
  titles = ["Venue", each("Flights", "Venue", "Badges"), "Badges"]
  delays = each([1050ms, 2050ms, 550ms], [3050ms, 550ms, 1050ms])
  (pause, first_press) = (each(0ms, 800ms, 1500ms), each(0, 1, 2))
  play(() => {
    office = busy_office()
    office.add(office.bo, "Badges", 1)
    tab = asking(office, office.bo, deposit)
    var time_to_go = 0ms
    for i, title in titles {
      entry = office.entry(title)

      // Choosing the same task again asks for no new preview.
      if entry.id != tab.value(offer_box) {
        tab.set_network(:late_reply(delays[i]), only: previews, optional: true)
        time_to_go = delays[i]
      }

      tab.type(offer_box, "{entry.number}. {title}")
      wait(pause)
      time_to_go -= pause
      expect tab.value(offer_box) == entry.id and tab.value(reason_box) == deposit
      shown = tab.texts(css(".shifts .title"))
      expect if shown.is_empty() { time_to_go > 0ms } else { shown[0] == title }
      if i < first_press { continue }

      tab.click("Propose swap")
      expect office.open_swaps(office.ann).map(it => copy it.effect.rising.id)
        == if shown.is_empty() { [] } else { [copy entry.id] }
      if not shown.is_empty() { return }
    }
  })
}

test "proposing a swap doesn't show an error while the next screen loads" {
  play(() => {
    office = busy_office()
    tab = asking(office, each(copy office.cy, copy office.bo))
    tab.set_network(:late_reply(1s), only: "/_calls/swap_lists/open")
    tab.click("Propose swap")
    expect not tab.is_visible("Dismiss")
    expect becomes_true(5s, () => tab.is_visible("Take it back"))
  })
}
