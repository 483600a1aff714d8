import calls { Edit }
import test_server
import test_tabs { BrowserTab, css }
import server/scenarios { becomes_true, wait }
import ./main { play }
import ./office { Office, busy_office, open_office }
import ./schedule { march }
import ./swaps

with scenarios, test_tabs

// The tasks end after 6, 18, 21, 22.5 and 42.5 hours. With Venue first and Report last, they'd end
// after 20, 32, 35, 36.5 and 42.5. It's ten o'clock, so Monday has 7 hours left.
test "a manager previews a swap and proposes it, and its holder sees the same and accepts" {
  play(() => {
    office = busy_office()
    office.revise("Survey", it => { it.needed_by = march(4) })
    wait(1h)

    asker = office.bo.open_tab("/queues/{office.id}")
    asker.click("Ask for place 1")
    expect asker.texts(css(".shifts .title")) == ["Flights", "Report"]
    expect asker.texts(css(".impacts li")).sorted()
      == ["Ann 1 task later", "Bo (you) 1 task sooner", "Cy no change"]
    asker.type("Your task to move up", "5. Venue")
    asker.type("Why do you need it? (optional)", "They want a deposit.")
    asker.click("Propose swap")
    expect asker.is_visible("You ask Ann for place 1, and offer place 5")

    holder = office.ann.open_tab("/queues/{office.id}")
    expect holder.texts(css("nav .count")) == ["1 waiting"]
    expect holder.texts(css(".entry:has(.badge) .title")) == ["Report", "Venue"]
    holder.click("Have a look")
    expect holder.is_visible("They want a deposit.")
    expect holder.texts(css(".impacts li")).sorted()
      == ["Ann (you) 2 tasks later", "Bo 1 task sooner 1 task later", "Cy 1 task later"]
    for tab in [copy asker, copy holder] {
      expect tab.texts(css(".shifts .ticket")) == ["1", "2", "3", "4", "5"]
      expect tab.texts(css(".shifts .title")) == ["Venue", "Flights", "Survey", "Minutes", "Report"]
      expect tab.texts(css(".before"))
        == ["Mon, Mar 8", "Wed, Mar 3", "Wed, Mar 3", "Wed, Mar 3", "Today"]
      expect tab.texts(css(".after"))
        == ["Wed, Mar 3", "Fri, Mar 5", "Fri, Mar 5", "Fri, Mar 5", "Mon, Mar 8"]
      expect tab.texts(css(".change")) == [
        "5 days sooner",
        "2 days later",
        "2 days later Becomes late",
        "2 days later",
        "7 days later",
      ]
    }

    promised = holder.texts(css(".after"))
    holder.click("Accept swap")
    holder.click("Queue")
    expect office.order() == "Venue Flights Survey Minutes Report"
    expect holder.texts(css(".entry .day")) == promised
  })
}

test "a manager is offered only the places that they could get" {
  play(() => {
    office = busy_office()
    office.start("Report")
    tab = office.cy.open_tab("/queues/{office.id}")
    expect tab.texts(css(".entry:has(.actions a) .title")) == ["Flights"]
  })
}

test "the task on offer doesn't change while its manager writes their reason" {
  play(() => {
    office = busy_office()
    earlier = office.propose(office.bo, "Flights", "Report")
    tab = office.bo.open_tab("/queues/{office.id}")
    tab.click("Ask for place 1")
    expect tab.texts(css(".shifts .title")).first() == "Venue"
    tab.type("Why do you need it? (optional)", "They want a deposit.")
    office.ann.send(Server.swaps.decline(office.id, earlier, ""))
    wait(10s)

    tab.click("Propose swap")
    [swap] = office.ann.send(Server.swap_lists.open(office.id)).open else never
    expect swap.effect.rising.title == "Venue"
    expect swap.reason == "They want a deposit."
  })
}

test "no other task is offered in place of one that can't be" {
  play(() => {
    office = busy_office()
    tab = office.bo.open_tab("/queues/{office.id}")
    tab.click("Ask for place 1")
    tab.type("Your task to move up", "5. Venue")
    _ = office.propose(office.bo, "Venue", "Survey")
    wait(10s)
    tab.click("Propose swap")
    expect office.bo.send(Server.swap_lists.open(office.id)).open.size == 1
    expect tab.has_text(css("body"), "You've already asked for a swap for that task.")
  })
}

test "a reason isn't lost by choosing another task to offer" {
  play(() => {
    office = busy_office()
    tab = office.bo.open_tab("/queues/{office.id}")
    tab.click("Ask for place 1")
    tab.type("Why do you need it? (optional)", "They want a deposit.")
    tab.type("Your task to move up", "5. Venue")
    tab.click("Propose swap")
    expect tab.is_visible("You ask Ann for place 1, and offer place 5")
    expect tab.texts(css(".swap blockquote")) == ["They want a deposit."]
  })
}

const offer_box = "Your task to move up"
const reason_box = "Why do you need it? (optional)"
const previews = "/_calls/swap_lists/preview"

// Bo has asked for place 1 and given his reason, and the box still says Flights.
fn asking(office: Office) -> BrowserTab {
  tab = office.bo.open_tab("/queues/{office.id}")
  tab.click("Ask for place 1")
  tab.type(reason_box, "They want a deposit.")
  tab
}

fn open_swaps(office: Office) -> List<OpenSwap> {
  office.ann.send(Server.swap_lists.open(office.id)).open
}

test "a press before the chosen task's effect has come proposes nothing, and keeps the reason" {
  play(() => {
    office = busy_office()
    (tab, venue) = (asking(office), office.id_of("Venue"))
    tab.set_network(:late_reply(1s), only: previews)
    tab.type(offer_box, "5. Venue")
    always(
      () => tab.value(offer_box) == venue,
      () => {
        wait(800ms)
        tab.click("Propose swap")
        expect tab.has_text(css("form"), "Nothing was proposed")
        expect becomes_true(1s, () => tab.texts(css(".shifts .title")).first() == "Venue")
      },
    )

    expect open_swaps(office).is_empty() and tab.value(reason_box) == "They want a deposit."
    wait(1s)
    tab.click("Propose swap")
    [swap] = open_swaps(office) else never
    expect swap.reason == "They want a deposit."
    expect office.last_line() == "Bo asked to swap “Venue” (5) with “Report” (1)"
  })
}

test "if the chosen task's effect never comes, the earlier task still isn't offered" {
  play(() => {
    office = busy_office()
    tab = asking(office)
    tab.set_network(:lost_request(test_server.every_time), only: previews)
    tab.type(offer_box, "5. Venue")
    for pause in [800ms, 5s, 30s, 2m] {
      wait(pause)
      tab.click("Propose swap")
      expect open_swaps(office).is_empty()
      expect tab.value(offer_box) == office.id_of("Venue")
      expect tab.value(reason_box) == "They want a deposit."
    }

    tab.set_network(:ok)
    expect becomes_true(2m, () => tab.texts(css(".shifts .title")).first() == "Venue")
    wait(1s)
    tab.click("Propose swap")
    expect open_swaps(office).map(it => copy it.effect.rising.title) == ["Venue"]
  })
}

test "a preview that arrives after its choice was taken back changes nothing" {
  play(() => {
    office = busy_office()
    tab = asking(office)
    tab.set_network(:late_reply(1s), only: previews)
    for choice in ["5. Venue", "2. Flights"] { tab.type(offer_box, choice) }
    wait(2s)
    tab.click("Propose swap")
    expect office.last_line() == "Bo asked to swap “Flights” (2) with “Report” (1)"
  })
}

// Each choice's preview takes its own time, so they can arrive in any order, and around any press.
test "however previews are delayed, a swap offers the last choice, with the effect on the screen" {
  set_time_limit(2m)
  titles = ["Venue", each("Flights", "Venue", "Badges"), "Badges"]
  delays = each([1050ms, 2050ms, 550ms], [3050ms, 550ms, 1050ms])
  (pause, first_press) = (each(0ms, 800ms, 1500ms), each(0, 1, 2))
  play(() => {
    office = busy_office()
    office.add(office.bo, "Badges", 1)
    tab = asking(office)
    var time_to_go = 0ms
    for i, title in titles {
      entry = office.entry(title)

      // Choosing the same task again asks for no new preview.
      if entry.id != tab.value(offer_box) {
        tab.set_network(:late_reply(delays[i]), only: previews, optional: true)
        time_to_go = delays[i]
      }

      tab.type(offer_box, "{entry.number}. {title}")
      wait(pause)
      time_to_go -= pause
      expect tab.value(offer_box) == entry.id and tab.value(reason_box) == "They want a deposit."
      shown = tab.texts(css(".shifts .title"))
      expect if shown.is_empty() { time_to_go > 0ms } else { shown[0] == title }
      if i < first_press { continue }

      tab.click("Propose swap")
      expect open_swaps(office).map(it => copy it.effect.rising.id)
        == if shown.is_empty() { [] } else { [copy entry.id] }
      if not shown.is_empty() { return }
    }
  })
}

test "proposing a swap doesn't show an error while the next screen loads" {
  play(() => {
    office = busy_office()
    tab = each(copy office.cy, copy office.bo).open_tab("/queues/{office.id}")
    tab.click("Ask for place 1")
    tab.set_network(:late_reply(1s), only: "/_calls/swap_lists/open")
    tab.click("Propose swap")
    expect not tab.is_visible("Dismiss")
    expect becomes_true(5s, () => tab.is_visible("Take it back"))
  })
}

test "declining a swap or taking it back moves nothing, and an onlooker can do neither" {
  play(() => {
    office = busy_office()
    _ = office.propose(office.ann, "Minutes", "Flights")
    _ = office.propose(office.bo, "Venue", "Report")
    expect office.cy.open_tab("/queues/{office.id}/swaps").count(css(".swap button")) == 0

    tab = office.bo.open_tab("/queues/{office.id}/swaps")
    tab.click("Decline")
    tab.type("Your reply (optional)", "Fares go up tonight.")
    tab.click("Decline swap")
    tab.click("Take it back")
    expect tab.is_visible("No swap is waiting for an answer.")
    expect tab.texts(css(".past-swaps .badge")) == ["Taken back", "Declined"]
    expect tab.has_text(css(".past-swaps"), "Bo replied: Fares go up tonight.")
    expect office.order() == "Report Flights Survey Minutes Venue"
  })
}

test "a holder whose answer is overtaken is told that the swap has lapsed" {
  play(() => {
    office = busy_office()
    _ = office.propose(office.bo, "Venue", "Report")
    tab = office.ann.open_tab("/queues/{office.id}/swaps")
    tab.set_network(:late_request(2s))
    tab.click("Accept swap")
    office.start("Report")
    expect becomes_true(10s, () => tab.has_text(css("body"), trading.has_lapsed))
  })
}

test "a swap lapses when the list moves up, and its proposer can ask again" {
  play(() => {
    office = busy_office()
    _ = office.propose(office.bo, "Venue", "Survey")
    office.start("Report")
    office.finish("Report")
    expect not office.cy.send(Server.swap_lists.past(office.id))[0].may_ask_again

    tab = office.bo.open_tab("/queues/{office.id}/swaps")
    expect tab.is_visible("Bo asked Cy to swap “Venue” with “Survey”") and tab.is_visible("Lapsed")
    tab.click("Ask again")
    tab.click("Propose swap")
    expect tab.is_visible("You ask Cy for place 2, and offer place 4")
    expect not tab.is_visible("Ask again")
  })
}

test "a swap's effect lists a task on hold that it passes over, with no day" {
  play(() => {
    office = busy_office()
    office.hold("Report")
    office.hold("Flights")
    office.sam.send(office.releasing("Report"))
    tab = office.cy.open_tab("/queues/{office.id}")
    expect not tab.is_visible("Ask for place 2")
    tab.click("Ask for place 1")
    expect tab.texts(css(".shifts .title")) == ["Survey", "Flights", "Report"]
    expect tab.texts(css(".before")) == ["Tomorrow", "On hold", "Today"]
    expect tab.texts(css(".after")) == ["Today", "On hold", "Tomorrow"]
    expect tab.texts(css(".impacts li")).sorted()
      == ["Ann 1 task later", "Bo no change", "Cy (you) 1 task sooner"]
  })
}

test "a swap's effect says which tasks get back on time, and which are still late" {
  play(() => {
    office = open_office()
    office.add(office.ann, "A", 8)
    office.add(office.cy, "B", 8)
    office.add(office.bo, "C", 8)
    for title in ["B", "C"] {
      office.revise(title, it => { it.needed_by = march(1) })
    }

    tab = office.bo.open_tab("/queues/{office.id}")
    tab.click("Ask for place 1")
    expect tab.texts(css(".shifts .title")) == ["C", "B", "A"]
    expect tab.texts(css(".change"))
      == ["2 days sooner Back on time", "Same day Still late", "2 days later"]
  })
}

test "Lately has the last 20 swaps that closed, with the latest first" {
  play(() => {
    office = busy_office()
    Office { id, ann, bo, .. } = office
    ann.send(Server.swaps.decline(id, office.propose(bo, "Venue", "Report"), ""))
    for times in 1..=20 {
      wait(1s)
      bo.send(Server.swaps.take_back(id, office.propose(bo, "Venue", "Report")))
      if times < 19 { continue }

      outcomes = bo.open_tab("/queues/{id}/swaps").texts(css(".past-swaps .badge"))
      expect outcomes.size == 20 and outcomes[..19].all(it => it == "Taken back")
      expect outcomes[19] == if times == 19 { "Declined" } else { "Taken back" }
    }
  })
}

test "open swaps are listed oldest first, after any that are yours to answer" {
  play(() => {
    office = busy_office()
    _ = office.propose(office.cy, "Survey", "Flights")
    _ = office.propose(office.bo, "Venue", "Report")
    expect office.sam.open_tab("/queues/{office.id}/swaps").texts(css(".swap h2")) == [
      "Cy asks Bo for place 2, and offers place 3",
      "Bo asks Ann for place 1, and offers place 5",
    ]
    expect office.ann.open_tab("/queues/{office.id}/swaps").texts(css(".swap h2")) == [
      "Bo asks you for place 1, and offers place 5",
      "Cy asks Bo for place 2, and offers place 3",
    ]
  })
}
