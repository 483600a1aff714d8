// The Swaps screen, with its open swaps and those that closed lately. ask.tests has the previews.
import test_tabs { css }
import server/scenarios { becomes_true, wait }
import ./main { play }
import ./office { Office, busy_office }
import ./swaps

with scenarios, test_tabs

test "declining a swap or taking it back moves nothing, and an onlooker can do neither" {
  play(() => {
    office = busy_office()
    _ = office.propose(office.ann, "Minutes", "Flights")
    _ = office.propose(office.bo, "Venue", "Report")
    expect office.cy.open_tab("/queues/{office.id}/swaps").count(css(".swap button")) == 0

    tab = office.bo.open_tab("/queues/{office.id}/swaps")
    tab.click("Decline")
    tab.type("Your reply (optional)", "Fares go up tonight.")
    tab.click("Decline swap")
    tab.click("Take it back")
    expect tab.is_visible("No swap is waiting for an answer.")
    expect tab.texts(css(".past-swaps .badge")) == ["Taken back", "Declined"]
    expect tab.has_text(css(".past-swaps"), "Bo replied: Fares go up tonight.")
    expect office.order() == "Report Flights Survey Minutes Venue"
  })
}

test "a holder whose answer is overtaken is told that the swap has lapsed" {
  play(() => {
    office = busy_office()
    _ = office.propose(office.bo, "Venue", "Report")
    tab = office.ann.open_tab("/queues/{office.id}/swaps")
    tab.set_network(:late_request(2s))
    tab.click("Accept swap")
    office.start("Report")
    expect becomes_true(10s, () => tab.has_text(css("body"), trading.has_lapsed))
  })
}

test "a swap lapses when the list moves up, and its proposer can ask again" {
  play(() => {
    office = busy_office()
    _ = office.propose(office.bo, "Venue", "Survey")
    office.start("Report")
    office.finish("Report")
    expect not office.cy.send(Server.swap_lists.past(office.id))[0].may_ask_again

    tab = office.bo.open_tab("/queues/{office.id}/swaps")
    expect tab.is_visible("Bo asked Cy to swap “Venue” with “Survey”") and tab.is_visible("Lapsed")
    tab.click("Ask again")
    tab.click("Propose swap")
    expect tab.is_visible("You ask Cy for place 2, and offer place 4")
    expect not tab.is_visible("Ask again")
  })
}

test "Lately has the last 20 swaps that closed, with the latest first" {
  play(() => {
    office = busy_office()
    Office { id, ann, bo, .. } = office
    ann.send(Server.swaps.decline(id, office.propose(bo, "Venue", "Report"), ""))
    for times in 1..=20 {
      wait(1s)
      bo.send(Server.swaps.take_back(id, office.propose(bo, "Venue", "Report")))
      if times < 19 { continue }

      outcomes = bo.open_tab("/queues/{id}/swaps").texts(css(".past-swaps .badge"))
      expect outcomes.size == 20 and outcomes[..19].all(it => it == "Taken back")
      expect outcomes[19] == if times == 19 { "Declined" } else { "Taken back" }
    }
  })
}

test "open swaps are listed oldest first, after any that are yours to answer" {
  play(() => {
    office = busy_office()
    _ = office.propose(office.cy, "Survey", "Flights")
    _ = office.propose(office.bo, "Venue", "Report")
    expect office.sam.open_tab("/queues/{office.id}/swaps").texts(css(".swap h2")) == [
      "Cy asks Bo for place 2, and offers place 3",
      "Bo asks Ann for place 1, and offers place 5",
    ]
    expect office.ann.open_tab("/queues/{office.id}/swaps").texts(css(".swap h2")) == [
      "Bo asks you for place 1, and offers place 5",
      "Cy asks Bo for place 2, and offers place 3",
    ]
  })
}
