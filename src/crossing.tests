// A press on the page crosses another change on its way to the server. It should take effect just
// if what it was about is still as the screen showed it. swaps.tests does the same for swaps.
import test_tabs { BrowserTab }
import server/scenarios { TestClient, wait }
import ./board { Entry }
import ./main { play }
import ./office { Office, move_last_up, open_office }

type Press = drag | withdraw | save_edit | start | hold | finish_and_start

// What the person goes by when they press.
fn grounds(press: Press, entries: [Entry]) -> Text {
  venue = entries.first_where(it => it.details.title == "Venue") else never
  current = entries.first_where(it => it.hold is none) else never
  match press {
    :drag => entries
      .filter(it => it.owner.name == "Bo" and it.hold is none)
      .map(it => copy it.id)
      .join(" ")
    :withdraw => "{venue.number} {venue.details.hours}"
    :save_edit => "{venue.details.hours}"
    :start => "{current.id} {current.details.hours}"
    :hold => current.id
    :finish_and_start => "{current.id} {entries[1].id} {entries[1].details.hours}"
  }
}

fn make(press: Press, tab: BrowserTab) {
  match press {
    :drag => move_last_up(tab)
    :withdraw => for label in ["Options for Venue", "Withdraw", "Withdraw it"] { tab.click(label) }
    :save_edit => {
      for label in ["Options for Venue", "Edit"] { tab.click(label) }
      tab.type("Notes (optional)", "By the river.")
      tab.click("Save")
    }
    :start => tab.click("Start")
    :hold => {
      tab.click("Put on hold")
      tab.type("What is it waiting for?", "A signature")
      tab.click("Hold it")
    }
    :finish_and_start => for label in ["Finish", "It's done, start “Report”"] { tab.click(label) }
  }
}

type Meanwhile =
  | badges_wins_first
  | venue_wins_third
  | ann_rearranges
  | bo_rearranges
  | report_grows
  | venue_grows
  | survey_goes
  | bo_adds
  | cy_adds
  | sam_holds_two

fn happen(office: Office, meanwhile: Meanwhile) {
  Office { ann, bo, cy, .. } = office
  match meanwhile {
    :badges_wins_first => ann.send(office.accepting(ann, office.propose(bo, "Badges", "Report")))
    :venue_wins_third => cy.send(office.accepting(cy, office.propose(bo, "Venue", "Survey")))
    :ann_rearranges => ann.send(office.rearranging(["Minutes", "Report"]))
    :bo_rearranges => bo.send(office.rearranging(["Venue", "Flights", "Badges"]))
    :report_grows => office.revise("Report", it => { it.hours = 99 })
    :venue_grows => office.revise("Venue", it => { it.hours = 99 })
    :survey_goes => cy.send(office.withdrawing("Survey"))
    :bo_adds => office.add(bo, "Cake", 1)
    :cy_adds => office.add(cy, "Cake", 1)
    :sam_holds_two => for entry in office.entries()[..2] { office.hold(entry.details.title) }
  }
}

test "a press takes effect just if its grounds are unchanged" with scenarios, test_tabs {
  set_time_limit(10m)
  (press, meanwhile) =
    (Press.all[each(0..Press.all.size)], Meanwhile.all[each(0..Meanwhile.all.size)])
  play(() => {
    office = open_office()
    if press is :finish_and_start {
      office.add(office.cy, "Call", 1)
      office.start("Call")
    }

    office.add_five_tasks()
    office.add(office.bo, "Badges", 1)
    person = if press is :start | :hold | :finish_and_start { office.sam } else { office.bo }
    (tab, seen) = (person.open_tab("/queues/{office.id}"), grounds(press, office.entries()))
    tab.set_network(:late_request(2s))
    make(press, tab)

    happen(office, meanwhile)
    (still_holds, before) = (grounds(press, office.entries()) == seen, office.lines().size)
    wait(10s)
    lines = if press is :finish_and_start { 2 } else { 1 }
    expect office.lines().size - before == if still_holds { lines } else { 0 }
  })
}
