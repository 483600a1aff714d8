import calls { Edit, Seen }
import test_tabs { css }
import server/scenarios { wait }
import ./account { signed_in }
import ./main { play }
import ./office { Office, busy_office, open_office }

with scenarios, test_tabs

fn work_through(office: Office, titles: [Text]) {
  for title in titles {
    office.start(title)
    office.finish(title)
  }
}

test "finished tasks are listed, and count toward their manager's share for 30 days" {
  play(() => {
    office = busy_office()
    work_through(office, ["Report", "Flights"])
    wait(48h)
    work_through(office, ["Survey", "Minutes"])
    tab = office.sam.open_tab("/queues/{office.id}/history")
    expect tab.texts(css(".stats :is(dt, dd)")).join("|")
      == "Ann|7.5 h|2 tasks|Bo|12 h|1 task|Cy|3 h|1 task"
    expect tab.texts(css("tbody td")).chunks(4).map(row => row.join("|")) == [
      "Minutes|Ann|1.5 h|Mar 3, 2027",
      "Survey|Cy|3 h|Mar 3, 2027",
      "Flights|Bo|12 h|Mar 1, 2027",
      "Report|Ann|6 h|Mar 1, 2027",
    ]

    tab.close()
    wait(24h * 29)
    expect signed_in("Sam").send(Server.history.shares(office.id)).map(it => it.minutes)
      == [90, 0, 180]
  })
}

test "everyone can see who changed the list, and how" {
  play(() => {
    office = busy_office()
    office.bo.send(office.accepting(office.bo, office.propose(office.cy, "Survey", "Flights")))
    office.revise("Survey", it => { it.hours = 10.5 })
    office.cy.send(office.withdrawing("Survey"))
    office.ann.send(office.rearranging(["Minutes", "Report"]))
    work_through(office, ["Minutes"])

    expect office.bo.open_tab("/queues/{office.id}/history").texts(css(".activity p"))[..8] == [
      "Sam finished “Minutes”",
      "Sam started “Minutes”",
      "Ann rearranged their own places",
      "Cy withdrew “Survey”",
      "Cy changed “Survey” from 3 h to 10.5 h, which put back Ann (1 task) and Bo (2 tasks)",
      "Bo (you) agreed to swap “Survey” (3) with “Flights” (2)",
      "Cy asked to swap “Survey” (3) with “Flights” (2)",
      "Bo (you) added “Venue”, of 20 h",
    ]
  })
}

test "older activity starts where the latest ends" {
  play(() => {
    office = open_office()
    for number in 1..=22 { office.add(office.ann, "{number}", 1) }
    tab = office.sam.open_tab("/queues/{office.id}/history")
    expect tab.texts(css(".activity p")).last() == "Ann added “3”, of 1 h"
    tab.click("Older")
    expect tab.texts(css(".activity p")).first() == "Ann added “2”, of 1 h"
  })
}
