import calls { Edit, Seen }
import test_tabs { css }
import server/scenarios { wait }
import ./account { signed_in }
import ./main { play }
import ./office { Office, busy_office, let_in, member_id, open_office }
import ./desk
import ./hours
import ./schedule { off_in_march }
import ./work { Details }

with scenarios, test_tabs

fn work_through(office: Office, titles: [Text]) {
  for title in titles {
    office.start(title)
    office.finish(title)
  }
}

test "finished tasks are listed, and count toward their manager's share for 30 days" {
  play(() => {
    office = busy_office()
    work_through(office, ["Report", "Flights"])
    wait(48h)
    work_through(office, ["Survey", "Minutes"])
    tab = office.sam.open_tab("/queues/{office.id}/history")
    expect tab.texts(css(".stats :is(dt, dd)")).join("|")
      == "Ann|7.5 h|2 tasks|Bo|12 h|1 task|Cy|3 h|1 task"
    expect tab.texts(css("tbody td")).chunks(4).map(row => row.join("|")) == [
      "Minutes|Ann|1.5 h|Mar 3, 2027",
      "Survey|Cy|3 h|Mar 3, 2027",
      "Flights|Bo|12 h|Mar 1, 2027",
      "Report|Ann|6 h|Mar 1, 2027",
    ]

    tab.close()
    wait(24h * 29)
    expect signed_in("Sam").send(Server.history.shares(office.id)).map(it => it.minutes)
      == [90, 0, 180]
  })
}

test "History dates a task by the assistant's zone" {
  play(() => {
    office = open_office()
    office.add(office.ann, "Audit", 200)
    office.change_week(it => { it.zone = "Asia/Tokyo" })
    office.start("Audit")
    wait(7h)
    office.finish("Audit")
    expect office.sam.open_tab("/queues/{office.id}/history").texts(css("tbody td"))
      == ["Audit", "Ann", "200 h", "Mar 2, 2027"]
  })
}

test "everyone can see who changed the list, and how" {
  play(() => {
    office = busy_office()
    office.bo.send(office.accepting(office.bo, office.propose(office.cy, "Survey", "Flights")))
    office.revise("Survey", it => { it.hours = 10.5 })
    office.cy.send(office.withdrawing("Survey"))
    office.ann.send(office.rearranging(["Minutes", "Report"]))
    work_through(office, ["Minutes"])

    expect office.bo.open_tab("/queues/{office.id}/history").texts(css(".activity p"))[..8] == [
      "Sam finished “Minutes”",
      "Sam started “Minutes”",
      "Ann rearranged their own places",
      "Cy withdrew “Survey”",
      "Cy changed “Survey” from 3 h to 10.5 h, which put back Ann (1 task) and Bo (2 tasks)",
      "Bo (you) agreed to swap “Survey” (3) with “Flights” (2)",
      "Cy asked to swap “Survey” (3) with “Flights” (2)",
      "Bo (you) added “Venue”, of 20 h",
    ]
  })
}

test "an edit's line gives the old title and hours if they changed, and no change gets no line" {
  play(() => {
    office = open_office()
    office.add(office.ann, "Report", 6)
    office.revise("Report", it => { it.title = "Summary" })
    expect office.last_line() == "Ann edited “Summary” (which was “Report”)"
    office.revise("Summary", it => { it = Details { title: "Digest", hours: 2 } })
    expect office.last_line() == "Ann changed “Digest” (which was “Summary”) from 6 h to 2 h"
    office.revise("Digest", it => { it.note = "Keep it short." })
    expect office.last_line() == "Ann edited “Digest”"

    lines = office.lines()
    office.revise("Digest", _ => {})
    expect office.lines() == lines
  })
}

test "changes to the team, the hours and the time left each get a line" {
  play(() => {
    office = open_office()
    Office { id, sam, .. } = office
    office.add(office.ann, "Report", 6)
    earlier = office.lines().size

    di = let_in(sam, id, "Di")
    office.start("Report")
    sam.send(Server.desk.set_hours_left(id, office.id_of("Report"), 1.5))
    office.change_week(it => { it.ends_at.hour = 13 })
    sam.send(Server.hours.add_time_off(id, off_in_march(5, 5)))
    sam.send(Server.hours.remove_time_off(id, off_in_march(5, 5)))
    di.send(Server.team.remove(id, member_id(sam, id, "Di")))
    sam.send(Server.team.remove(id, member_id(sam, id, "Cy")))

    expect office.lines().reversed()[earlier..] == [
      "Sam let Di in",
      "Sam started “Report”",
      "Sam said that “Report” needs 1.5 h more",
      "Sam changed their hours",
      "Sam added days off",
      "Sam removed days off",
      "Di left",
      "Sam removed Cy",
    ]
  })
}

test "older activity starts where the latest ends" {
  play(() => {
    office = open_office()
    for number in 1..=22 { office.add(office.ann, "{number}", 1) }
    tab = office.sam.open_tab("/queues/{office.id}/history")
    expect tab.texts(css(".activity p")).last() == "Ann added “3”, of 1 h"
    tab.click("Older")
    expect tab.texts(css(".activity p")).first() == "Ann added “2”, of 1 h"
  })
}
