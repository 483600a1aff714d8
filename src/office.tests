// What the scenes share: the people and lists that they begin with, and ways to act and look.
import calls { Edit, ExportCall, Seen }
import test_tabs { BrowserTab, css }
import server/scenarios { Checkpoint, TestClient, last_as_reply, move_clock, wait }
import ./account { joined }
import ./queues
import ./team
import ./board { Entry }
import ./work { Details, Hours, Reason }
import ./places
import ./desk
import ./swap_lists { OpenSwap }
import ./swaps
import ./history
import ./hours
import ./schedule { Week }

// Sam is the assistant, the others are managers, and `id` is their queue's.
pub data Office { id: Text, sam: TestClient, ann: TestClient, bo: TestClient, cy: TestClient }

// ## Setups

pub fn open_office() -> Office {
  sam = joined("Sam")
  id = sam.send(Server.queues.create("UTC", "Front office"))
  (ann, bo, cy) = (let_in(sam, id, "Ann"), let_in(sam, id, "Bo"), let_in(sam, id, "Cy"))
  Office { id, sam, ann, bo, cy }
}

pub fn busy_office() -> Office {
  office = open_office()
  office.add_five_tasks()
  office
}

// It's 11:00, and Sam has worked on Flights since 09:00.
pub fn flights_office() -> Office {
  office = open_office()
  office.add(office.ann, "Flights", 6)
  office.add(office.bo, "Report", 8)
  office.add(office.cy, "Survey", 3)
  office.start("Flights")
  move_clock(2h)
  office
}

// Sam is working on A.
pub fn abc_office() -> Office {
  office = open_office()
  office.add(office.ann, "A", 1)
  office.add(office.bo, "B", 1)
  office.add(office.cy, "C", 1)
  office.start("A")
  office
}

pub fn Office.add_five_tasks(self) {
  @add(@ann, "Report", 6)
  @add(@bo, "Flights", 12)
  @add(@cy, "Survey", 3)
  @add(@ann, "Minutes", 1.5)
  @add(@bo, "Venue", 20)
}

pub fn let_in(assistant: TestClient, id: Str, name: Str) -> TestClient {
  manager = joined(name)
  manager.send(Server.team.ask_to_join(id))
  assistant.send(Server.team.let_in(id, member_id(assistant, id, name)))
  manager
}

// ## Looking

pub fn Office.person(self, name: Str) -> TestClient {
  match name {
    "Sam" => @sam
    "Ann" => @ann
    "Bo" => @bo
    "Cy" => @cy
    else => panic("they aren't in the office")
  }
}

pub fn member_id(assistant: TestClient, id: Str, name: Str) -> Text {
  listed = assistant.send(Server.team.list(id))
  everyone = listed.managers + listed.waiting
  everyone.first_where(it => it.badge.name == name)?.id else panic("they aren't listed")
}

pub fn Office.entries(self) -> List<Entry> { @sam.send(Server.board.show(@id)).entries }

pub fn Office.entry(self, title: Str) -> Entry {
  @entries().first_where(it => it.details.title == title) else panic("it isn't listed")
}

pub fn Office.id_of(self, title: Str) -> Text { @entry(title).id }

pub fn Office.order(self) -> Text { @entries().map(it => "{it.details.title}").join(" ") }

// Each task's day of the month, or 0 if it has none.
pub fn Office.days(self) -> List<Int> { @entries().map(it => Int(it.finishes?.day else 0)) }

pub fn Office.worked_on(self) -> Text? {
  @entries().first_where(it => it.is_worked_on).map(it => "{it.details.title}")
}

pub fn Office.open_swaps(self, viewer: TestClient) -> List<OpenSwap> {
  viewer.send(Server.swap_lists.open(@id)).open
}

// The titles in History, with the latest first.
pub fn Office.done(self) -> List<Text> {
  @sam.send(Server.history.finished(@id)).map(it => copy it.title)
}

// The latest lines under Activity, with the newest first.
pub fn Office.lines(self) -> List<Text> {
  @sam.send(Server.history.activity(@id, "")).happenings.map(it => "{it.actor.name} {it.text}")
}

pub fn Office.last_line(self) -> Text { @lines()[0] }

// ## Acting

pub fn Office.add(self, manager: TestClient, title: Str, hours: Hours) {
  _ = manager.send(Server.places.add(@id, Details { title, hours }))
}

// The task's own manager edits it.
pub fn Office.revise(self, title: Str, change: fn(edit Details)) {
  _ = @person(@entry(title).owner.name).send(@revising(title, change))
}

pub fn Office.propose(self, manager: TestClient, offered: Str, wanted: Str) -> Text {
  manager.send(@proposing(manager, offered, wanted))
}

pub fn Office.start(self, title: Str) { @sam.send(@starting(title)) }

pub fn Office.hold(self, title: Str, reason: Reason = "Waiting") {
  @sam.send(@holding(title, reason))
}

pub fn Office.finish(self, title: Str) { @sam.send(Server.desk.finish(@id, @id_of(title))) }

pub fn Office.finish_and_start(self, title: Str, to: Str) {
  @sam.send(@finishing_and_starting(title, to))
}

pub fn Office.change_week(self, change: fn(edit Week)) {
  was = @sam.send(Server.hours.show(@id)).week
  var week = copy was
  change(edit week)
  _ = @sam.send(Server.hours.set_week(@id, Edit.of(was, week)))
}

// ## Calls to send later
// Each of these makes the call that a screen would as it is now.

pub fn Office.rearranging(self, titles: [Str]) -> ExportCall<()> {
  order = titles.map(title => @id_of(title))
  seen = @entries().map(it => copy it.id).filter(id => order.has(id))
  Server.places.rearrange(@id, Seen.of(seen), order)
}

pub fn Office.starting(self, title: Str) -> ExportCall<()> {
  entry = @entry(title)
  Server.desk.start(@id, entry.id, Seen.of(entry.details))
}

pub fn Office.finishing_and_starting(self, title: Str, to: Str) -> ExportCall<()> {
  next = @entry(to)
  Server.desk.finish_and_start(@id, @id_of(title), next.id, Seen.of(next.details))
}

pub fn Office.holding(self, title: Str, reason: Reason = "Waiting") -> ExportCall<()> {
  Server.desk.hold(@id, @id_of(title), reason)
}

pub fn Office.releasing(self, title: Str) -> ExportCall<()> {
  entry = @entry(title)
  Server.desk.release(@id, entry.id, entry.hold?.id else "")
}

pub fn Office.revising(self, title: Str, change: fn(edit Details)) -> ExportCall<Details> {
  entry = @entry(title)
  var details = copy entry.details
  change(edit details)
  Server.places.revise(@id, entry.id, Edit.of(entry.details, details))
}

pub fn Office.withdrawing(self, title: Str) -> ExportCall<()> {
  entry = @entry(title)
  Server.places.withdraw(@id, entry.id, entry.number, Seen.of(entry.details))
}

pub fn Office.proposing(self, manager: TestClient, offered: Str, wanted: Str) -> ExportCall<Text> {
  preview = manager.send(Server.swap_lists.preview(@id, @id_of(wanted), @id_of(offered)))
  Server.swaps.propose(@id, Seen.of(preview.effect), "")
}

pub fn Office.accepting(self, manager: TestClient, swap_id: Str) -> ExportCall<()> {
  swap = @open_swaps(manager).first_where(it => it.id == swap_id) else panic("it isn't open")
  Server.swaps.accept(@id, swap_id, Seen.of(swap.effect))
}

// ## On the page

// Opens Sam's screen, and the question that Finish asks.
pub fn ask_to_finish(office: Office) -> BrowserTab {
  desk = office.sam.open_tab("/queues/{office.id}")
  desk.click("Finish")
  desk
}

// The manager drags their last task up one of their places.
pub fn move_last_up(tab: BrowserTab) {
  tab.press_in(css(".own-places li:last-child button"), "enter")
  tab.press("up")
  tab.press("enter")
}

// ## Mail

pub data Mail { subject: Text, text: Text, link: Text }

// Each mail that someone has been sent, once any that's waiting has gone.
pub fn inbox(name: Str, since: Checkpoint) -> List<Mail> {
  wait(20s)
  to_them: Text = "MAIL {name}@example.com"
  since.outgoing_calls(to_them).map(call => {
    lines = last_as_reply([copy call]).body.lines().filter(line => not line.is_blank())
    [text, link] = lines else panic("a mail is one paragraph and a link")
    Mail { subject: call.header("subject"), text, link }
  })
}

// The mail to expect. Its link leads to the list, or to a `section` such as "/swaps".
pub fn Office.mail(self, subject: Str, text: Str, section: Str = "") -> Mail {
  Mail { subject, text, link: "https://app.example/queues/{@id}{section}" }
}

pub const put_back_subject = "You've been put back"
