// How the screens are laid out in a real browser. Nothing that people need is hidden or cut off, or
// runs off the screen.
import calls { Seen }
import test_tabs { BrowserTab, css, in_row }
import time { Date }
import server/scenarios
import ./main { play }
import ./office { Office, ask_to_finish, busy_office, member_id, open_office }
import ./account { signed_in }
import ./work { Details, Hours }
import ./people { invited }
import ./hours
import ./schedule { TimeOff, march }
import ./swaps
import ./team
import ./queues
import ./places
import ./swap_lists

with scenarios, test_tabs

// A piece of text is whole if neither it nor anything around it holds more than it has room for.
fn expect_whole(tab: BrowserTab, selector: Str, widths: [Int]) {
  for width in widths {
    tab.resize(width, 800)
    expect not tab.overflows_horizontally(css("{selector}, :has({selector})"))
  }
}

test "the assistant can read each address to its end, before and after letting someone in" {
  set_time_limit(2m)
  addresses: List<Text> = [
    "deborah.jones@northwind-traders.example", "deborah.jones@northwind-traders.evil.example",
  ]
  play(() => {
    office = open_office()
    for address in addresses {
      invited("Deborah Jones", at: address).0.send(Server.team.ask_to_join(office.id))
    }

    tab = office.sam.open_tab("/queues/{office.id}/team")
    expect tab.texts(css("section .list small")) == addresses
    expect_whole(tab, ".list small", [320, 390])

    tab.click(in_row(addresses[0], "Let Deborah Jones in"))
    expect tab.texts(css(".managers small")).has(addresses[0])
    expect tab.texts(css("section .list small")) == [addresses[1]]
    expect_whole(tab, ".list small", [320, 390])
  })
}

test "a proposer can read the whole of a reply, and of why a swap lapsed" {
  set_time_limit(2m)
  reply = each(
    "Sorry, not this week, as the board meets on Thursday. If you offer it again on Friday morning I'll accept, or ask Cy, whose survey can wait.",
    "W".repeat(1000),
  )

  play(() => {
    office = busy_office()
    swap = office.propose(office.bo, "Venue", "Report")
    office.ann.send(Server.swaps.decline(office.id, swap, reply))
    _ = office.propose(office.bo, "Venue", "Survey")
    office.ann.send(office.withdrawing("Minutes"))

    tab = office.bo.open_tab("/queues/{office.id}/swaps")
    expect tab.has_text(css(".past-swaps"), "Ann replied: {reply}")
    expect tab.has_text(css(".past-swaps"), "before there was an answer.")
    expect_whole(tab, ".past-swaps small", [320, 390, 1440])
  })
}

test "Finish's question fits on a phone, with the longest titles" {
  (first, next) =
    each(("W".repeat(120), "M".repeat(120)), ("Book it ".repeat(15), "Send it ".repeat(15)))
  play(() => {
    office = open_office()
    for title in [first, next] { office.add(office.ann, title, 1) }
    office.start(first)
    desk = ask_to_finish(office)
    desk.resize(320, 568)
    expect desk.texts(css("dialog button")).size == 3
    for part in [css("dialog"), css("dialog h2"), css("dialog .primary")] {
      expect not desk.overflows_horizontally(part)
    }

    for box in desk.bounding_boxes(css("dialog, dialog h2, dialog button")) {
      expect box.x >= 0.0 and box.x + box.width <= 320.0
      expect box.y >= 0.0 and box.y + box.height <= 568.0
    }
  })
}

// ## A swap's effect

// Bo could offer Venue, which is last, for Ann's Board report, which is first.
fn office_with(between: [Hours], venue: Hours) -> Office {
  office = open_office()
  report = Details { title: "Board report", hours: 4, needed_by: march(2) }
  _ = office.ann.send(Server.places.add(office.id, report))
  for i, hours in between { office.add(office.cy, "Task {i + 1}", hours) }
  office.add(office.bo, "Venue", venue)
  office
}

// Shows `check` the screen on which Bo asks and then the one on which Ann answers, each with the
// label of its button.
fn on_both_screens(office: Office, width: Int, check: fn(BrowserTab, Str)) {
  asker = office.bo.open_tab("/queues/{office.id}")
  asker.resize(width, 800)
  asker.click("Ask for place 1")
  check(asker, "Propose swap")
  asker.click("Propose swap")

  holder = office.ann.open_tab("/queues/{office.id}/swaps")
  holder.resize(width, 800)
  check(holder, "Accept swap")
}

// No row has to be scrolled to inside the table, and the table ends above the button.
fn expect_rows_above(tab: BrowserTab, button: Str) {
  frame = tab.bounding_box(css(".shifts"))
  for row in tab.bounding_boxes(css(".shifts tr:has(.title)")) {
    expect frame.y <= row.y and row.y + row.height <= frame.y + frame.height
  }

  expect frame.y + frame.height <= tab.bounding_box(button).y
}

test "the holder's own task is seen by scrolling just the page" {
  set_time_limit(3m)
  (count, last_day, delay, width) =
    each((4, "Fri, Mar 5", 4, 390), (14, "Fri, Mar 19", 18, 390), (14, "Fri, Mar 19", 18, 1440))

  play(() => {
    office = office_with(List.filled(count, Hours.units(800)), venue: 4)
    on_both_screens(office, width, (tab, button) => {
      expect_rows_above(tab, button)
      (titles, before, after) =
        (tab.texts(css(".shifts .title")), tab.texts(css(".before")), tab.texts(css(".after")))
      expect (titles.first(), before.first(), after.first()) == ("Venue", last_day, "Today")
      expect (titles.last(), before.last(), after.last()) == ("Board report", "Today", last_day)
      expect tab.texts(css(".change")).last() == "{delay} days later Becomes late"
    })
  })
}

test "when a swap moves sixteen days, all are seen by scrolling just the page" {
  set_time_limit(3m)
  width = each(390, 1440)
  play(() => {
    office = office_with(List.filled(14, Hours.units(800)), venue: 12)
    days = ["Tomorrow"] + [3, 4, 5, 8, 9, 10, 11, 12, 15, 16, 17, 18, 19, 22].map(day => {
      "{["Mon", "Tue", "Wed", "Thu", "Fri"][(day - 1) % 7]}, Mar {day}"
    })

    on_both_screens(office, width, (tab, button) => {
      expect_rows_above(tab, button)
      expect tab.texts(css(".before")) == ["Mon, Mar 22"] + days[..14] + ["Today"]
      expect tab.texts(css(".after")) == days + ["Mon, Mar 22"]
    })
  })
}

// A long table only draws the rows near the window, so this reads them as the page is scrolled.
fn titles_on_the_way(tab: BrowserTab, button: Str, window_height: F64) -> Set<Text> {
  var seen = Set<Text>()
  loop {
    expect_rows_above(tab, button)
    titles = tab.texts(css(".shifts .title"))
    for i, box in tab.bounding_boxes(css(".shifts .title")) {
      if 0.0 <= box.y < window_height { _ = seen.add(titles[i]) }
    }

    if tab.bounding_box(button).y < window_height { return seen }
    tab.scroll_by(css("header"), 0.0, window_height - 200.0)
  }
}

// The longest is a full queue. Tasks of a quarter of an hour mostly keep their days.
test "at any length and width, each task that a swap moves or delays is drawn above the button" {
  set_time_limit(5m)
  count = each(0, 11, 40, 198)
  play(() => {
    between = List.filled_by(count, i => Hours.units(if i % 3 == 0 { 800 } else { 25 }))
    office = office_with(between, venue: 9)
    (wanted, offered) = (office.id_of("Board report"), office.id_of("Venue"))
    effect = office.bo.send(Server.swap_lists.preview(office.id, wanted, offered)).effect
    moved = effect.between.filter(it => it.before.finishes != it.after.finishes)
    needed = [copy effect.rising] + moved + [copy effect.falling]
    on_both_screens(office, 1440, (tab, button) => {
      for width in [320, 390, 660, 800, 1440] {
        tab.resize(width, 2000)
        tab.scroll_by(css("header"), 0.0, -100_000.0)
        titles = titles_on_the_way(tab, button, 2000.0)
        expect needed.all(it => titles.has(it.title))
        expect not tab.overflows_horizontally(css("html, .shifts, .shifts td"))
      }
    })
  })
}

// ## Every screen, with every text at its limit

// These may be cut: a field, whose text scrolls as it's typed or chosen; the picture of the days
// ahead, which scrolls sideways; the queue's name and your own in the bar; and text for a screen
// reader.
const may_be_cut = "input, select, textarea, .agenda, .agenda *, .shortened, .sr-only"
const has_no_box = "option, body > div, .board > aside, .table-toolbar-end"

// History's table is a little wider than its section, and has a scroll bar if it needs one.
const around_history = ".table-layout, :has(.table-layout), .table-layout .data-table"

fn expect_all_whole(tab: BrowserTab) {
  for width in [320, 390, 660, 900, 1440] {
    tab.resize(width, 800)
    parts = css("html, body *:not({may_be_cut}, {has_no_box}, {around_history})")
    expect not tab.overflows_horizontally(parts)
  }
}

// Opens a dialog by these presses, looks at it, and cancels it.
fn expect_whole_dialog(tab: BrowserTab, presses: [Str]) {
  for label in presses { tab.click(label) }
  expect tab.count(css("dialog[open]")) == 1
  expect_all_whole(tab)
  tab.click("Cancel")
}

test "no screen or question cuts off a name, an address, a title, a note, a reason or a reply" {
  set_time_limit(5m)
  filler = each("W", "Wide words ")
  play(() => {
    (sam_name, ann_name, bo_name) =
      (longest("Sam", filler, 100), longest("Ann", filler, 100), longest("Bo", filler, 100))
    (sam, ann, bo, cy) = (
      invited(sam_name, at: long_address("sam")).0,
      invited(ann_name, at: long_address("ann")).0,
      invited(bo_name, at: long_address("bo")).0,
      invited(longest("Cy", filler, 100), at: long_address("cy")).0,
    )

    id = sam.send(Server.queues.create("America/Argentina/Buenos_Aires", longest("Q", filler, 60)))
    for manager in [copy ann, copy bo, copy cy] { manager.send(Server.team.ask_to_join(id)) }
    for name in [ann_name, bo_name] { sam.send(Server.team.let_in(id, member_id(sam, id, name))) }
    office = Office { id, sam, ann, bo, cy }

    // The first is done, the second is on hold, the third is being worked on, and the rest are in
    // swaps.
    titles = List.filled_by(6, i => longest("{i}", filler, 120))
    note = longest("", filler, 1000)
    for i, title in titles {
      details = Details { title, hours: 199.75, needed_by: Date.of(2027, 8, 25), note }
      _ = (if i < 4 { office.ann } else { office.bo }).send(Server.places.add(office.id, details))
    }

    // A long leave makes the swaps' effects as wordy as they get.
    (some(first), some(last)) = (Date.of(2027, 5, 17), Date.of(2028, 5, 12)) else never
    office.sam.send(Server.hours.add_time_off(office.id, TimeOff { first, last }))

    _ = office.propose(office.bo, titles[4], titles[3])
    office.start(titles[0])
    office.finish(titles[0])
    office.hold(titles[1], longest("", filler, 200))
    office.start(titles[2])
    declined = office.propose(office.bo, titles[5], titles[3])
    office.ann.send(Server.swaps.decline(office.id, declined, note))
    preview = Server.swap_lists.preview(office.id, office.id_of(titles[3]), office.id_of(titles[5]))
    _ = office.bo.send(
      Server.swaps.propose(office.id, Seen.of(office.bo.send(preview).effect), note)
    )

    queue = "/queues/{office.id}"
    for person in [copy office.sam, copy office.ann, copy office.bo] {
      tab = person.open_tab("/")
      expect_all_whole(tab)
      for section in ["", "/swaps", "/history", "/team", "/hours"] {
        tab.visit("{queue}{section}")
        expect_all_whole(tab)
      }

      tab.close()
    }

    expect_all_whole(office.cy.open_tab("/join/{office.id}"))
    expect_all_whole(signed_in("admin").open_tab("/people"))

    manager = office.bo.open_tab(queue)
    expect_whole_dialog(manager, ["Options for {titles[4]}", "Withdraw"])
    expect_whole_dialog(manager, ["Options for {titles[4]}", "Edit"])
    manager.click("Ask for place 3")
    expect manager.is_visible("Becomes late") and manager.is_visible("Back on time")
    expect_all_whole(manager)

    desk = office.sam.open_tab(queue)
    for label in ["Finish", "Put on hold"] { expect_whole_dialog(desk, [label]) }
    desk.visit("{queue}/team")
    expect_whole_dialog(desk, ["Remove {ann_name}"])
    desk.click("Hours")
    for field in ["First day off", "Last day off"] { desk.type(field, "2027-03-01") }
    desk.click("Add days off")
    expect desk.is_visible("Update time left")
    expect_all_whole(desk)
  })
}

fn longest(start: Str, filler: Str, size: Int) -> Text {
  "{"{start}{filler.repeat(size)}".first_bytes(size - 1)}."
}

fn long_address(name: Str) -> Text { "{name}{"w".repeat(60)}@{"m".repeat(60)}.example.com" }
