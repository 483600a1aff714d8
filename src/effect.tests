// A swap's effect, as it's laid out in a real browser.
import test_tabs { BrowserTab, css }
import server/scenarios
import ./main { play }
import ./office { Office, open_office }
import ./schedule { march }
import ./places
import ./swap_lists
import ./work { Details }

with scenarios, test_tabs

// Bo could offer Venue, which is last, for Ann's Board report, which is first.
fn office_with(between: [Hours], venue: Hours) -> Office {
  office = open_office()
  report = Details { title: "Board report", hours: 4, needed_by: march(2) }
  _ = office.ann.send(Server.places.add(office.id, report))
  for i, hours in between { office.add(office.cy, "Task {i + 1}", hours) }
  office.add(office.bo, "Venue", venue)
  office
}

// Shows `check` the screen on which Bo asks and then the one on which Ann answers, each with the
// label of its button.
fn on_both_screens(office: Office, width: Int, check: fn(BrowserTab, Str)) {
  asker = office.bo.open_tab("/queues/{office.id}")
  asker.resize(width, 800)
  asker.click("Ask for place 1")
  check(asker, "Propose swap")
  asker.click("Propose swap")

  holder = office.ann.open_tab("/queues/{office.id}/swaps")
  holder.resize(width, 800)
  check(holder, "Accept swap")
}

// No row has to be scrolled to inside the table, and the table ends above the button.
fn expect_rows_above(tab: BrowserTab, button: Str) {
  frame = tab.bounding_box(css(".shifts"))
  for row in tab.bounding_boxes(css(".shifts tr:has(.title)")) {
    expect frame.y <= row.y and row.y + row.height <= frame.y + frame.height
  }

  expect frame.y + frame.height <= tab.bounding_box(button).y
}

test "the holder's own task is seen by scrolling just the page" {
  set_time_limit(3m)
  (count, last_day, delay, width) =
    each((4, "Fri, Mar 5", 4, 390), (14, "Fri, Mar 19", 18, 390), (14, "Fri, Mar 19", 18, 1440))

  play(() => {
    office = office_with(List.filled(count, Hours.units(800)), venue: 4)
    on_both_screens(office, width, (tab, button) => {
      expect_rows_above(tab, button)
      (titles, before, after) =
        (tab.texts(css(".shifts .title")), tab.texts(css(".before")), tab.texts(css(".after")))
      expect (titles.first(), before.first(), after.first()) == ("Venue", last_day, "Today")
      expect (titles.last(), before.last(), after.last()) == ("Board report", "Today", last_day)
      expect tab.texts(css(".change")).last() == "{delay} days later Becomes late"
    })
  })
}

test "when a swap moves sixteen days, all are seen by scrolling just the page" {
  set_time_limit(3m)
  width = each(390, 1440)
  play(() => {
    office = office_with(List.filled(14, Hours.units(800)), venue: 12)
    days = ["Tomorrow"] + [3, 4, 5, 8, 9, 10, 11, 12, 15, 16, 17, 18, 19, 22].map(day => {
      "{["Mon", "Tue", "Wed", "Thu", "Fri"][(day - 1) % 7]}, Mar {day}"
    })

    on_both_screens(office, width, (tab, button) => {
      expect_rows_above(tab, button)
      expect tab.texts(css(".before")) == ["Mon, Mar 22"] + days[..14] + ["Today"]
      expect tab.texts(css(".after")) == days + ["Mon, Mar 22"]
    })
  })
}

// A long table only draws the rows near the window, so this reads them as the page is scrolled.
fn titles_on_the_way(tab: BrowserTab, button: Str, window_height: F64) -> Set<Text> {
  var seen = Set<Text>()
  loop {
    expect_rows_above(tab, button)
    titles = tab.texts(css(".shifts .title"))
    for i, box in tab.bounding_boxes(css(".shifts .title")) {
      if 0.0 <= box.y < window_height { _ = seen.add(titles[i]) }
    }

    if tab.bounding_box(button).y < window_height { return seen }
    tab.scroll_by(css("header"), 0.0, window_height - 200.0)
  }
}

// The longest is a full queue. Tasks of a quarter of an hour mostly keep their days.
test "at any length and width, each task that a swap moves or delays is drawn above the button" {
  set_time_limit(5m)
  count = each(0, 11, 40, 198)
  play(() => {
    between = List.filled_by(count, i => Hours.units(if i % 3 == 0 { 800 } else { 25 }))
    office = office_with(between, venue: 9)
    (wanted, offered) = (office.id_of("Board report"), office.id_of("Venue"))
    effect = office.bo.send(Server.swap_lists.preview(office.id, wanted, offered)).effect
    moved = effect.between.filter(it => it.before.finishes != it.after.finishes)
    needed = [copy effect.rising] + moved + [copy effect.falling]
    on_both_screens(office, 1440, (tab, button) => {
      for width in [320, 390, 660, 800, 1440] {
        tab.resize(width, 2000)
        tab.scroll_by(css("header"), 0.0, -100_000.0)
        titles = titles_on_the_way(tab, button, 2000.0)
        expect needed.all(it => titles.has(it.title))
        expect not tab.overflows_horizontally(css("html, .shifts, .shifts td"))
      }
    })
  })
}
