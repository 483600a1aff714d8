// Text that people need isn't cut off, and doesn't run off the screen.
import test_tabs { BrowserTab, css, in_row }
import server/scenarios
import ./main { play }
import ./office { busy_office, open_office }
import ./people { member_at }
import ./swaps
import ./team

with scenarios, test_tabs

// A piece of text is whole if neither it nor anything around it holds more than it has room for.
fn expect_whole(tab: BrowserTab, selector: Str, widths: [Int]) {
  for width in widths {
    tab.resize(width, 800)
    expect not tab.overflows_horizontally(css("{selector}, :has({selector})"))
  }
}

test "the assistant can read each address to its end, before and after letting someone in" {
  set_time_limit(2m)
  addresses: List<Text> = [
    "deborah.jones@northwind-traders.example", "deborah.jones@northwind-traders.evil.example",
  ]
  play(() => {
    office = open_office()
    for address in addresses {
      member_at(address, "Deborah Jones").send(Server.team.ask_to_join(office.id))
    }

    tab = office.sam.open_tab("/queues/{office.id}/team")
    expect tab.texts(css("section .list small")) == addresses
    expect_whole(tab, ".list small", [320, 390])

    tab.click(in_row(addresses[0], "Let Deborah Jones in"))
    expect tab.texts(css(".managers small")).has(addresses[0])
    expect tab.texts(css("section .list small")) == [addresses[1]]
    expect_whole(tab, ".list small", [320, 390])
  })
}

test "a proposer can read the whole of a reply, and of why a swap lapsed" {
  set_time_limit(2m)
  reply = each(
    "Sorry, not this week, as the board meets on Thursday. If you offer it again on Friday morning I'll accept, or ask Cy, whose survey can wait.",
    "W".repeat(1000),
  )

  play(() => {
    office = busy_office()
    swap = office.propose(office.bo, "Venue", "Report")
    office.ann.send(Server.swaps.decline(office.id, swap, reply))
    _ = office.propose(office.bo, "Venue", "Survey")
    office.ann.send(office.withdrawing("Minutes"))

    tab = office.bo.open_tab("/queues/{office.id}/swaps")
    expect tab.has_text(css(".past-swaps"), "Ann replied: {reply}")
    expect tab.has_text(css(".past-swaps"), "before there was an answer.")
    expect_whole(tab, ".past-swaps small", [320, 390, 1440])
  })
}
