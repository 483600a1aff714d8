import calls { Edit }
import tasks
import server/scenarios { kill, start }
import ./main { play }
import ./office { busy_office }
import ./work { Details }
import ./places
import ./desk

with scenarios

test "a swap is made once, even if the server crashes while it's accepted" {
  play(() => {
    office = busy_office()
    accepting = office.accepting(office.bo, office.propose(office.ann, "Minutes", "Flights"))
    same_call = office.bo.with_header("idempotency-key", "k1")
    _ = simulate(() => same_call.post_call(accepting))
    same_call.send(accepting)
    kill()
    start([])
    expect office.bo.send(accepting) fails e and e.message == "That swap has already been accepted."
    expect office.order() == "Report Minutes Survey Flights Venue"
  })
}

test "only the holder answers a swap, and only the proposer takes it back" {
  play(() => {
    office = busy_office()
    swap = office.propose(office.ann, "Minutes", "Flights")
    for person in [copy office.ann, copy office.cy, copy office.sam] {
      expect person.send(office.accepting(person, swap)) fails e and e.kind is :forbidden
      expect person.send(Server.swaps.decline(office.id, swap, "")) fails e and e.kind is :forbidden
    }

    for person in [copy office.bo, copy office.cy, copy office.sam] {
      expect person.send(Server.swaps.take_back(office.id, swap)) fails e and e.kind is :forbidden
    }
  })
}

test "nobody can offer another's task, or ask for a started one" {
  play(() => {
    office = busy_office()
    proposing = office.proposing(office.bo, "Venue", "Report")
    expect office.cy.send(proposing) fails e and e.message.contains("of your own")
    expect office.sam.send(proposing) fails e and e.kind is :forbidden
    office.start("Report")
    expect office.bo.send(proposing) fails e and e.message.contains("has been started")
  })
}

test "a swap is refused if either task has moved, even if it has moved back" {
  play(() => {
    office = busy_office()
    accepting = office.accepting(office.bo, office.propose(office.ann, "Minutes", "Flights"))
    (mover, titles) = if each(true, false) {
      (copy office.ann, ["Report", "Minutes"])
    } else {
      (copy office.bo, ["Flights", "Venue"])
    }

    order = titles.map(title => office.id_of(title))
    mover.send(Server.places.rearrange(office.id, order.reversed()))
    mover.send(Server.places.rearrange(office.id, order))
    expect office.bo.send(accepting) fails e and e.message == trading.has_lapsed
    expect office.order() == "Report Flights Survey Minutes Venue"
  })
}

test "a swap isn't accepted if the offered task has grown since the holder looked" {
  play(() => {
    office = busy_office()
    swap = office.propose(office.ann, "Minutes", "Flights")
    (accepting, minutes) = (office.accepting(office.bo, swap), office.entry("Minutes"))
    growing = Edit.of(minutes.details, Details { ..minutes.details, hours: 40 })
    _ = office.ann.send(Server.places.revise(office.id, minutes.id, growing))
    expect office.bo.send(accepting) fails e and e.message.contains("Have another look")
    office.bo.send(office.accepting(office.bo, swap))
  })
}

test "of two swaps for the top place, accepted as the assistant starts it, just one thing happens" {
  play(() => {
    office = busy_office()
    for_bo = office.accepting(office.ann, office.propose(office.bo, "Venue", "Report"))
    for_cy = office.accepting(office.ann, office.propose(office.cy, "Survey", "Report"))
    starting = Server.desk.start(office.id, office.id_of("Report"))
    race = [
      (copy office.ann, for_bo, "Venue Flights Survey Minutes Report"),
      (copy office.ann, for_cy, "Survey Flights Report Minutes Venue"),
      (copy office.sam, starting, "Report Flights Survey Minutes Venue"),
    ]

    simulate(only: [], () => {
      statuses = tasks.map_index(3, i => race[i].0.post_call(race[i].1).status())
      expect statuses.sorted() == [200, 400, 400]
      expect office.order() == race[statuses.find(200) else never].2
    })
  })
}
