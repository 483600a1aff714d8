import calls { Edit }
import tasks
import server/scenarios { checkpoint, kill, start, wait }
import ./main { play }
import ./office { Office, busy_office, inbox }
import ./hours
import ./schedule { TimeOff }
import ./work { Details, Hours }
import ./desk

with scenarios

test "a swap is made once, even if the server crashes while it's accepted" {
  play(() => {
    office = busy_office()
    accepting = office.accepting(office.bo, office.propose(office.ann, "Minutes", "Flights"))
    same_call = office.bo.with_header("idempotency-key", "k1")
    _ = simulate(() => same_call.post_call(accepting))
    same_call.send(accepting)
    kill()
    start([])
    expect office.bo.send(accepting) fails e and e.message == "That swap has already been accepted."
    expect office.order() == "Report Minutes Survey Flights Venue"
  })
}

test "only the holder answers a swap, and only the proposer takes it back" {
  play(() => {
    office = busy_office()
    swap = office.propose(office.ann, "Minutes", "Flights")
    for person in [copy office.ann, copy office.cy, copy office.sam] {
      expect person.send(office.accepting(person, swap)) fails e and e.kind is :forbidden
      expect person.send(Server.swaps.decline(office.id, swap, "")) fails e and e.kind is :forbidden
    }

    for person in [copy office.bo, copy office.cy, copy office.sam] {
      expect person.send(Server.swaps.take_back(office.id, swap)) fails e and e.kind is :forbidden
    }
  })
}

test "a swap that's declined or taken back shows under Activity, and can't then be accepted" {
  play(() => {
    (office, since) = (busy_office(), checkpoint())
    Office { id, ann, bo, .. } = office
    first = office.propose(bo, "Venue", "Report")
    accepting_first = office.accepting(ann, first)
    ann.send(Server.swaps.decline(id, first, ""))
    expect office.last_line() == "Ann declined to swap “Venue” (5) with “Report” (1)"
    expect ann.send(accepting_first) fails e and e.message == "That swap has already been declined."

    second = office.propose(bo, "Venue", "Report")
    accepting_second = office.accepting(ann, second)
    bo.send(Server.swaps.take_back(id, second))
    expect office.last_line() == "Bo took back their request to swap “Venue” (5) with “Report” (1)"
    expect ann.send(accepting_second) fails e and e.message == "That swap has been taken back."

    request = "Bo asks for your place 1, and offers place 5."
    expect inbox("Ann", since).map(it => copy it.text) == [request, request]
    expect inbox("Bo", since).map(it => copy it.text)
      == ["Your swap with Ann for place 1 was declined."]
  })
}

test "nobody can offer another's task, or ask for a started one" {
  play(() => {
    office = busy_office()
    proposing = office.proposing(office.bo, "Venue", "Report")
    expect office.cy.send(proposing) fails e and e.message.contains("of your own")
    expect office.sam.send(proposing) fails e and e.kind is :forbidden
    office.start("Report")
    expect office.bo.send(proposing) fails e and e.message.contains("has been started")
  })
}

test "a swap is refused if either task has moved, even if it has moved back" {
  play(() => {
    office = busy_office()
    accepting = office.accepting(office.bo, office.propose(office.ann, "Minutes", "Flights"))
    (mover, titles) = if each(true, false) {
      (copy office.ann, ["Report", "Minutes"])
    } else {
      (copy office.bo, ["Flights", "Venue"])
    }

    mover.send(office.rearranging(titles.reversed()))
    mover.send(office.rearranging(titles))
    expect office.bo.send(accepting) fails e and e.message == trading.has_lapsed
    expect office.order() == "Report Flights Survey Minutes Venue"
  })
}

test "a swap isn't accepted if the offered task has grown since the holder looked" {
  play(() => {
    office = busy_office()
    swap = office.propose(office.ann, "Minutes", "Flights")
    accepting = office.accepting(office.bo, swap)
    office.revise("Minutes", it => { it.hours = 40 })
    expect office.bo.send(accepting) fails e and e.message.contains("Have another look")
    office.bo.send(office.accepting(office.bo, swap))
  })
}

// Something that happens while Bo is deciding whether to swap Flights with Minutes.
type Meanwhile =
  | resized(title: Text, hours: Hours)
  | due_today(title: Text)
  | needs_longer
  | shorter_days
  | other_zone
  | day_off
  | waited(Duration)

fn happen(office: Office, meanwhile: Meanwhile) {
  (id, sam) = (copy office.id, copy office.sam)
  shown = sam.send(Server.hours.show(id))
  match meanwhile {
    :resized(title, size) => office.revise(title, it => { it.hours = size })
    :due_today(title) => office.revise(title, it => { it.needed_by = shown.today })
    :needs_longer => {
      office.start("Report")
      sam.send(Server.desk.set_hours_left(id, office.id_of("Report"), 14))
    }
    :shorter_days => office.change_week(it => { it.ends_at.hour = 13 })
    :other_zone => office.change_week(it => { it.zone = "Asia/Tokyo" })
    :day_off =>
      sam.send(Server.hours.add_time_off(id, TimeOff { first: shown.today, last: shown.today }))
    :waited(duration) => wait(duration)
  }
}

fn each_change_of_effect() -> Meanwhile {
  each(
    Meanwhile.resized("Report", 14),  // above the two
    :resized("Flights", 20),
    :resized("Survey", 11),  // between them
    :due_today("Survey"),
    :needs_longer,
    :shorter_days,
    :other_zone,
    :day_off,
    :waited(3h),
  )
}

test "whatever has changed a swap's effect, its holder has to look again, and gets the days they see" {
  play(() => {
    office = busy_office()
    swap = office.propose(office.ann, "Minutes", "Flights")
    accepting = office.accepting(office.bo, swap)
    happen(office, each_change_of_effect())
    expect office.bo.send(accepting) fails e and e.message.contains("Have another look")
    expect office.order() == "Report Flights Survey Minutes Venue"

    (before, seen) = (office.entries(), office.open_swaps(office.bo)[0].effect)
    office.bo.send(Server.swaps.accept(office.id, swap, Seen.of(seen)))
    expect office.entries().map(it => it.finishes) == [
      before[0].finishes,
      seen.rising.after.finishes,
      seen.between[0].after.finishes,
      seen.falling.after.finishes,
      before[4].finishes,
    ]
  })
}

test "a swap isn't proposed if its effect has changed since the preview" {
  play(() => {
    office = busy_office()
    proposing = office.proposing(office.ann, "Minutes", "Flights")
    happen(office, each_change_of_effect())
    expect office.ann.send(proposing) fails e and e.message.contains("Have another look")
    expect office.open_swaps(office.ann).is_empty()
  })
}

test "a change that leaves a swap's effect as it was doesn't get in the way" {
  play(() => {
    office = busy_office()
    accepting = office.accepting(office.bo, office.propose(office.ann, "Minutes", "Flights"))
    happen(office, each(Meanwhile.resized("Venue", 40), :resized("Report", 5.5), :waited(10m)))
    office.bo.send(accepting)
    expect office.order() == "Report Minutes Survey Flights Venue"
  })
}

test "of two swaps for the top place, accepted as the assistant starts it, just one thing happens" {
  play(() => {
    office = busy_office()
    for_bo = office.accepting(office.ann, office.propose(office.bo, "Venue", "Report"))
    for_cy = office.accepting(office.ann, office.propose(office.cy, "Survey", "Report"))
    starting = office.starting("Report")
    race = [
      (copy office.ann, for_bo, "Venue Flights Survey Minutes Report"),
      (copy office.ann, for_cy, "Survey Flights Report Minutes Venue"),
      (copy office.sam, starting, "Report Flights Survey Minutes Venue"),
    ]

    simulate(only: [], () => {
      statuses = tasks.map_index(3, i => race[i].0.post_call(race[i].1).status())
      expect statuses.sorted() == [200, 400, 400]
      expect office.order() == race[statuses.find(200) else never].2
    })
  })
}
