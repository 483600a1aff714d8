import calls { Edit, Seen }
import tasks
import server/scenarios { anonymous, kill, start }
import ./account { joined, signed_in }
import ./main { play }
import ./office { Office, busy_office, member_id }
import ./board
import ./team

with scenarios

test "managers who rearrange at the same time each get their own order" {
  play(() => {
    office = busy_office()
    wishes = [(copy office.ann, ["Minutes", "Report"]), (copy office.bo, ["Venue", "Flights"])]
    orders = wishes.map(wish => wish.1.map(title => office.id_of(title)))
    simulate(only: [], () => {
      _ = tasks.map_index(
        2,
        i => wishes[i].0.post_call(Server.places.rearrange(office.id, orders[i])),
      )
      expect office.order() == "Minutes Venue Survey Report Flights"
    })
  })
}

test "nobody else can edit, withdraw or move a manager's task, not even the assistant" {
  play(() => {
    office = busy_office()
    (id, report) = (copy office.id, office.entry("Report"))
    change = Edit.of(report.details, Details { title: "Nothing", hours: 1 })
    for person in [copy office.bo, copy office.sam] {
      expect person.send(Server.places.revise(id, report.id, change)) fails e
        and e.kind is :forbidden
      expect person.send(Server.places.withdraw(id, report.id, Seen.of(report.details))) fails e
        and e.kind is :forbidden
      expect person.send(Server.places.rearrange(id, [copy report.id])) fails e
        and e.kind is :forbidden
    }

    expect office.sam.send(Server.places.add(id, report.details)) fails e and e.kind is :forbidden
  })
}

test "a stranger can't see the list or add to it, and nor can the site's admin" {
  play(() => {
    Office { id, .. } = busy_office()
    expect anonymous().send(Server.board.show(id)) fails e and e.kind is :signed_out
    for outsider in [joined("mal"), signed_in("admin")] {
      expect outsider.send(Server.board.show(id)) fails e and e.kind is :not_found
      expect outsider.send(Server.places.add(id, Details { title: "Mine", hours: 1 })) fails e
        and e.kind is :not_found
    }
  })
}

test "a task is added once, even if it's sent again after a crash" {
  play(() => {
    office = busy_office()
    same_call = office.cy.with_header("idempotency-key", "k1")
    adding = Server.places.add(office.id, Details { title: "Badges", hours: 1 })
    _ = simulate(() => same_call.post_call(adding))
    _ = same_call.send(adding)
    kill()
    start([])
    expect office.order() == "Report Flights Survey Minutes Venue Badges"
  })
}

test "removing a manager withdraws their waiting tasks, but not one that's started" {
  play(() => {
    office = busy_office()
    office.start("Report")
    office.sam.send(Server.team.remove(office.id, member_id(office.sam, office.id, "Ann")))
    expect office.order() == "Report Flights Survey Venue"
  })
}
