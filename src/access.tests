import calls { Edit, Seen }
import server/access_test { Customer }
import server/scenarios { TestClient, anonymous }
import server/two_worlds
import ./account { joined, signed_in }
import ./main { play }
import ./people { invited }
import ./office { Office, let_in, member_id }
import ./queues
import ./places
import ./swaps
import ./work { Details }
import ./desk
import ./team
import ./board
import ./history
import ./swap_lists

// This fails if a user can see or change what's another's, or use what's only for staff. It finds
// each export by itself. If the app is meant to share
// something, list that here.
test "each route keeps users apart" with scenarios {
  set_time_limit(10m)
  access_test.run(play, set_up_users, [
    :shared("/_calls/account/join"),
    :shared("/_calls/reset/*"),
    :shared("/_calls/hours/zones"),

    // Whoever has a queue's link may read its name and ask to join.
    :shared("/_calls/queues/one"),
    :shared("/_calls/team/ask_to_join"),
  ])
}

// The test above lets a `:shared` route send anything. This one plays a scene twice, changing only
// a secret, and fails if any route then sends an outsider something different.
test "only staff can tell what a member's email address is" with scenarios {
  set_time_limit(10m)
  two_worlds.run(play, worlds => {
    (admin, (bo, _)) = (signed_in("admin"), invited("bo"))
    _ = worlds.secretly_either(
      owner: admin,
      outsiders: [bo, anonymous()],
      () => admin.post_call(Server.people.invite("Ann", "ann@example.com", :member)),
      () => admin.post_call(Server.people.invite("Ann", "amy@example.com", :member)),
    )
  })
}

test "nobody outside a queue can tell what its tasks are" with scenarios {
  set_time_limit(10m)
  two_worlds.run(play, worlds => {
    sam = joined("sam")
    id = sam.send(Server.queues.create("UTC", "Office"))
    (ann, bo) = (let_in(sam, id, "ann"), let_in(sam, id, "bo"))
    first = ann.send(Server.places.add(id, Details { title: "Report", hours: 1 }))

    // Bo has been removed, and is asking to come back.
    sam.send(Server.team.remove(id, member_id(sam, id, "bo")))
    bo.send(Server.team.ask_to_join(id))
    outsiders = [bo, signed_in("admin")]
    _ = worlds.secretly_either(
      owner: ann,
      outsiders: outsiders,
      () => ann.post_call(Server.places.add(id, Details { title: "Merger", hours: 2 })),
      () => ann.post_call(Server.places.add(id, Details { title: "Picnic", hours: 9 })),
    )

    // two_worlds can't try every input of these two, so give them the ones that would find it.
    secret = copy ann.send(Server.board.show(id)).entries[1].id
    for outsider in outsiders {
      _ = outsider.post_call(Server.history.activity(id, ""))
      _ = outsider.post_call(Server.swap_lists.preview(id, first, secret))
      _ = outsider.post_call(Server.swap_lists.preview(id, secret, first))
    }
  })
}

// List what a lower role may use after `except`, so that a route that's added later is refused too.
const only_for_admins = """
  /_calls/people/* except /_calls/people/list /_calls/people/invite /_calls/people/withdraw
  /_calls/people/set_disabled
  """

// This is called for each of two users, on one server. If the test can't make an export work, it
// prints a line to add here, and a release waits for that.
fn set_up_users(name: Str) -> Customer {
  (user, signed_out, admin) = (joined(name), joined("old-{name}"), signed_in("admin"))
  expect signed_out.post("/_calls/sign_out", "").status() == 204
  ((clerk, _), (leaver, leaver_id)) =
    (invited("clerk-{name}", :staff), invited("left-{name}", :staff))
  Customer {
    people: set_up_queue(user, name),
    staff: [copy admin, copy clerk],
    staff_only: ["/_calls/people/*"],
    refused: [(signed_out, "/_calls/account/my_name"), (clerk, only_for_admins)],
    leavers: [(leaver, admin.new_call(Server.people.set_disabled(leaver_id, true)))],
  }
}

// Takes a queue through each kind of change, and returns its assistant and its managers.
fn set_up_queue(sam: TestClient, name: Str) -> List<TestClient> {
  id = sam.send(Server.queues.create("UTC", "Queue of {name}"))
  [ann, bo, cy] = ["ann", "bo", "cy"].map(it => let_in(sam, id, "{it}-{name}")) else never
  office = Office { id, sam, ann, bo, cy }
  for title in ["First of {name}", "Second of {name}"] { office.add(ann, title, 1) }
  office.start("First of {name}")
  office.finish_and_start("First of {name}", "Second of {name}")
  office.finish("Second of {name}")

  titles = List.filled_by(6, i => "Task {i} of {name}")
  for i, title in titles {
    office.add(if i < 4 { ann } else { bo }, title, 2)
  }

  _ = ann.send(office.revising(titles[3], _ => {}))
  ann.send(office.withdrawing(titles[3]))
  bo.send(office.rearranging([titles[4], titles[5]]))
  office.start(titles[0])
  office.finish(titles[0])
  office.start(titles[1])
  sam.send(Server.desk.set_hours_left(id, office.id_of(titles[1]), 1))
  office.hold(titles[1])
  ann.send(office.releasing(titles[1]))
  office.hold(titles[1], "Waiting for {name}")

  ann.send(Server.swaps.decline(id, office.propose(bo, titles[4], titles[2]), "No, says {name}"))
  bo.send(Server.swaps.take_back(id, office.propose(bo, titles[4], titles[2])))
  ann.send(office.accepting(ann, office.propose(bo, titles[4], titles[2])))
  _ = office.propose(bo, titles[5], titles[2])
  cy.send(Server.account.change_password("a-password", "another-password"))
  [sam, ann, bo]
}
