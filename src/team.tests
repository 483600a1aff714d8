import test_tabs { css }
import server/scenarios { becomes_true }
import ./account { joined }
import ./main { play }
import ./office { Office, member_id, open_office }
import ./queues

with scenarios

test "a newcomer opens the link, asks, and is in once the assistant agrees" with test_tabs {
  play(() => {
    Office { id, sam, .. } = open_office()
    newcomer = joined("Di").open_tab("/join/{id}")
    newcomer.click("Ask to join")
    expect newcomer.is_visible("You've asked to join. Sam has yet to let you in.")

    desk = sam.open_tab("/queues/{id}/team")
    expect desk.value("Link for managers").ends_with("/join/{id}")
    expect desk.texts(css("nav .count")) == ["1 waiting"]
    desk.click("Let Di in")
    expect desk.texts(css(".managers .name")).sorted() == ["Ann", "Bo", "Cy", "Di"]
    expect becomes_true(15s, () => newcomer.is_visible("Open the queue"))
    expect sam.send(Server.team.list(id)).managers.map(it => it.badge.color).sorted()
      == [1, 2, 3, 4]
  })
}

test "only the assistant sees who is waiting, lets people in, or removes others" {
  play(() => {
    (Office { id, sam, ann, .. }, di) = (open_office(), joined("Di"))
    expect di.send(Server.team.list(id)) fails e and e.kind is :not_found
    di.send(Server.team.ask_to_join(id))
    expect di.send(Server.team.list(id)) fails e and e.kind is :forbidden

    seen = ann.send(Server.team.list(id))
    expect seen.waiting.is_empty() and seen.managers.all(it => it.email is none)
    (di_id, bo_id) = (member_id(sam, id, "Di"), member_id(sam, id, "Bo"))
    for person in [ann, di] {
      expect person.send(Server.team.let_in(id, di_id)) fails e and e.kind is :forbidden
      expect person.send(Server.team.turn_away(id, di_id)) fails e and e.kind is :forbidden
      expect person.send(Server.team.remove(id, bo_id)) fails e and e.kind is :forbidden
    }
  })
}

test "a manager who leaves or is removed can no longer see the queue" with test_tabs {
  play(() => {
    Office { id, sam, ann, bo, .. } = open_office()
    tab = ann.open_tab("/queues/{id}/team")
    tab.click("Leave this queue")
    tab.click("Leave")
    expect tab.address() == "/" and tab.count(css(".queue-card")) == 0

    desk = sam.open_tab("/queues/{id}/team")
    desk.click("Remove Bo")
    desk.click(css("dialog .danger"))
    expect bo.send(Server.team.list(id)) fails e and e.kind is :not_found
  })
}

test "someone who is sent the queue's own address is shown the way in" with test_tabs {
  play(() => {
    Office { id, .. } = open_office()
    tab = joined("Di").open_tab("/queues/{id}")
    tab.click("Join this queue")
    expect tab.is_visible("Ask to join")
  })
}

test "a newcomer can be turned away, but not once they've been let in" with test_tabs {
  play(() => {
    (Office { id, sam, .. }, di) = (open_office(), joined("Di"))
    di.send(Server.team.ask_to_join(id))
    sam.open_tab("/queues/{id}/team").click("Turn Di away")
    expect di.send(Server.queues.mine()).is_empty()
    expect sam.send(Server.team.turn_away(id, member_id(sam, id, "Bo"))) fails e
      and e.message == "They've already been let in."
  })
}
