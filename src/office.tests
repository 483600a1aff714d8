// The people whom most scenes begin with.
import server/scenarios { TestClient }
import ./account { joined }
import ./queues
import ./team

// Sam is the assistant, the others are managers, and `id` is their queue's.
pub data Office { id: Text, sam: TestClient, ann: TestClient, bo: TestClient, cy: TestClient }

pub fn open_office() -> Office {
  sam = joined("Sam")
  id = sam.send(Server.queues.create("Front office"))
  (ann, bo, cy) = (let_in(sam, id, "Ann"), let_in(sam, id, "Bo"), let_in(sam, id, "Cy"))
  Office { id, sam, ann, bo, cy }
}

pub fn let_in(assistant: TestClient, id: Str, name: Str) -> TestClient {
  manager = joined(name)
  manager.send(Server.team.ask_to_join(id))
  assistant.send(Server.team.let_in(id, member_id(assistant, id, name)))
  manager
}

pub fn member_id(assistant: TestClient, id: Str, name: Str) -> Text {
  listed = assistant.send(Server.team.list(id))
  everyone = listed.managers + listed.waiting
  everyone.first_where(it => it.badge.name == name)?.id else panic("they aren't listed")
}
