// Who may do what. Queries and mutations get their rows from these functions, and don't test the
// user themselves.
import ./state { State }

// The ids of the queues that someone has a part in.
pub fn queues_of(db: State, user_id: Str) -> List<Text> {
  db.queues.all_with_key(it => it.assistant, user_id).keys()
}
