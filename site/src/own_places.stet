// Where a manager shuffles their tasks. Only their own places are here, so every drop is allowed.
import calls { Seen }
import extra/sortable { Sortable }
import ../../src/board { Entry }
import ../../src/places
import ./marks { Ticket }

pub view OwnPlaces(queue_id: Text, entries: List<Entry>) {
  live saved = entries.filter(it => it.may_move)
  live own_count = entries.count(it => it.owner.is_me)

  // A move shows at once, and goes back if it's refused.
  live shown = in_order(@saved, Server.places.rearrange.pending_for(queue_id)?.order else [])

  fn rearrange(move: sortable.Move<Text>) {
    var order = @shown.map(it => copy it.id)

    // allow(unchecked-edit): a drop moves one task in the list as it's drawn, and undoes nothing.
    seen = Seen.of(order)
    move.apply(edit order, id => id)
    Server.places.rearrange(queue_id, seen, order)
  }

  <div class="card stack own-places">
    <div>
      <h2 class="eyebrow">"Your places"</h2>
      <p class="muted">{advice(@saved.size, @own_count)}</p>
      if entries.any(it => it.may_withdraw and not it.may_move) {
        <p class="muted">"A task that's on hold, or has been started, stays where it is."</p>
      }
    </div>
    if not @shown.is_empty() {
      <Sortable
        items={@shown}
        id={it => it.id}
        name={it => it.details.title}
        label="Your places"
        on.move={rearrange(value)}
      >
        view row(entry) {
          <span class="place">
            <Ticket number={entry.number} holder={entry.owner}/>
            <span class="what">{entry.details.title}</span>
          </span>
        }
      </Sortable>
    }
  </div>
}

// `movable` is how many of the manager's `own` tasks can move.
table advice(movable: Int, own: Int) -> Str {
  _ | 0 => "You have no tasks waiting. Each one that you add gets you a place."
  0 | _ => "None of your tasks can move. Each task that you add gets you a place."
  1 | 1 => "You hold one place. To move higher, ask for a swap."
  1 | _ => "Only one of your tasks can move. To move it higher, ask for a swap."
  _ | _ => "Drag your tasks into any order. The numbers stay yours, and nobody else moves."
}

// The tasks change their order, and the numbers stay where they were.
fn in_order(entries: List<Entry>, order: [Text]) -> List<Entry> {
  var moved = entries.sorted_by(it => order.find(it.id) else order.size)
  for i, entry in entries { moved[i].number = entry.number }
  moved
}
