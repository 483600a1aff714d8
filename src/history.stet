// What has been finished, and who did what to the list.
import fields
import time { Date }
import server/backend { Now, Tx, User }
import server/private_rows { Private }
import ./access { Viewer }
import ./account { name_of }
import ./forecast
import ./state { Event, PutBack, State }
import ./team { Badge, badge_of, team_of }
import ./work { Hours }

const finished_shown = 500
const events_per_page = 20
const recent_period = 24h * 30

// `text` follows the person's name, as in "Ann added …".
pub fn record(
  edit db: State,
  edit tx: Tx,
  viewer: Viewer,
  text: Str,
  take put_back: List<PutBack> = [],
) {
  event = Event { actor_id: viewer.id, text, at: tx.now, put_back }
  db.events.insert((viewer.queue_id, tx.new_id()), Private(viewer.queue_id, event))
}

pub data DoneTask { key id: Text, title: Text, owner: Badge, hours: Hours, day: Date }

pub DoneTask is fields.Fields

// The latest come first.
export query finished(user: User, db: State, queue_id: Text) -> List<DoneTask> {
  claim if succeeds { access.is_member(db, queue_id, user.id) }

  viewer = access.viewer(db, user.id, queue_id, :see)
  zone = forecast.zone_of(viewer.schedule(db))
  db.finished.all().under(queue_id).reversed().limit(finished_shown).values().map(stored => {
    done = viewer.open(stored)
    DoneTask {
      id: done.task.id,
      title: done.task.details.title,
      owner: badge_of(db, viewer, done.task.owner_id),
      hours: done.task.details.hours,
      day: zone.to_local(done.at).date,
    }
  })
}

// The work that was finished for one manager in the last 30 days, going by its estimates.
pub data Share { manager: Badge, tasks: Int = 0, minutes: Int = 0 }

export query shares(user: User, db: State, now: Now, queue_id: Text) -> List<Share> {
  claim if succeeds { access.is_member(db, queue_id, user.id) }

  viewer = access.viewer(db, user.id, queue_id, :see)
  var totals = team_of(db, viewer).managers.map(member => Share { manager: member.badge })
  for row in db.finished.all().under(queue_id).reversed() {
    done = viewer.open(row.value())
    if now - done.at > recent_period { break }
    if edit totals.first_where(it => it.manager.id == done.task.owner_id) is some(share) {
      share.tasks += 1
      share.minutes += forecast.in_minutes(done.task.details.hours)
    }
  }

  totals
}

pub data Happening { key id: Text, actor: Badge, text: Text, at: Moment }

// `next` is what to pass as `before` for the following page, if there is one.
pub data Activity { happenings: List<Happening>, next: Text? }

export query activity(user: User, db: State, queue_id: Text, before: Text) -> Activity {
  claim if succeeds { access.is_member(db, queue_id, user.id) }

  viewer = access.viewer(db, user.id, queue_id, :see)
  latest = db.events.all().under(queue_id).reversed()
  page = latest.page(before, events_per_page, (key, stored) => {
    Event { actor_id, text, at, put_back } = viewer.open(stored)
    actor = badge_of(db, viewer, actor_id)
    Happening { id: key.1, actor, text: text + describe_put_back(db, put_back), at }
  })

  Activity { happenings: page.items, next: page.next }
}

fn describe_put_back(db: State, put_back: [PutBack]) -> Text {
  var named =
    put_back.map(it => "{name_of(db, it.manager_id)} ({it.tasks.with_noun("task", "tasks")})")
  last = named.pop() else return ""
  others = if named.is_empty() { "" } else { "{named.join(", ")} and " }
  ", which put back {others}{last}"
}
