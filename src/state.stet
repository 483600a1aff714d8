// What the server saves. rules.stet has the rules that it follows. Rows are held in memory, and
// each change is synced to a log on disk before the reply is sent.
import time { Date }
import server/members
import server/private_rows { Private, Reader }
import server/saved_state
import server/store
import ./roles { Role }
import ./lineup { Lineup }
import ./schedule { Schedule }
import ./trading { ClosedSwap }
import ./work { Task }
import ./rules

// A form shows the message that follows each `where`.
pub type UserName = Text
  where not it.is_blank() and it.char_count() <= 100, "Enter a name of up to 100 characters."

pub type QueueName = Text
  where not it.is_blank() and it.char_count() <= 60, "Enter a name of up to 60 characters."

pub data Queue { name: QueueName, assistant_id: Text, schedule: Schedule }
pub data QueueIndexes { assistant: store.Index<Text> }

pub QueueIndexes is store.Indexes<Text, Queue> {
  fn add_keys(edit self, _id: Text, queue: Queue) { @assistant.add(queue.assistant_id) }
}

// Someone who has asked to join a queue. They get a color when they're let in.
pub data Manager { email: Text, is_let_in: Bool = false, color: Int = 0 }
pub data ManagerIndexes { user: store.Index<Text> }

pub ManagerIndexes is store.Indexes<InQueue, Manager> {
  fn add_keys(edit self, key: InQueue, _manager: Manager) { @user.add(key.1) }
}

pub data SwapIndexes { closing: store.Index<(Text, Moment)> }

pub SwapIndexes is store.Indexes<InQueue, Private<ClosedSwap>> {
  fn add_keys(edit self, key: InQueue, stored: Private<ClosedSwap>) {
    closed_at = stored.read_for_index(@closing).closed_at
    @closing.add((key.0, closed_at))
  }
}

pub data Finished { task: Task, at: Moment }

// A change gave this many of a manager's tasks a later finishing day.
pub data PutBack { manager_id: Text, tasks: Int }
pub data Event { actor_id: Text, text: Text, at: Moment, put_back: List<PutBack> = [] }

// A queue's id, and then the id of something in it.
pub type InQueue = (Text, Text)

pub type State {
  // By user id. Show these to others, and not email addresses.
  pub names: store.Table<Text, UserName> = store.Table(),
  pub queues: store.Table<Text, Queue, store.InMemory, QueueIndexes> = store.Table(),
  pub managers: store.Table<InQueue, Manager, store.InMemory, ManagerIndexes> = store.Table(),

  // How many counted changes each account has made, by its id and the day in UTC. Each day has its
  // own row, so that setting the clock back can't begin a day again.
  pub tallies: store.Table<(Text, Date), Int> = store.Table(),

  // Each private row belongs to its queue.
  pub lineups: store.Table<Text, Private<Lineup>> = store.Table(),
  pub closed_swaps: store.Table<InQueue, Private<ClosedSwap>, store.InMemory, SwapIndexes> =
    store.Table(),
  pub finished: store.Table<InQueue, Private<Finished>> = store.Table(),
  pub events: store.Table<InQueue, Private<Event>> = store.Table(),
}

pub State is store.Tables

// A queue has no row in `lineups` until its list is first changed.
pub fn lineup_in(row: Private<Lineup>?, reader: Reader) -> Lineup {
  stored = row else return Lineup {}
  stored.read(reader) else Lineup {}
}

// The list of the queue that `reader` is for.
pub fn State.lineup(self, reader: Reader) -> Lineup {
  lineup_in(@lineups.get(reader.owner), reader)
}

pub const database = saved_state.Database<State>.new()

// Users sign in with an email address that they've shown is theirs. Their session is in a cookie.
pub const store_options: saved_state.Options = saved_state.Options {
  members: members.Options {
    token_transport: :cookie,
    names: :confirmed_emails,
    // So that an admin who leaves can be removed by another. Any admin can then demote or disable
    // the rest, so say that in your README.
    top_role: Role.admin.rank(),
  },
}

pub State is saved_state.Stored {
  keeps_members = true
  keeps_jobs = true
  staff_role = Role.staff.rank()  // The lowest rank for an export that takes `Staff`.

  // This runs after every change, whichever mutation, job or sign-up made it. If a rule is broken,
  // nothing is saved.
  fn rules(before: State, after: State, edit tx: saved_state.Tx) {
    // A new table won't compile until it's listed here, so that its rules aren't forgotten.
    State {
      names: _,
      queues: _,
      managers: _,
      tallies: _,
      lineups: _,
      closed_swaps: _,
      finished: _,
      events: _,
    } = after

    rules.about_people(before, after, edit tx)
    rules.about_places(before, after, edit tx)
    rules.about_work(before, after, edit tx)
    rules.about_swaps(before, after, edit tx)
    rules.about_history(before, after, edit tx)
    rules.about_the_limit(before, after, edit tx)

    // A function that has such a line passes on those of the functions that it calls. That's what
    // has them proved for each route, and not here for any two states at all.
    proved require true
  }
}
