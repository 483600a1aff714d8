// How a swap would change everyone's finishing days.
import time { Date }
import ./access { Viewer }
import ./board { Entry, entries_of }
import ./forecast { Forecast }
import ./lineup { Lineup }
import ./state { State }
import ./team { Badge, team_of }
import ./work { Hours }

pub data Outlook { number: Int, finishes: Date, is_late: Bool }

// One task, as things stand and as they would after the swap.
pub data Shift {
  key id: Text,
  title: Text,
  hours: Hours,
  owner: Badge,
  before: Outlook,
  after: Outlook,
}

// How many of one manager's tasks would be finished on an earlier day, and on a later one.
pub data Impact { manager: Badge, sooner: Int, later: Int }

// The tasks `between` keep their places, but their days move if the two differ in hours. Any other
// task has the same work ahead of it either way.
pub data Effect { rising: Shift, between: List<Shift>, falling: Shift, impacts: List<Impact> }

pub fn effect_of(
  db: State,
  viewer: Viewer,
  lineup: Lineup,
  forecast: Forecast,
  from: Size,
  to: Size,
) -> Effect {
  var swapped = copy lineup
  swapped.tasks.swap(from, to)
  before = entries_of(db, viewer, lineup, forecast)
  after = entries_of(db, viewer, swapped, forecast)

  (rising, falling) = (Shift(before[from], after[to]), Shift(before[to], after[from]))
  var between = List<Shift>()
  for place in to + 1..from { between.push(Shift(before[place], after[place])) }

  shifts = between + [rising, falling]
  impacts = team_of(db, viewer).managers.map(member => Impact(member.badge, shifts))
  Effect { rising, between, falling, impacts }
}

fn Shift.new(before: Entry, after: Entry) -> Shift {
  Shift {
    id: before.id,
    title: before.details.title,
    hours: before.details.hours,
    owner: before.owner,
    before: Outlook(before),
    after: Outlook(after),
  }
}

fn Outlook.new(entry: Entry) -> Outlook {
  Outlook { number: entry.number, finishes: entry.finishes, is_late: entry.is_late }
}

fn Impact.new(manager: Badge, shifts: [Shift]) -> Impact {
  own = shifts.filter(it => it.owner.id == manager.id)
  Impact {
    manager,
    sooner: own.count(it => it.after.finishes < it.before.finishes),
    later: own.count(it => it.after.finishes > it.before.finishes),
  }
}
