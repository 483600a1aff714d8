// How a swap would change everyone's finishing days.
import time { Date }
import ./access { Viewer }
import ./board { Entry, entries_of }
import ./finishing { has_day, misses_its_day, traded }
import ./schedule { Schedule }
import ./forecast { Forecast, is_later }
import ./lineup { Lineup }
import ./state { State }
import ./team { Badge, team_of }
import ./work { Hours }

// A task on hold, which the swap passes over, has no day.
pub data Outlook { number: Int, finishes: Date?, is_late: Bool }

// One task, as things stand and as they would after the swap.
pub data Shift {
  key id: Text,
  title: Text,
  hours: Hours,
  owner: Badge,
  before: Outlook,
  after: Outlook,
}

// How many of one manager's tasks would be finished on an earlier day, and on a later one.
pub data Impact { manager: Badge, sooner: Int, later: Int }

// The tasks `between` keep their places, but their days move if the two differ in hours. Any other
// task has the same work ahead of it either way.
pub data Effect { rising: Shift, between: List<Shift>, falling: Shift, impacts: List<Impact> }

pub fn effect_of(
  db: State,
  viewer: Viewer,
  lineup: Lineup,
  forecast: Forecast,
  from: Size,
  to: Size,
) -> Effect {
  proved require not lineup.is_worked_on(from) and not lineup.is_worked_on(to)
  claim result.rising.before.number == from + 1 and result.falling.before.number == to + 1
  claim lineup.tasks.get(from)?.id == result.rising.id
  claim lineup.tasks.get(to)?.id == result.falling.id
  claim every schedule: Schedule, now: Moment {
    if forecast.suits(lineup, schedule, now) { foretells(result, lineup, from, to, schedule, now) }
  }

  var swapped = copy lineup
  swapped.tasks.swap(from, to)
  before = entries_of(db, viewer, lineup, forecast)
  after = entries_of(db, viewer, swapped, forecast)

  (rising, falling) = (Shift(before[from], after[to]), Shift(before[to], after[from]))
  var between = List<Shift>()
  for place in to + 1..from {
    invariant between.size == place - to - 1
    invariant every i, shift in between { shift == Shift(before[to + 1 + i], after[to + 1 + i]) }

    between.push(Shift(before[place], after[place]))
  }

  shifts = between + [rising, falling]
  impacts = team_of(db, viewer).managers.map(member => Impact(member.badge, shifts))
  Effect { rising, between, falling, impacts }
}

fn Shift.new(before: Entry, after: Entry) -> Shift {
  Shift {
    id: before.id,
    title: before.details.title,
    hours: before.details.hours,
    owner: before.owner,
    before: Outlook(before),
    after: Outlook(after),
  }
}

fn Outlook.new(entry: Entry) -> Outlook {
  Outlook { number: entry.number, finishes: entry.finishes, is_late: entry.is_late }
}

fn Impact.new(manager: Badge, shifts: [Shift]) -> Impact {
  claim result.manager == manager and counts(result, shifts)

  own = shifts.filter(it => it.owner.id == manager.id)
  Impact {
    manager,
    sooner: own.count(it => is_later(it.before.finishes, it.after.finishes)),
    later: own.count(it => is_later(it.after.finishes, it.before.finishes)),
  }
}

// ## What makes an effect true

// It's true of whichever list comes of trading these two places.
pub spec fn foretells(
  effect: Effect,
  before: Lineup,
  from: Int,
  to: Int,
  schedule: Schedule,
  now: Moment,
) -> Bool {
  0 <= from < before.tasks.size and 0 <= to < before.tasks.size and every after: Lineup {
    if after.tasks == traded(before.tasks, from, to) and after.progress == before.progress {
      describes(effect, before, after, from, to, schedule, now)
    }
  }
}

// It has the two tasks and each one between them, as they stand in each list.
pub spec fn describes(
  effect: Effect,
  before: Lineup,
  after: Lineup,
  from: Int,
  to: Int,
  schedule: Schedule,
  now: Moment,
) -> Bool {
  is_shift(effect.rising, before, after, from, to, schedule, now)
    and is_shift(effect.falling, before, after, to, from, schedule, now)
    and effect.between.size == max(from - to - 1, 0)
    and effect.impacts.all(it => counts(it, effect.between + [effect.rising, effect.falling]))
    and every i, shift in effect.between {
      is_shift(shift, before, after, to + 1 + i, to + 1 + i, schedule, now)
    }
}

spec fn is_shift(
  shift: Shift,
  before: Lineup,
  after: Lineup,
  from: Int,
  to: Int,
  schedule: Schedule,
  now: Moment,
) -> Bool {
  listed = before.tasks.get(from) else return false
  after.tasks.get(to) == listed
    and shift.id == listed.id
    and shift.owner.id == listed.owner_id
    and shift.title == listed.details.title
    and shift.hours == listed.details.hours
    and is_outlook(shift.before, from, before, schedule, now)
    and is_outlook(shift.after, to, after, schedule, now)
}

spec fn is_outlook(
  outlook: Outlook,
  place: Int,
  lineup: Lineup,
  schedule: Schedule,
  now: Moment,
) -> Bool {
  outlook.number == place + 1
    and has_day(outlook.finishes, place, lineup, schedule, now)
    and outlook.is_late == misses_its_day(lineup.tasks[place], outlook.finishes, schedule, now)
}

spec fn counts(impact: Impact, shifts: [Shift]) -> Bool {
  id = impact.manager.id
  impact.sooner == shifts.count(it => it.owner.id == id and precedes(it.after, it.before))
    and impact.later == shifts.count(it => it.owner.id == id and precedes(it.before, it.after))
}

spec fn precedes(first: Outlook, second: Outlook) -> Bool {
  first.finishes is some(earlier) and second.finishes is some(later) and earlier < later
}
