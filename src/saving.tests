// Runs the real mutations and rules beside a plain model that's written from NOTES.md. The proofs
// say that nothing unfair is saved. This also says that each fair request succeeds, and does what
// was asked.
import calls { Edit, Seen }
import random
import time { Date }
import server/saved_state
import ./access
import ./board { entries_of }
import ./desk
import ./effect { Effect, effect_of }
import ./forecast { Forecast }
import ./places
import ./state { Manager, PutBack, sample_state }
import ./swaps
import ./team
import ./work { Details, Hours }

type Request =
  | add(hours: Int)
  | revise(place: Size, hours: Int)
  | withdraw(place: Size)
  | rotate_own
  | start(place: Size)
  | hold(place: Size)
  | release(place: Size, hold_id: Text)
  | finish(place: Size)
  | finish_and_start(place: Size, next: Size)
  | propose(from: Size, to: Size)
  | end(swap: Size, outcome: Outcome)
  | remove(manager_id: Text)

data Item { id: Text, owner: Text }
data Swap { id: Text, from: Size, to: Size, offered: Item, wanted: Item, outcome: Outcome? = none }

data Model {
  managers: List<Text> = ["a", "b", "c"],
  items: List<Item> = [],
  worked_on: Text? = none,
  ever_started: Set<Text> = Set(),
  on_hold: Map<Text, Text> = Map(),  // the id of each such task's hold
  hold_ids: List<Text> = ["never used"],
  swaps: List<Swap> = [],
  done: List<Text> = [],
  quarters_left: Map<Text, Int> = Map(),  // of an hour
  put_back: List<List<PutBack>> = [],     // for each change that put anyone back
  tallies: Map<(Text, Date), Int> = Map(),
  restarts: Int = 0,
  finishes_and_starts: Int = 0,
  delaying_releases: Int = 0,
}

fn Model.is_fixed(self, item: Item) -> Bool { @ever_started.has(item.id) or @on_hold.has(item.id) }

fn Model.may_move(self, user: Str, place: Int) -> Bool {
  @items[place].owner == user and not @is_fixed(@items[place])
}

// The ids of the tasks that aren't on hold, in the order that they'll be done.
fn Model.turns(self) -> List<Text> {
  var ids = @items.map(it => copy it.id).filter(id => not @on_hold.has(id) and @worked_on != id)
  if @worked_on is some(id) { ids.insert(0, id) }
  ids
}

fn Model.own_places(self, user: Str) -> List<Int> {
  List.filled_by(@items.size, place => Int(place)).filter(place => @may_move(user, place))
}

fn Model.rotated(self, user: Str) -> List<Item> {
  var own = @own_places(user).map(place => copy @items[place])
  if own.pop() is some(last) { own.insert(0, last) }
  own
}

fn counts(request: Request) -> Bool {
  request is :add(_) | :revise(_, _) | :rotate_own | :propose(_, _) | :hold(_)
}

fn Model.allows(self, user: Str, request: Request, today: Date) -> Bool {
  if counts(request) and @tallies.get((user, today)) == 1_000 { return false }
  match request {
    :add(_) | :rotate_own => @managers.has(user)
    :revise(place, _) => @items[place].owner == user and not @ever_started.has(@items[place].id)
    :withdraw(place) => @items[place].owner == user and @worked_on != @items[place].id
    :start(place) => user == "sam" and @turns().first() == @items[place].id and @worked_on is none
    :hold(place) =>
      user == "sam" and @turns().first() == @items[place].id and @managers.has(@items[place].owner)
    :release(place, hold_id) =>
      (user == "sam" or user == @items[place].owner) and @on_hold.get(@items[place].id) == hold_id
    :finish(place) => user == "sam" and @worked_on == @items[place].id
    :finish_and_start(place, next) =>
      @allows(user, :finish(place), today) and next > place and @turns().get(1) == @items[next].id
    :propose(from, to) => to < from
      and @may_move(user, from)
      and @items[to].owner != user
      and @may_move(@items[to].owner, to)
      and not @swaps.any(it => it.outcome is none and it.from == from)
    :end(at, outcome) => @swaps[at].outcome is none
      and user
        == if outcome is :taken_back { @swaps[at].offered.owner } else { @swaps[at].wanted.owner }
    :remove(manager_id) => user == "sam" or (user == manager_id and @managers.has(user))
  }
}

fn is_working_hour(at: Moment) -> Bool {
  time.date(at).weekday() <= 5 and 9 <= time.time_of_day(at).hour < 17
}

// Works through the list a quarter of an hour at a time. A task that has run over takes one more.
fn Model.days(self, now: Moment) -> Map<Text, Date> {
  var days = Map<Text, Date>(), clock = now
  for id in @turns() {
    for _ in 0..max(@quarters_left[id], 1) {
      while not is_working_hour(clock) { clock += 1h }
      days[id] = time.date(clock)
      clock += 15m
    }
  }

  days
}

fn Model.note_delays(edit self, before: Model, user: Str, request: Request, now: Moment) {
  partner: Text = match request {
    :revise(_, _) | :rotate_own => ""
    :end(at, :accepted) => @swaps[at].offered.owner
    :release(place, _) => @items[place].owner
    else => return
  }

  (old_days, new_days) = (before.days(now), @days(now))
  var counts = Map.of(@items, item => (copy item.owner, 0))
  for item in @items {
    if item.owner == user or item.owner == partner or @on_hold.has(item.id) { continue }
    if new_days[item.id] > old_days[item.id] { counts[item.owner] += 1 }
  }

  counts.retain((_, tasks) => tasks > 0)
  if counts.size > 0 {
    if request is :release(_, _) { @delaying_releases += 1 }
    @put_back.push(counts.map((manager_id, tasks) => PutBack { manager_id, tasks }))
  }
}

fn Model.apply(edit self, user: Str, request: Request, id: Str) {
  match request {
    :add(hours) => {
      @items.push(Item { id, owner: user })
      @quarters_left[id] = hours * 4
    }
    :revise(place, hours) => @quarters_left[@items[place].id] = hours * 4
    :withdraw(place) => { _ = @items.remove(place) }
    :rotate_own => {
      (own, order) = (@own_places(user), @rotated(user))
      for i, place in own { @items[place] = order[i] }
    }
    :start(place) => {
      @worked_on = @items[place].id
      if @ever_started.has(@items[place].id) { @restarts += 1 }
      _ = @ever_started.add(@items[place].id)
    }
    :hold(place) => {
      held = copy @items[place].id
      @on_hold[held] = id
      @hold_ids.push(id)
      @quarters_left[held] = max(@quarters_left[held], 1)
      @worked_on = none
    }
    :release(place, _) => { _ = @on_hold.swap_remove(@items[place].id) }
    :finish(place) => {
      @done.push(@items.remove(place).id)
      @worked_on = none
    }
    :finish_and_start(place, next) => {
      @apply(user, :finish(place), id)
      @apply(user, :start(next - 1), id)
      @finishes_and_starts += 1
    }
    :propose(from, to) =>
      @swaps.push(Swap { id, from, to, offered: @items[from], wanted: @items[to] })
    :end(at, outcome) => {
      @swaps[at].outcome = outcome
      if outcome is :accepted { @items.swap(@swaps[at].from, @swaps[at].to) }
    }
    :remove(manager_id) => {
      @items = @items.filter(it => it.owner != manager_id or @worked_on == it.id)
      @managers.retain(it => it != manager_id)
    }
  }

  for at, swap in copy @swaps {
    has_moved = @items.get(swap.from) != swap.offered or @items.get(swap.to) != swap.wanted
    if swap.outcome is none and (has_moved or @is_fixed(swap.offered) or @is_fixed(swap.wanted)) {
      @swaps[at].outcome = :lapsed
    }
  }
}

// Makes the request of the real server, and returns the id of whatever that adds.
fn send(edit db: State, edit tx: Tx, model: Model, request: Request) -> Text {
  match request {
    :add(hours) => return places.add(edit db, edit tx, "q", taking(hours))
    :revise(place, hours) => {
      was = copy assistant(db).lineup(db).tasks[place]
      change = Edit.of(was.details, taking(hours))
      _ = places.revise(edit db, edit tx, "q", was.id, change)
    }
    :withdraw(place) => {
      was = copy assistant(db).lineup(db).tasks[place]
      places.withdraw(edit db, edit tx, "q", was.id, place + 1, Seen.of(was.details))
    }
    :rotate_own => {
      order = model.rotated(tx.user_id).map(it => copy it.id)
      seen = model.own_places(tx.user_id).map(place => copy model.items[place].id)
      places.rearrange(edit db, edit tx, "q", Seen.of(seen), order)
    }
    :start(place) => {
      was = copy assistant(db).lineup(db).tasks[place]
      desk.start(edit db, edit tx, "q", was.id, Seen.of(was.details))
    }
    :hold(place) => {
      desk.hold(edit db, edit tx, "q", model.items[place].id, "Waiting")
      return assistant(db).lineup(db).tasks[place].hold?.id else ""
    }
    :release(place, hold_id) => desk.release(edit db, edit tx, "q", model.items[place].id, hold_id)
    :finish(place) => desk.finish(edit db, edit tx, "q", model.items[place].id)
    :finish_and_start(place, next) => {
      was = copy assistant(db).lineup(db).tasks[next]
      task_id = model.items[place].id
      desk.finish_and_start(edit db, edit tx, "q", task_id, was.id, Seen.of(was.details))
    }
    :propose(from, to) => {
      seen = look_at(db, tx, from, to)
      return swaps.propose(edit db, edit tx, "q", seen, "")
    }
    :end(at, :declined(reply)) => swaps.decline(edit db, edit tx, "q", model.swaps[at].id, reply)
    :end(at, :taken_back) => swaps.take_back(edit db, edit tx, "q", model.swaps[at].id)
    :end(at, _) => {
      seen = look_at(db, tx, model.swaps[at].from, model.swaps[at].to)
      swaps.accept(edit db, edit tx, "q", model.swaps[at].id, seen)
    }
    :remove(manager_id) => team.remove(edit db, edit tx, "q", manager_id)
  }

  ""
}

fn taking(hours: Int) -> Details { Details { title: "Work", hours: Hours.units(hours * 100) } }

fn assistant(db: State) -> Viewer { access.viewer(db, "sam", "q", :see) }

// Where there's no effect for this user to see, this gives some other, so that the server refuses.
fn look_at(db: State, tx: Tx, from: Size, to: Size) -> Seen<Effect> {
  viewer = access.viewer(db, tx.user_id, "q", :see) catch _ { assistant(db) }
  var lineup = viewer.lineup(db)
  if from >= lineup.tasks.size { return look_at(db, tx, 1, 0) }
  if lineup.is_worked_on(to) or lineup.is_worked_on(from) { lineup.progress = none }
  Seen.of(effect_of(db, viewer, lineup, Forecast(viewer.schedule(db), lineup, tx.now), from, to))
}

fn expect_agreement(db: State, model: Model, now: Moment) {
  viewer = assistant(db)
  lineup = viewer.lineup(db)
  expect lineup.tasks.map(it => Item { id: it.id, owner: it.owner_id }) == model.items
  expect lineup.worked_on()?.id == model.worked_on
  (forecast, days) = (Forecast(viewer.schedule(db), lineup, now), model.days(now))
  for entry in entries_of(db, viewer, lineup, forecast) {
    expect entry.hold?.id == model.on_hold.get(entry.id) and entry.finishes == days.get(entry.id)
    expect entry.minutes_left == max(model.quarters_left[entry.id], 1) * 15
  }

  expect lineup.proposals.map(it => copy it.id)
    == model.swaps.filter(it => it.outcome is none).map(it => copy it.id)
  for swap in model.swaps {
    expect db.closed_swaps.get(("q", swap.id)).map(it => viewer.open(it).outcome) == swap.outcome
  }

  expect db.finished.all().values().map(it => viewer.open(it).task.id) == model.done
  lines = db.events.all().values().map(it => viewer.open(it))
  expect lines.map(it => copy it.put_back).filter(it => not it.is_empty()) == model.put_back
  expect db.tallies.all().to_map() == model.tallies
}

// Picks a request, and the person who is likeliest to be allowed it.
fn pick(edit dice: random.Rng, model: Model) -> (Text, Request) {
  manager: Text = ["a", "b", "c"][dice.below(3)]
  hours = 1 + dice.below(12)
  waiting = List
    .filled_by(model.items.size, at => Size(at))
    .filter(at => not model.is_fixed(model.items[at]))
  if waiting.size < 4 { return (manager, :add(hours)) }
  (place, roll) = (Size(dice.below(model.items.size)), dice.below(100))
  owner = copy model.items[place].owner
  if roll < 20 and not model.swaps.is_empty() {
    at = Size(model.swaps.size - 1 - dice.below(min(model.swaps.size, 2)))
    swap = model.swaps[at]
    if roll < 4 { return (swap.offered.owner, :end(at, :taken_back)) }
    return (swap.wanted.owner, :end(at, if roll < 8 { :declined("No.") } else { :accepted }))
  }

  current = model.items.find_where(it => model.turns().first() == it.id) else place
  near = if dice.below(4) == 0 { place } else { current }
  held = model.items.find_where(it => model.on_hold.has(it.id)) else place
  any_hold = copy model.hold_ids[dice.below(model.hold_ids.size)]
  below = model.items[near + 1..].find_where(it => not model.on_hold.has(it.id))
  match roll {
    20..=24 => (manager, :add(hours))
    25..=26 => (owner, :revise(place, hours))
    27..=28 => (owner, :withdraw(place))
    29..=32 => (owner, :rotate_own)
    33..=35 | 60..=67 => ("sam", :start(near))
    36..=38 => ("sam", :finish(near))
    52..=57 => ("sam", :finish_and_start(near, below.map(at => Size(near + 1 + at)) else place))
    58..=59 => ("sam", :finish_and_start(near, place))
    68..=75 => ("sam", :hold(near))
    76..=81 => ("sam", :release(held, model.on_hold.get(model.items[held].id) else any_hold))
    82..=84 => (owner, :release(place, model.on_hold.get(model.items[place].id) else any_hold))
    85 => ("sam", :release(held, any_hold))
    39 => (if place == 0 { "sam" } else { "c" }, :remove("c"))
    86..=99 => {
      low = 1 + dice.below(waiting.size - 1)
      (model.items[waiting[low]].owner, :propose(waiting[low], waiting[dice.below(low)]))
    }
    else => (owner, :propose(place, Size(dice.below(place + 1))))
  }
}

// Returns the model, as 120 requests leave it. Everyone begins each day with `changes_left`.
fn run(seed: u64, changes_left: Int = 1_000) -> Model {
  var db = sample_state(), model = Model {}, dice = random.new(seed)
  for days in 0..5 {
    for user in ["sam", "a", "b", "c"] {
      key: (Text, Date) = (user, time.date(Moment.epoch() + 24h * days))
      db.tallies.put(key, 1_000 - changes_left)
      model.tallies[key] = 1_000 - changes_left
    }
  }

  for hour in 0..120 {
    (likeliest, request) = pick(edit dice, model)
    user: Text = if dice.below(4) == 0 {
      ["sam", "a", "b", "c", "stranger"][dice.below(5)]
    } else {
      likeliest
    }

    now = Moment.epoch() + 1h * hour
    var after = copy db, tx = saved_state.fake_tx(user, now)
    id = some(send(edit after, edit tx, model, request)) catch _ { none }
    expect (id is not none) == model.allows(user, request, time.date(now))
    if id is some(new_id) {
      saved_state.run_rules(db, after, edit tx)
      expect tx.broken_rule is none
      before = copy model
      model.apply(user, request, new_id)
      model.note_delays(before, user, request, now)
      if counts(request) { model.tallies[(user, time.date(now))] += 1 }
      db = after
      expect_agreement(db, model, now)
    }

    if model.worked_on is some(worked_on) and is_working_hour(now) {
      model.quarters_left[worked_on] -= 4
    }
  }

  model
}

test "a queue agrees with a plain model on what's allowed, and on what comes of it" (seed: u64) {
  _ = run(seed)
}

test "it also agrees when people keep running out of changes" (seed: u64) {
  expect run(seed, changes_left: 2).tallies.any((_, made) => made == 1_000)
}

test "those runs get as far as each way that a swap, a task or a manager can go" {
  models = List.filled_by(10, seed => run(u64(seed)))
  for outcome in [Outcome.accepted, :declined("No."), :taken_back, :lapsed] {
    expect models.sum(model => model.swaps.count(it => it.outcome == outcome)) >= 5
  }

  expect models.any(it => it.done.size > 1) and models.any(it => it.managers.size < 3)
  expect models.sum(it => it.restarts) >= 3 and models.sum(it => it.delaying_releases) >= 3
  expect models.sum(it => it.finishes_and_starts) >= 5
  delays = models.flat_map(it => copy it.put_back)
  expect delays.any(it => it.size > 1) and delays.any(it => it[0].tasks > 1)
}
