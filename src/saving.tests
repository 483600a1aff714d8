// Runs the real mutations and rules beside a plain model that's written from NOTES.md. The proofs
// say that nothing unfair is saved. This also says that each fair request succeeds, and does what
// was asked.
import calls { Edit, Seen }
import random
import time { Date }
import server/saved_state
import ./access
import ./desk
import ./effect { Effect, effect_of }
import ./forecast { Forecast }
import ./places
import ./state { Manager, PutBack, sample_state }
import ./swaps
import ./team
import ./work { Details, Hours }

type Request =
  | add(hours: Int)
  | revise(place: Size, hours: Int)
  | withdraw(place: Size)
  | rotate_own
  | start(place: Size)
  | finish(place: Size)
  | propose(from: Size, to: Size)
  | end(swap: Size, outcome: Outcome)
  | remove(manager_id: Text)

data Item { id: Text, owner: Text }
data Swap { id: Text, from: Size, to: Size, offered: Item, wanted: Item, outcome: Outcome? = none }

data Model {
  managers: List<Text> = ["a", "b", "c"],
  items: List<Item> = [],
  is_started: Bool = false,
  swaps: List<Swap> = [],
  done: List<Text> = [],
  hours_left: Map<Text, Int> = Map(),
  put_back: List<List<PutBack>> = [],  // for each change that put anyone back
  tallies: Map<(Text, Date), Int> = Map(),
}

fn Model.holds(self, user: Str, place: Int) -> Bool {
  @items[place].owner == user and not (@is_started and place == 0)
}

fn Model.own_places(self, user: Str) -> List<Int> {
  List.filled_by(@items.size, place => Int(place)).filter(place => @holds(user, place))
}

fn Model.rotated(self, user: Str) -> List<Item> {
  var own = @own_places(user).map(place => copy @items[place])
  if own.pop() is some(last) { own.insert(0, last) }
  own
}

fn counts(request: Request) -> Bool {
  request is :add(_) | :revise(_, _) | :rotate_own | :propose(_, _)
}

fn Model.allows(self, user: Str, request: Request, today: Date) -> Bool {
  if counts(request) and @tallies.get((user, today)) == 1_000 { return false }
  match request {
    :add(_) | :rotate_own => @managers.has(user)
    :revise(place, _) | :withdraw(place) => @holds(user, place)
    :start(place) => user == "sam" and place == 0 and not @is_started
    :finish(place) => user == "sam" and place == 0 and @is_started
    :propose(from, to) => to < from
      and @holds(user, from)
      and @items[to].owner != user
      and @holds(@items[to].owner, to)
      and not @swaps.any(it => it.outcome is none and it.from == from)
    :end(at, outcome) => @swaps[at].outcome is none
      and user
        == if outcome is :taken_back { @swaps[at].offered.owner } else { @swaps[at].wanted.owner }
    :remove(manager_id) => user == "sam" or (user == manager_id and @managers.has(user))
  }
}

fn is_working_hour(at: Moment) -> Bool {
  time.date(at).weekday() <= 5 and 9 <= time.time_of_day(at).hour < 17
}

// Works through the list an hour at a time. A task that has run over takes part of one more.
fn Model.days(self, now: Moment) -> Map<Text, Date> {
  var days = Map<Text, Date>(), clock = now
  for item in @items {
    for _ in 0..max(@hours_left[item.id], 1) {
      while not is_working_hour(clock) { clock += 1h }
      days[item.id] = time.date(clock)
      clock += 1h
    }
  }

  days
}

fn Model.note_delays(edit self, before: Model, user: Str, request: Request, now: Moment) {
  partner: Text = match request {
    :revise(_, _) | :rotate_own => ""
    :end(at, :accepted) => @swaps[at].offered.owner
    else => return
  }

  (old_days, new_days) = (before.days(now), @days(now))
  var counts = Map.of(@items, item => (copy item.owner, 0))
  for item in @items {
    if item.owner != user and item.owner != partner and new_days[item.id] > old_days[item.id] {
      counts[item.owner] += 1
    }
  }

  counts.retain((_, tasks) => tasks > 0)
  if counts.size > 0 {
    @put_back.push(counts.map((manager_id, tasks) => PutBack { manager_id, tasks }))
  }
}

fn Model.apply(edit self, user: Str, request: Request, id: Str) {
  match request {
    :add(hours) => {
      @items.push(Item { id, owner: user })
      @hours_left[id] = hours
    }
    :revise(place, hours) => @hours_left[@items[place].id] = hours
    :withdraw(place) => { _ = @items.remove(place) }
    :rotate_own => {
      (own, order) = (@own_places(user), @rotated(user))
      for i, place in own { @items[place] = order[i] }
    }
    :start(_) => @is_started = true
    :finish(_) => {
      @done.push(@items.remove(0).id)
      @is_started = false
    }
    :propose(from, to) =>
      @swaps.push(Swap { id, from, to, offered: @items[from], wanted: @items[to] })
    :end(at, outcome) => {
      @swaps[at].outcome = outcome
      if outcome is :accepted { @items.swap(@swaps[at].from, @swaps[at].to) }
    }
    :remove(manager_id) => {
      for place in @own_places(manager_id).reversed() { _ = @items.remove(place) }
      @managers.retain(it => it != manager_id)
    }
  }

  for edit swap in @swaps {
    has_moved = @items.get(swap.from) != swap.offered or @items.get(swap.to) != swap.wanted
    if swap.outcome is none and (has_moved or (@is_started and swap.to == 0)) {
      swap.outcome = :lapsed
    }
  }
}

// Makes the request of the real server, and returns the id of whatever that adds.
fn send(edit db: State, edit tx: Tx, model: Model, request: Request) -> Text {
  match request {
    :add(hours) => return places.add(edit db, edit tx, "q", taking(hours))
    :revise(place, hours) => {
      was = copy assistant(db).lineup(db).tasks[place]
      change = Edit.of(was.details, taking(hours))
      _ = places.revise(edit db, edit tx, "q", was.id, change)
    }
    :withdraw(place) => {
      was = copy assistant(db).lineup(db).tasks[place]
      places.withdraw(edit db, edit tx, "q", was.id, place + 1, Seen.of(was.details))
    }
    :rotate_own => {
      order = model.rotated(tx.user_id).map(it => copy it.id)
      seen = model.own_places(tx.user_id).map(place => copy model.items[place].id)
      places.rearrange(edit db, edit tx, "q", Seen.of(seen), order)
    }
    :start(place) => {
      was = copy assistant(db).lineup(db).tasks[place]
      desk.start(edit db, edit tx, "q", was.id, Seen.of(was.details))
    }
    :finish(place) => desk.finish(edit db, edit tx, "q", model.items[place].id)
    :propose(from, to) => {
      seen = look_at(db, tx, from, to)
      return swaps.propose(edit db, edit tx, "q", seen, "")
    }
    :end(at, :declined(reply)) => swaps.decline(edit db, edit tx, "q", model.swaps[at].id, reply)
    :end(at, :taken_back) => swaps.take_back(edit db, edit tx, "q", model.swaps[at].id)
    :end(at, _) => {
      seen = look_at(db, tx, model.swaps[at].from, model.swaps[at].to)
      swaps.accept(edit db, edit tx, "q", model.swaps[at].id, seen)
    }
    :remove(manager_id) => team.remove(edit db, edit tx, "q", manager_id)
  }

  ""
}

fn taking(hours: Int) -> Details { Details { title: "Work", hours: Hours.units(hours * 100) } }

fn assistant(db: State) -> Viewer { access.viewer(db, "sam", "q", :see) }

// Where there's no effect for this user to see, this gives some other, so that the server refuses.
fn look_at(db: State, tx: Tx, from: Size, to: Size) -> Seen<Effect> {
  viewer = access.viewer(db, tx.user_id, "q", :see) catch _ { assistant(db) }
  var lineup = viewer.lineup(db)
  if from >= lineup.tasks.size { return look_at(db, tx, 1, 0) }
  if lineup.is_worked_on(to) { lineup.progress = none }
  Seen.of(effect_of(db, viewer, lineup, Forecast(viewer.schedule(db), lineup, tx.now), from, to))
}

fn expect_agreement(db: State, model: Model) {
  viewer = assistant(db)
  lineup = viewer.lineup(db)
  expect lineup.tasks.map(it => Item { id: it.id, owner: it.owner_id }) == model.items
  expect (lineup.progress is not none) == model.is_started
  expect lineup.proposals.map(it => copy it.id)
    == model.swaps.filter(it => it.outcome is none).map(it => copy it.id)
  for swap in model.swaps {
    expect db.closed_swaps.get(("q", swap.id)).map(it => viewer.open(it).outcome) == swap.outcome
  }

  expect db.finished.all().values().map(it => viewer.open(it).task.id) == model.done
  lines = db.events.all().values().map(it => viewer.open(it))
  expect lines.map(it => copy it.put_back).filter(it => not it.is_empty()) == model.put_back
  expect db.tallies.all().to_map() == model.tallies
}

// Picks a request, and the person who is likeliest to be allowed it.
fn pick(edit dice: random.Rng, model: Model) -> (Text, Request) {
  manager: Text = ["a", "b", "c"][dice.below(3)]
  hours = 1 + dice.below(12)
  if model.items.size < 4 { return (manager, :add(hours)) }
  (place, roll) = (Size(dice.below(model.items.size)), dice.below(60))
  owner = copy model.items[place].owner
  if roll < 20 and not model.swaps.is_empty() {
    at = Size(model.swaps.size - 1 - dice.below(min(model.swaps.size, 2)))
    swap = model.swaps[at]
    if roll < 4 { return (swap.offered.owner, :end(at, :taken_back)) }
    return (swap.wanted.owner, :end(at, if roll < 8 { :declined("No.") } else { :accepted }))
  }

  match roll {
    20..=24 => (manager, :add(hours))
    25..=26 => (owner, :revise(place, hours))
    27..=28 => (owner, :withdraw(place))
    29..=32 => (owner, :rotate_own)
    33..=35 => ("sam", :start(place / 3))
    36..=38 => ("sam", :finish(place / 3))
    39 => (if place == 0 { "sam" } else { "c" }, :remove("c"))
    else => (owner, :propose(place, Size(dice.below(place + 1))))
  }
}

// Returns the model, as 120 requests leave it. Everyone begins each day with `changes_left`.
fn run(seed: u64, changes_left: Int = 1_000) -> Model {
  var db = sample_state(), model = Model {}, dice = random.new(seed)
  for days in 0..5 {
    for user in ["sam", "a", "b", "c"] {
      key: (Text, Date) = (user, time.date(Moment.epoch() + 24h * days))
      db.tallies.put(key, 1_000 - changes_left)
      model.tallies[key] = 1_000 - changes_left
    }
  }

  for hour in 0..120 {
    (likeliest, request) = pick(edit dice, model)
    user: Text = if dice.below(4) == 0 {
      ["sam", "a", "b", "c", "stranger"][dice.below(5)]
    } else {
      likeliest
    }

    now = Moment.epoch() + 1h * hour
    var after = copy db, tx = saved_state.fake_tx(user, now)
    id = some(send(edit after, edit tx, model, request)) catch _ { none }
    expect (id is not none) == model.allows(user, request, time.date(now))
    if id is some(new_id) {
      saved_state.run_rules(db, after, edit tx)
      expect tx.broken_rule is none
      before = copy model
      model.apply(user, request, new_id)
      model.note_delays(before, user, request, now)
      if counts(request) { model.tallies[(user, time.date(now))] += 1 }
      db = after
      expect_agreement(db, model)
    }

    if model.is_started and is_working_hour(now) { model.hours_left[model.items[0].id] -= 1 }
  }

  model
}

test "a queue agrees with a plain model on what's allowed, and on what comes of it" (seed: u64) {
  _ = run(seed)
}

test "it also agrees when people keep running out of changes" (seed: u64) {
  expect run(seed, changes_left: 2).tallies.any((_, made) => made == 1_000)
}

test "those runs get as far as each way that a swap, a task or a manager can go" {
  models = List.filled_by(10, seed => run(u64(seed)))
  for outcome in [Outcome.accepted, :declined("No."), :taken_back, :lapsed] {
    expect models.sum(model => model.swaps.count(it => it.outcome == outcome)) >= 5
  }

  expect models.any(it => it.done.size > 1) and models.any(it => it.managers.size < 3)
  delays = models.flat_map(it => copy it.put_back)
  expect delays.any(it => it.size > 1) and delays.any(it => it[0].tasks > 1)
}
