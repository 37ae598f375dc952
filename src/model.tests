// A slow, plain policy that's written from the spec, and calls none of the service's logic. It goes
// through its term a day at a time. main.tests compares the server with it.
import ./coverage { Action, Coverage, Vehicle }
import ./records { Decision, Status }

// `day` counts from 0. `drops` has the places of the entries that may be dropped for this one.
// `versions` has those of its earlier versions, from first to last. A withdrawal has no action.
pub data Entry {
  day: Int,
  action: Action?,
  status: Status = :held,
  drops: List<Int> = [],
  versions: List<Int> = [],
  last_dropped_for: Int? = none,
}

// Both are places in `entries`.
pub data Stop { held: Int, blocked: Int, is_original_gone: Bool = false }

// `fillers` counts applied changes that alter nothing, and so are left out of `entries`.
pub data Model {
  opening: Coverage,
  days: Int,
  fillers: Int = 0,
  entries: List<Entry> = [],
  open: List<Stop> = [],
}

fn fits(before: Coverage, action: Action) -> Bool {
  match action {
    :add_vehicle(add) => not before.vehicles.has(add.vin)
    :set_value(set) => before.vehicles.has(set.vin)
    :set_deductible(set) => before.vehicles.has(set.vin)
    :remove_vehicle(remove) => before.vehicles.has(remove.vin)
    :add_driver(add) => not before.drivers.has(add.license)
    :set_points(set) => before.drivers.has(set.license)
    :remove_driver(remove) => before.drivers.has(remove.license)
    :set_limit(_) => true
    :adjust_points(adjust) => before.drivers.has(adjust.license)
  }
}

fn perform(edit now: Coverage, action: Action) {
  match action {
    :add_vehicle(add) => now.vehicles[add.vin] = add.vehicle
    :set_value(set) => now.vehicles[set.vin].value = set.value
    :set_deductible(set) => now.vehicles[set.vin].deductible = set.deductible
    :remove_vehicle(remove) => now.vehicles.retain((vin, _) => vin != remove.vin)
    :add_driver(add) => now.drivers[add.license] = add.driver
    :set_points(set) => now.drivers[set.license].points = set.points
    :remove_driver(remove) => now.drivers.retain((license, _) => license != remove.license)
    :set_limit(set) => {
      if set.limit == :bodily_injury { now.limits.bodily_injury = set.amount }
      if set.limit == :property_damage { now.limits.property_damage = set.amount }
      if set.limit == :medical { now.limits.medical = set.amount }
    }
    // A point at a time, for as long as there's one to take off, or room for one more.
    :adjust_points(adjust) => for _ in 0..adjust.by.abs() {
      edit driver = now.drivers[adjust.license]
      if adjust.by < 0 and driver.points > 0 { driver.points -= 1 }
      if adjust.by > 0 and driver.points < 100 { driver.points += 1 }
    }
  }
}

// The places of one day's entries, in the order that their first versions were entered.
pub fn Model.on_day(self, day: Int) -> List<Int> {
  @places()
    .filter(at => @entries[at].day == day)
    .sorted_by(at => @entries[at].versions.first() else at)
}

pub fn Model.is_in_force(self, at: Int) -> Bool {
  @entries[at].status == :applied and @entries[at].action is not none
}

// Whether the entry at `place` would fit there, if just those in `among` were on the policy.
fn Model.would_fit(self, place: Int, among: [Int]) -> Bool {
  var now = copy @opening
  for day in 0..@days {
    for at in @on_day(day) {
      action = @entries[at].action else continue
      if at == place { return fits(now, action) }
      if among.has(at) and fits(now, action) { perform(edit now, action) }
    }
  }

  panic("it's asked of an entry that has an action")
}

fn Model.places(self) -> List<Int> { List.filled_by(@entries.size, at => at) }

// The entries that are dropped, and were last dropped for an earlier version of this one.
pub fn Model.dropped_before(self, held: Int) -> List<Int> {
  @places().filter(at => {
    @entries[at].status == :dropped
      and @entries[held].versions.any(version => @entries[at].last_dropped_for == version)
  })
}

// The vehicle or the driver that the entry adds or removes, if it does.
fn Entry.moves(self) -> Text? {
  match try @action {
    :add_vehicle(add) => "vehicle {add.vin}"
    :remove_vehicle(remove) => "vehicle {remove.vin}"
    :add_driver(add) => "driver {add.license}"
    :remove_driver(remove) => "driver {remove.license}"
    else => none
  }
}

// A dropped entry isn't tried if it would already fit, with the original still in force. If a
// correction wouldn't fit once the rest were back, nor is any that adds or removes the same thing.
// Only additions and removals drop anything, so any other correction has none to try.
fn Model.to_try(self, held: Int) -> List<Int> {
  entry = @entries[held]
  in_force = @places().filter(at => @is_in_force(at))
  rest = @dropped_before(held).filter(at => not @would_fit(at, in_force))
  moved = entry.moves() else return rest
  if @would_fit(held, in_force.filter(at => not entry.versions.has(at)) + rest) { return rest }
  rest.filter(at => @entries[at].moves() != moved)
}

fn Model.try_out(edit self, held: Int) {
  versions = copy @entries[held].versions
  if versions.last() is some(original) and not @is_in_force(original) {
    return @open.push(Stop { held, blocked: held, is_original_gone: true })
  }

  tried = @to_try(held)
  var now = copy @opening, dropped = List<Int>(), restored = List<Int>()
  for day in 0..@days {
    for at in @on_day(day) {
      entry = @entries[at]
      action = entry.action else continue
      if entry.status == :dropped {
        if tried.has(at) and fits(now, action) {
          perform(edit now, action)
          restored.push(at)
        }
      } else if versions.has(at) or not (at == held or entry.status == :applied) {
        continue
      } else if fits(now, action) {
        perform(edit now, action)
      } else if @entries[held].drops.has(at) {
        dropped.push(at)
      } else {
        return @open.push(Stop { held, blocked: at })
      }
    }
  }

  @entries[held].status = :applied
  for at in restored { @entries[at].status = :applied }
  for at in dropped {
    @entries[at].status = :dropped
    @entries[at].last_dropped_for = held
  }

  if versions.last() is some(original) {
    @entries[original].status = if @entries[held].action is none { :withdrawn } else { :corrected }
  }
}

fn Entry.counts(self) -> Bool {
  action = @action else return false
  if action is :remove_vehicle(_) | :remove_driver(_) { return false }
  @status == :applied or (@status == :held and @versions.is_empty())
}

pub fn Model.room(self) -> Int { 500 - @fillers - @entries.count(entry => entry.counts()) }

// A removal is always taken. Of the other types, a policy can have 500 that are applied or held.
pub fn Model.has_room_for(self, action: Action) -> Bool {
  action is :remove_vehicle(_) | :remove_driver(_) or @room() > 0
}

pub fn Model.enter(edit self, day: Int, action: Action) {
  @entries.push(Entry { day, action })
  @try_out(@entries.size - 1)
}

// With no action, it's a withdrawal.
pub fn Model.replace(edit self, original: Int, day: Int, take action: Action?) {
  @entries.push(Entry { day, action, versions: @entries[original].versions + [original] })
  @try_out(@entries.size - 1)
}

// `which` is a place in `open`.
pub fn Model.settle(edit self, which: Int, decision: Decision) {
  stop = @open.remove(which)
  if decision == :reject or (decision == :drop and stop.blocked == stop.held) {
    @entries[stop.held].status = :rejected
    return
  }

  if decision == :drop { @entries[stop.held].drops.push(stop.blocked) }
  @try_out(stop.held)
}

pub fn Model.each_day(self) -> List<Coverage> {
  var now = copy @opening, days = List<Coverage>()
  for day in 0..@days {
    for at in @on_day(day) {
      if @entries[at].status == :applied and @entries[at].action is some(action) {
        perform(edit now, action)
      }
    }

    days.push(now)
  }

  days
}

fn rounded(numerator: Int, denominator: Int) -> Int {
  (2 * numerator + denominator) / (2 * denominator)
}

pub fn annual_cents(now: Coverage) -> Int {
  limits = rounded(200 * now.limits.bodily_injury, 1_000)
    + rounded(150 * now.limits.property_damage, 1_000)
    + rounded(600 * now.limits.medical, 1_000)
  vehicles = now.vehicles.values().sum(vehicle => {
    [30_000, 42_000, 54_000][Int(vehicle.kind)] + 2 * max(vehicle.value - vehicle.deductible, 0)
  })

  vehicles
    + limits * now.vehicles.size
    + now.drivers.values().sum(each => 12_000 + 4_500 * each.points)
}

// What the term's first `days` cost together.
pub fn Model.cents_for(self, days: Int) -> Int {
  rounded(@each_day()[..days].sum(annual_cents), @days)
}
