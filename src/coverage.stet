// What a policy covers on one day, and the actions that change it.
import json { Json }
import sql { Row }
import ./meaning
import ./names { PersonName }

// A vehicle or a driver has just one spelling, so that no change can miss a removal by using
// another.
pub type Vin = Text where is_code(it, 17), "must be 1 to 17 capital letters and digits"
pub type License = Text where is_code(it, 20), "must be 1 to 20 capital letters and digits"

fn is_code(text: Str, max_size: Int) -> Bool {
  1 <= text.size <= max_size and text.bytes.all(byte => byte is 'A'..='Z' | '0'..='9')
}

pub type Dollars = Int where 0 <= it <= 100_000_000
pub type Points = Int where 0 <= it <= 100  // Penalty points on a driver's license.

pub type PointsDelta = Int
  where -100 <= it <= 100 and it != 0, "must be a whole number from -100 to 100, other than 0"

pub type Kind = car | van | truck
pub data Vehicle is Json { kind: Kind, value: Dollars, deductible: Dollars }
pub data Driver is Json { name: PersonName, points: Points }

pub type Limit = bodily_injury | property_damage | medical
pub data Limits is Json { bodily_injury: Dollars, property_damage: Dollars, medical: Dollars }

pub data Coverage { vehicles: Map<Vin, Vehicle>, drivers: Map<License, Driver>, limits: Limits }
pub Coverage is Json { is_saved = true }

// Each action that edits something alters just one field. So when it's carried forward over a
// backdated change to another field, it can't put the old value back.
pub type Action =
  | add_vehicle(AddVehicle)
  | set_value(SetValue)
  | set_deductible(SetDeductible)
  | remove_vehicle(RemoveVehicle)
  | add_driver(AddDriver)
  | set_points(SetPoints)
  | remove_driver(RemoveDriver)
  | set_limit(SetLimit)
  | adjust_points(AdjustPoints)

pub Action is Json {
  tag = :member("type")
  is_saved = true
}

pub fn Action.has_type_of(self, other: Action) -> Bool {
  match self {
    :add_vehicle(_) => other is :add_vehicle(_)
    :set_value(_) => other is :set_value(_)
    :set_deductible(_) => other is :set_deductible(_)
    :remove_vehicle(_) => other is :remove_vehicle(_)
    :add_driver(_) => other is :add_driver(_)
    :set_points(_) => other is :set_points(_)
    :remove_driver(_) => other is :remove_driver(_)
    :set_limit(_) => other is :set_limit(_)
    :adjust_points(_) => other is :adjust_points(_)
  }
}

// What an action is about.
pub type Subject = vehicle(Vin) | driver(License) | limit(Limit)

pub fn Action.subject(self) -> Subject {
  claim result == meaning.subject(self)

  match self {
    :add_vehicle(AddVehicle { vin, .. })
      | :set_value(SetValue { vin, .. })
      | :set_deductible(SetDeductible { vin, .. })
      | :remove_vehicle(RemoveVehicle { vin }) => :vehicle(vin)
    :add_driver(AddDriver { license, .. })
      | :set_points(SetPoints { license, .. })
      | :adjust_points(AdjustPoints { license, .. })
      | :remove_driver(RemoveDriver { license }) => :driver(license)
    :set_limit(set) => :limit(set.limit)
  }
}

pub fn Action.adds_or_removes(self, subject: Subject) -> Bool {
  self is :add_vehicle(_) | :remove_vehicle(_) | :add_driver(_) | :remove_driver(_)
    and @subject() == subject
}

pub data AddVehicle { vin: Vin, vehicle: Vehicle }
pub data SetValue { vin: Vin, value: Dollars }
pub data SetDeductible { vin: Vin, deductible: Dollars }
pub data RemoveVehicle { vin: Vin }
pub data AddDriver { license: License, driver: Driver }
pub data SetPoints { license: License, points: Points }
pub data RemoveDriver { license: License }
pub data SetLimit { limit: Limit, amount: Dollars }
pub data AdjustPoints { license: License, by: PointsDelta }

// Why an action makes no sense for a coverage. The last is for a correction or a withdrawal whose
// original has left the policy.
pub type Misfit =
  | vehicle_not_on_policy
  | vehicle_already_on_policy
  | driver_not_on_policy
  | driver_already_on_policy
  | not_in_force

pub Misfit is Row

// Does the action if it fits. Otherwise it changes nothing, and returns the reason.
pub fn Coverage.apply(edit self, action: Action) -> Misfit? {
  claim result == meaning.misfit(meaning.entry(old self, meaning.subject(action)), action)
  claim every subject: Subject {
    meaning.entry(self, subject) == meaning.step(meaning.entry(old self, subject), subject, action)
  }

  // So no sum of points is ever outside the range of `Points`.
  claim never panics

  // An adjustment is never held for its size. It counts in full if it can, and otherwise never
  // moves the points the wrong way, or further than it says.
  claim if action is :adjust_points(adjust) and (old @drivers).get(adjust.license) is some(was) {
    result is none
      and @drivers.get(adjust.license) is some(now)
      and min(adjust.by, 0) <= now.points - was.points <= max(adjust.by, 0)
      and (now.points == was.points + adjust.by or not (0 <= was.points + adjust.by <= 100))
  }

  match action {
    :add_vehicle(add) => {
      if @vehicles.has(add.vin) { return :vehicle_already_on_policy }
      @vehicles[add.vin] = add.vehicle
    }
    :set_value(set) => {
      edit vehicle = @vehicles.get(set.vin) else return :vehicle_not_on_policy
      vehicle.value = set.value
    }
    :set_deductible(set) => {
      edit vehicle = @vehicles.get(set.vin) else return :vehicle_not_on_policy
      vehicle.deductible = set.deductible
    }
    :remove_vehicle(remove) => {
      if @vehicles.swap_remove(remove.vin) is none { return :vehicle_not_on_policy }
    }
    :add_driver(add) => {
      if @drivers.has(add.license) { return :driver_already_on_policy }
      @drivers[add.license] = add.driver
    }
    :set_points(set) => {
      edit driver = @drivers.get(set.license) else return :driver_not_on_policy
      driver.points = set.points
    }
    :remove_driver(remove) => {
      if @drivers.swap_remove(remove.license) is none { return :driver_not_on_policy }
    }
    :set_limit(set) => match set.limit {
      :bodily_injury => @limits.bodily_injury = set.amount
      :property_damage => @limits.property_damage = set.amount
      :medical => @limits.medical = set.amount
    }
    // The points stop at either end. If that were a conflict, whether an adjustment is held would
    // depend on which other days' edits had arrived before it.
    :adjust_points(adjust) => {
      edit driver = @drivers.get(adjust.license) else return :driver_not_on_policy
      driver.points = (driver.points + adjust.by).clamp(0, 100)
    }
  }

  none
}

// Returns the same coverage with its vehicles and drivers in order, so that how it's shown doesn't
// depend on the order that they were added in.
pub fn Coverage.sorted(self) -> Coverage {
  claim result == self
  claim result.vehicles.keys().is_sorted() and result.drivers.keys().is_sorted()

  Coverage {
    vehicles: Map.of(@vehicles.keys().sorted(), vin => (copy vin, @vehicles[vin])),
    drivers: Map.of(@drivers.keys().sorted(), license => (copy license, copy @drivers[license])),
    limits: @limits,
  }
}
