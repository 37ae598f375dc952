// Values that several files of tests use.
import time { Date }
import ./coverage {
  Action, AddDriver, AddVehicle, AdjustPoints, Coverage, Dollars, Driver, License, Limit, Limits,
  Points, PointsDelta, RemoveDriver, RemoveVehicle, SetDeductible, SetLimit, SetPoints, SetValue,
  Vehicle, Vin,
}
import ./history { Change }
import ./term { Term }

pub fn date(text: Str) -> Date { Date.parse(text) else panic("a test's date is valid") }

pub const car = Vehicle { kind: :car, value: 20_500, deductible: 500 }
pub const van = Vehicle { kind: :van, value: 31_000, deductible: 1_000 }

// Maria drives a car and a van.
pub fn opening() -> Coverage {
  Coverage {
    vehicles: Map.of_pairs([("CAR1", car), ("VAN1", van)]),
    drivers: Map.of_pairs([("D100", Driver { name: "Maria Diaz", points: 0 })]),
    limits: Limits { bodily_injury: 100_000, property_damage: 50_000, medical: 5_000 },
  }
}

pub fn add_vehicle(vin: Vin, vehicle: Vehicle) -> Action {
  :add_vehicle(AddVehicle { vin, vehicle })
}

pub fn set_value(vin: Vin, value: Dollars) -> Action { :set_value(SetValue { vin, value }) }

pub fn set_deductible(vin: Vin, deductible: Dollars) -> Action {
  :set_deductible(SetDeductible { vin, deductible })
}

pub fn remove_vehicle(vin: Vin) -> Action { :remove_vehicle(RemoveVehicle { vin }) }

pub fn add_driver(license: License) -> Action {
  :add_driver(AddDriver { license, driver: Driver { name: "Leo Diaz", points: 0 } })
}

pub fn set_points(license: License, points: Points) -> Action {
  :set_points(SetPoints { license, points })
}

pub fn adjust_points(license: License, by: PointsDelta) -> Action {
  :adjust_points(AdjustPoints { license, by })
}

pub fn remove_driver(license: License) -> Action { :remove_driver(RemoveDriver { license }) }

pub fn set_limit(limit: Limit, amount: Dollars) -> Action { :set_limit(SetLimit { limit, amount }) }

// `day` is a month and a day in 2027, as in "03-15".
pub fn change(id: Int, day: Str, action: Action) -> Change {
  Change { id, first_id: id, effective_on: date("2027-{day}"), action }
}

pub fn year_2027() -> Term {
  Term { starts_on: date("2027-01-01"), ends_on: date("2028-01-01") }
}

// Generated changes draw on few days and few things, so that they often meet.
pub table Day | number: Int | text: Str {
  first       | 0           | "01-01"
  spring      | 73          | "03-15"
  next        | 74          | "03-16"
  autumn      | 292         | "10-20"
  last        | 364         | "12-31"
}

pub table Thing | name_on_policy: Str {
  owned_van     | "VAN1"
  new_car       | "CAR2"
  maria         | "D100"
  leo           | "D200"
  limits        | "limits"
}

pub type Verb = add | edit_one | edit_another | remove
pub data Draft { day: Day, thing: Thing, verb: Verb, amount: Dollars }

// The draft's action, or the nearest to it that has the same type as `original`.
pub fn Draft.action_like(self, original: Action) -> Action {
  Thing.all
      .sorted_by(thing => thing != @thing)
      .flat_map(thing => Verb.all.map(verb => Draft { ..self, thing, verb }.action()))
      .first_where(action => action.has_type_of(original))
    else panic("some draft has each type")
}

pub fn Draft.action(self) -> Action {
  name = @thing.name_on_policy
  match (@thing, @verb) {
    (:owned_van | :new_car, :add) => add_vehicle(name, Vehicle { ..car, value: @amount })
    (:owned_van | :new_car, :edit_one) => set_value(name, @amount)
    (:owned_van | :new_car, :edit_another) => set_deductible(name, @amount)
    (:owned_van | :new_car, :remove) => remove_vehicle(name)
    (:maria | :leo, :add) => add_driver(name)
    (:maria | :leo, :edit_one) => set_points(name, @amount % 101)
    (:maria | :leo, :edit_another) =>
      adjust_points(name, (@amount / 2 % 100 + 1) * if @amount % 2 == 0 { 1 } else { -1 })
    (:maria | :leo, :remove) => remove_driver(name)
    (:limits, _) => set_limit(Limit.all[Int(@verb) % 3], @amount)
  }
}
