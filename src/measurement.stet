// What the farm has measured: how that's checked, corrects the model, and is left standing.

import ./amounts { Micrograms }
import ./circuit { Circuit }
import ./filter { Stage }
import ./plan { dissolved }
import ./problem { Problem, Quantity }
import ./standing { Standing }
import ./water { Substance, Water }

// The kinds of measurement are plain numbers, because a made-up case of a variant would end the
// caller's process. None is 0, so a kind that was left unset is refused.

// These are in mg/L, with waste as its nitrogen. Ammonia is the total.
export const tank_oxygen = 1
export const tank_ammonia = 2
export const tank_nitrite = 3
export const tank_nitrate = 4
export const filter_oxygen = 5
export const filter_ammonia = 6
export const filter_nitrite = 7
export const filter_nitrate = 8

// The mean weight of a tank's fish, in grams.
export const mean_weight = 9

// The capacity of the filter's first stage, or its second, in grams a day.
export const ammonia_capacity = 10
export const nitrite_capacity = 11

pub data Measurement {
  // One of the constants, such as `tank_oxygen`.
  kind: Int,
  // It's ignored in a measurement of the filter.
  tank: Int = 0,
  value: F64,
}

// One value of the model that can be measured.
pub type Subject =
  | tank_water(Int, Substance)
  | filter_water(Substance)
  | weight(Int)
  | capacity(Stage)

pub table subject_of(kind: Int, tank: Int) -> Subject? {
  measurement.tank_oxygen      | _ => :tank_water(tank, :oxygen)
  measurement.tank_ammonia     | _ => :tank_water(tank, :ammonia)
  measurement.tank_nitrite     | _ => :tank_water(tank, :nitrite)
  measurement.tank_nitrate     | _ => :tank_water(tank, :nitrate)
  measurement.filter_oxygen    | _ => :filter_water(:oxygen)
  measurement.filter_ammonia   | _ => :filter_water(:ammonia)
  measurement.filter_nitrite   | _ => :filter_water(:nitrite)
  measurement.filter_nitrate   | _ => :filter_water(:nitrate)
  measurement.mean_weight      | _ => :weight(tank)
  measurement.ammonia_capacity | _ => :capacity(:first)
  measurement.nitrite_capacity | _ => :capacity(:second)
  _                            | _ => none
}

pub spec fn Measurement.is_of(self, subject: Subject) -> Bool {
  subject_of(@kind, @tank) == subject
}

// Returns what was measured, if it's part of this circuit and its value is in range.
fn Measurement.checked_subject(self, circuit: Circuit) -> Subject fails Problem {
  subject = subject_of(@kind, @tank) else fail :no_such_kind(@kind)
  if not subject.is_in(circuit) { fail :no_such_tank(@tank) }
  if subject is :weight(at) and circuit.tanks[at].stock.count == 0 { fail :empty_tank(at) }
  _ = subject.quantity().checked(@value)
  subject
}

fn Subject.quantity(self) -> Quantity {
  match self {
    :tank_water(_, _) | :filter_water(_) => :mg_per_l
    :weight(_) => :grams_each
    :capacity(_) => :g_per_day
  }
}

pub spec fn Subject.is_water(self) -> Bool { self is :tank_water(_, _) | :filter_water(_) }

pub fn Subject.is_in(self, circuit: Circuit) -> Bool {
  match self {
    :tank_water(at, _) | :weight(at) => 0 <= at < circuit.tanks.size
    :filter_water(_) | :capacity(_) => true
  }
}

// Returns the value that the model has.
pub fn Subject.value_in(self, circuit: Circuit) -> F64 {
  proved require @is_in(circuit)

  match self {
    :tank_water(at, substance) => circuit.tanks[at].water.level(substance)
    :filter_water(substance) => circuit.filter.water.level(substance)
    :weight(at) => circuit.tanks[at].stock.grams_each
    :capacity(stage) => circuit.filter.capacity_of(stage)
  }
}

pub spec fn Subject.reads_above(self, mg_per_l: F64, circuit: Circuit) -> Bool {
  @is_water() and @is_in(circuit) and @value_in(circuit) > mg_per_l
}

// A list of measurements that has been checked.
pub data Survey {
  // The value that counts for each thing that was measured.
  values: Map<Subject, F64> = Map(),
  // What the model had for each measurement, in the list's order.
  modelled: List<F64> = [],
}

// Says that these are the circuit's values for the measurements, in order.
pub spec fn are_modelled(values: [F64], measurements: [Measurement], circuit: Circuit) -> Bool {
  values.size == measurements.size and every at, given in measurements {
    subject_of(given.kind, given.tank) is some(subject)
      and subject.is_in(circuit)
      and identical(values[at], subject.value_in(circuit))
  }
}

// Says that there's a value for just the things that were measured. Each is no higher than one that
// was given for it, and a tank's water is no better than any that was.
spec fn are_the_worst(values: Map<Subject, F64>, measurements: [Measurement]) -> Bool {
  (every subject, value in values {
    measurements.any(given => given.is_of(subject) and value <= given.value)
  })
    and every given in measurements {
      if subject_of(given.kind, given.tank) is some(subject) {
        values.get(subject) is some(worst)
          and if subject is :tank_water(_, substance) { substance.is_as_bad(worst, given.value) }
      }
    }
}

pub fn Survey.new(measurements: [Measurement], circuit: Circuit) -> Survey fails Problem {
  claim if succeeds {
    are_modelled(result.modelled, measurements, circuit)
      and are_the_worst(result.values, measurements)
      and every subject, _ in result.values { subject.is_in(circuit) }
  }

  var survey = Survey {}
  for at, measurement in measurements {
    invariant are_the_worst(survey.values, measurements[..at])

    subject = measurement.checked_subject(circuit)
    var value = measurement.value
    if survey.values.get(subject) is some(earlier) {
      value = match subject {
        :tank_water(_, substance) | :filter_water(substance) => substance.worse_of(earlier, value)
        :weight(_) | :capacity(_) => fail :measured_twice(at)
      }
    }

    survey.values[subject] = value
    survey.modelled.push(subject.value_in(circuit))
  }

  survey
}

// Returns the circuit with these values in place of its own.
pub fn corrected(circuit: Circuit, values: Map<Subject, F64>) -> Circuit fails Problem {
  proved require every subject, _ in values { subject.is_in(circuit) }

  claim if succeeds { are_others_kept(result, circuit, values) }
  claim if succeeds {
    every subject, value in values { not subject.reads_above(value, result) }
  }

  var next = copy circuit
  for subject, value in values {
    invariant are_others_kept(next, circuit, values)
    invariant every done, level in values { _rest.has(done) or not done.reads_above(level, next) }

    correct(edit next, subject, value)
  }

  next
}

// Says that whatever has no value here is just as it was before.
spec fn are_others_kept(circuit: Circuit, before: Circuit, values: Map<Subject, F64>) -> Bool {
  circuit.tanks.size == before.tanks.size and every subject: Subject {
    if subject.is_in(before) and not values.has(subject) {
      identical(subject.value_in(circuit), subject.value_in(before))
    }
  }
}

fn correct(edit circuit: Circuit, subject: Subject, value: F64) fails Problem {
  proved require subject.is_in(circuit)

  room = circuit.room_in_books()
  match subject {
    :tank_water(at, substance) => {
      circuit.correct_tank_water(at, with_level(circuit.tanks[at].water, substance, value, room))
    }
    :filter_water(substance) => {
      circuit.correct_filter_water(with_level(circuit.filter.water, substance, value, room))
    }
    :weight(at) => circuit.correct_weight(at, value)
    :capacity(stage) => circuit.correct_capacity(stage, value)
  }
}

// Returns the water with one level replaced, unless that adds more waste than there's `room` for.
fn with_level(water: Water, substance: Substance, mg_per_l: F64, room: Micrograms) -> Water
    fails Problem {
  var next = copy water
  match substance {
    :oxygen => next.oxygen_mg_per_l = mg_per_l
    :ammonia => next.waste.ammonia = dissolved(mg_per_l, water.liters)
    :nitrite => next.waste.nitrite = dissolved(mg_per_l, water.liters)
    :nitrate => next.waste.nitrate = dissolved(mg_per_l, water.liters)
  }

  if next.waste.excess_over(water.waste).total() > room { fail :too_much }
  next
}

// Has each value for a tank's water stand for these minutes, and says whether there were any.
pub fn record_readings(edit standing: [Standing], values: Map<Subject, F64>, minutes: Int) -> Bool {
  proved require every subject, _ in values {
    if subject is :tank_water(at, _) { 0 <= at < standing.size }
  }

  claim result or identical(standing, old standing)
  claim every at, readings in standing {
    every substance: Substance {
      if values.get(:tank_water(at, substance)) is some(value) {
        minutes <= 0 or readings.has(substance, value, minutes)
      } else {
        identical(readings.reading(substance), (old standing)[at].reading(substance))
      }
    }
  }

  var is_any_recorded = false
  for subject, value in values {
    invariant every at, readings in standing {
      every substance: Substance {
        key = Subject.tank_water(at, substance)
        if values.get(key) is some(value) {
          _rest.has(key) or minutes <= 0 or readings.has(substance, value, minutes)
        } else {
          identical(readings.reading(substance), (old standing)[at].reading(substance))
        }
      }
    }

    if subject is :tank_water(at, substance) {
      standing[at].record(substance, value, minutes)
      is_any_recorded = true
    }
  }

  is_any_recorded
}
