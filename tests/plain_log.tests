// Compares the library with a plain log of all that was measured, written from the rules for
// standing readings in README.md and NOTES.md. A twin farm gets the same corrections with no
// minutes, so it shows what the model alone says.

import /sturgeon { Farm, Plan }
import /src/measurement { Measurement, tank_ammonia, tank_nitrate, tank_nitrite, tank_oxygen }
import /src/outlook { Reserve }
import /src/plan { Conditions }
import /src/rations { Ration }
import /src/standing { Standing, StandingReading }
import /src/tolerance { Limits, Measure }
import /src/water { Quality }
import ./demo_farm { demo_plan }
import ./helpers { Choice, TankId, kilogram }

// The levels are good, then too bad to feed fry, then too bad to feed any fish, and then dangerous.
table Probe | kind: Int    | levels: [F64; 4] {
  oxygen    | tank_oxygen  | [9.0, 6.0, 3.5, 2.0]
  ammonia   | tank_ammonia | [0.1, 1.5, 9.0, 11.0]
  nitrite   | tank_nitrite | [0.1, 0.8, 4.0, 6.0]
  nitrate   | tank_nitrate | [10.0, 200.0, 350.0, 500.0]
}

data Sample { tank: TankId, probe: Probe, level: Choice }

type Event = measure([Sample?; 4], Choice) | wait(Choice) | move(TankId, TankId) | set_ph(Choice)

data Entry { call: Int, ends: Int, measurement: Measurement }

data Diary { entries: List<Entry> = [], now: Int = 0 }

// Returns the worst that the latest call gave, unless its minutes have passed.
fn Diary.reading(self, tank: Int, kind: Int) -> StandingReading? {
  given =
    @entries.filter(entry => entry.measurement.tank == tank and entry.measurement.kind == kind)
  latest = try given.last()
  if @now >= latest.ends { return none }

  levels = given.filter(entry => entry.call == latest.call).map(entry => entry.measurement.value)
  mg_per_l = try (if kind == tank_oxygen { levels.min_by(x => x) } else { levels.max_by(x => x) })
  StandingReading { mg_per_l, minutes_left: latest.ends - @now }
}

fn is_over(reading: StandingReading?, limit: F64, share: F64 = 1.0) -> Bool {
  reading is some(known) and known.mg_per_l * share > limit
}

fn first_beyond(limits: Limits, water: Quality, readings: Standing, ph: F64) -> Measure? {
  free_share = 1.0 / (1.0 + F64(10.0).pow(9.4026 - ph))
  if water.oxygen < limits.min_oxygen { return :oxygen }
  if readings.oxygen is some(known) and known.mg_per_l < limits.min_oxygen { return :oxygen }
  for (measure, modelled, reading, limit, share) in [
    (Measure.ammonia, water.ammonia, readings.ammonia, limits.max_ammonia, 1.0),
    (
      Measure.free_ammonia,
      water.free_ammonia,
      readings.ammonia,
      limits.max_free_ammonia,
      free_share,
    ),
    (Measure.nitrite, water.nitrite, readings.nitrite, limits.max_nitrite, 1.0),
    (Measure.nitrate, water.nitrate, readings.nitrate, limits.max_nitrate, 1.0),
  ] {
    if modelled > limit or is_over(reading, limit, share) { return measure }
  }

  none
}

fn compare(farm: Farm, twin: Farm, diary: Diary, ph: F64) {
  var wanted = [kilogram, kilogram, kilogram], withheld = List<Measure?>.filled(3, none)
  var reserves = twin.minutes_available([0], 60)
  for at in 0..3 {
    tank = farm.read_tank(at)
    readings = Standing {
      oxygen: diary.reading(at, tank_oxygen),
      ammonia: diary.reading(at, tank_ammonia),
      nitrite: diary.reading(at, tank_nitrite),
      nitrate: diary.reading(at, tank_nitrate),
    }

    expect tank == twin.read_tank(at) and farm.read_standing(at) == readings
    if tank.fish == 0 { continue }

    row = demo_plan().tolerances[if tank.grams_each < 200.0 { 0 } else { 1 }]
    withheld[at] = first_beyond(row.feeding, tank.water, readings, ph)
    if withheld[at] is not none { wanted[at] = 0 }
    if first_beyond(row.danger, tank.water, readings, ph) is some(measure) {
      reserves[at] = Reserve { minutes: 0, runs_out: measure }
    }
  }

  // The other tanks are fed just as if nothing had been wanted for those that are withheld.
  var rations = twin.rations(wanted)
  for at, cause in withheld {
    if cause is some(measure) {
      rations[at] = Ration { micrograms: 0, verdict: :withheld(measure) }
    }
  }

  expect farm.rations([kilogram, kilogram, kilogram]) == rations
  expect farm.minutes_available([0], 60) == reserves
}

test "readings, meals and minutes agree with a plain log of what was measured" (
  events: [Event; 12],
) {
  plan = Plan { ..demo_plan(), look_ahead_minutes: 30 }
  var farm = Farm(plan), twin = Farm(plan), diary = Diary {}, ph = plan.conditions.ph
  for call, event in events {
    match event {
      :measure(samples, span) => {
        minutes = [0, 1, 60, 43_200][span]
        list = samples.filter_map(given => given.map(sample => Measurement {
          kind: sample.probe.kind,
          tank: sample.tank,
          value: sample.probe.levels[sample.level],
        }))

        expect farm.measure(list, minutes) == twin.measure(list, 0)
        for measurement in list {
          diary.entries.push(Entry { call, ends: diary.now + minutes, measurement })
        }
      }
      :wait(span) => {
        minutes = [0, 1, 59, 300][span]
        farm.advance(minutes)
        twin.advance(minutes)
        diary.now += minutes
      }
      :move(from, to) => if from != to {
        count = farm.read_tank(from).fish
        farm.move_fish(from, to, count)
        twin.move_fish(from, to, count)
      }
      :set_ph(level) => {
        ph = [6.5, 7.2, 7.4, 8.5][level]
        farm.set_conditions(Conditions { ..plan.conditions, ph })
        twin.set_conditions(Conditions { ..plan.conditions, ph })
      }
    }

    compare(farm, twin, diary, ph)
  }
}
