// Draws rounds of meals on farms whose filters can barely take them, and judges each by serving it
// with no look-ahead and watching the water.

import /sturgeon { Farm, Plan }
import /src/plan { Fish, TankPlan, WaterPlan }
import /src/pumps { Outlet, Pump }
import /src/rations { Cause }
import /src/tolerance { Limits, Measure, Tolerance }
import /src/water { Quality }
import ./demo_farm { demo_plan }
import ./helpers { Choice, TankId, gram }

data TankSketch { liters: Choice, fish: Choice, flow: Choice, nitrite: Choice, meal: Choice }

data Sketch { tanks: [TankSketch; 3], nitrite_capacity: Choice, nitrate: Choice }

const look_ahead_minutes = 360

// The fry's feeding limits are 0.3 mg/L for nitrite and 150 for nitrate. The others' are looser.
fn Sketch.plan(self) -> Plan {
  var plan = Plan { ..demo_plan(), look_ahead_minutes }
  nitrate_mg_per_l = [30.0, 149.0, 149.9, 155.0][@nitrate]
  plan.tolerances[0].feeding.max_nitrite = 0.3
  plan.filter.capacity.nitrite_g_per_day = [100.0, 0.0, 400.0, 1400.0][@nitrite_capacity]
  plan.filter.water.nitrate_mg_per_l = nitrate_mg_per_l
  plan.tanks = @tanks.map(tank => {
    (count, grams_each) = [(200, 3000.0), (3000, 60.0), (1600, 1000.0), (0, 0.0)][tank.fish]
    water = WaterPlan {
      liters: [20_000.0, 100_000.0, 8000.0, 20_000.0][tank.liters],
      aeration_per_hour: 6.0,
      oxygen_mg_per_l: 9.0,
      nitrite_mg_per_l: [0.0, 0.1, 0.28, 0.9][tank.nitrite],
      nitrate_mg_per_l: min(nitrate_mg_per_l, 149.9),
    }

    TankPlan { water, fish: Fish { count, grams_each }, inlet_oxygen_mg_per_l: 15.0 }
  })

  outlets = List.filled_by(3, tank => Outlet {
    tank,
    liters_per_minute: [900.0, 500.0, 1500.0, 0.0][@tanks[tank].flow],
  })

  Plan { ..plan, pumps: [Pump { outlets }] }
}

// Returns the meals that are asked for, less what's withheld or won't fit in the fish.
fn Sketch.offers(self, plan: Plan) -> List<Int> {
  wanted = @tanks.map(tank => [3600, 1000, 16_000, 0][tank.meal] * gram)
  Farm(Plan { ..plan, look_ahead_minutes: 0 }).rations(wanted).map(ration => ration.micrograms)
}

fn row_of(plan: Plan, tank: Int) -> Tolerance {
  plan.tolerances[if plan.tanks[tank].fish.grams_each < 200.0 { 0 } else { 1 }]
}

// Each tank's water, at each minute of the look-ahead.
type Course = List<List<Quality>>

fn course_after(plan: Plan, meals: [Int]) -> Course {
  var farm = Farm(Plan { ..plan, look_ahead_minutes: 0 })
  expect farm.feed(meals).map(ration => ration.micrograms) == meals

  var course: Course = [[], [], []]
  for _ in 0..=look_ahead_minutes {
    for tank, edit waters in course { waters.push(farm.read_tank(tank).water) }
    farm.advance(1)
  }

  course
}

// Oxygen is negated here and in `limit_of`, so that more is worse for every measure.
fn level_of(water: Quality, measure: Measure) -> F64 {
  [-water.oxygen, water.ammonia, water.free_ammonia, water.nitrite, water.nitrate][Int(measure)]
}

fn limit_of(limits: Limits, measure: Measure) -> F64 {
  match measure {
    :oxygen => -limits.min_oxygen
    :ammonia => limits.max_ammonia
    :free_ammonia => limits.max_free_ammonia
    :nitrite => limits.max_nitrite
    :nitrate => limits.max_nitrate
  }
}

fn worst_of(waters: [Quality], measure: Measure) -> F64 {
  waters.map(water => level_of(water, measure)).max_by(level => level) else panic("no minutes")
}

fn first_passed(waters: [Quality], limits: Limits) -> Measure? {
  Measure.all.first_where(measure => worst_of(waters, measure) > limit_of(limits, measure))
}

// Says that a measure goes beyond its limit, and past the worst that it would have reached.
fn is_worsened(fed: [Quality], unfed: [Quality], limits: Limits, measure: Measure) -> Bool {
  worst_of(fed, measure) > max(limit_of(limits, measure), worst_of(unfed, measure))
}

// Returns the first tank whose fish have their nitrite or nitrate taken beyond the feeding limit,
// and past the worst that it would have reached.
fn first_crowded_out(plan: Plan, fed: Course, unfed: Course) -> Int? {
  [0, 1, 2].first_where(tank => {
    limits = row_of(plan, tank).feeding
    plan.tanks[tank].fish.count > 0 and [Measure.nitrite, :nitrate].any(measure => {
      is_worsened(fed[tank], unfed[tank], limits, measure)
    })
  })
}

test "no round takes any fish's nitrite or nitrate beyond the feeding limit, or further beyond" (
  sketch: Sketch,
) {
  plan = sketch.plan()
  meals = Farm(plan).rations(sketch.offers(plan)).map(ration => ration.micrograms)
  expect first_crowded_out(plan, course_after(plan, meals), course_after(plan, [0, 0, 0])) is none
}

test "meals that only nitrite or nitrate holds back all keep the largest share that passes" (
  sketch: Sketch,
) {
  var plan = sketch.plan()
  endless = F64.infinity()
  for edit row in plan.tolerances {
    row.feeding = Limits {
      ..row.feeding,
      min_oxygen: 0.0,
      max_ammonia: endless,
      max_free_ammonia: endless,
    }

    row.danger = Limits { ..row.feeding, max_nitrite: endless, max_nitrate: endless }
  }

  // A tank that's heading beyond a limit anyway can have no share, so it asks for none.
  unfed = course_after(plan, [0, 0, 0])
  var offers = sketch.offers(plan)
  for tank, edit offer in offers {
    if first_passed(unfed[tank], row_of(plan, tank).feeding) is not none { offer = 0 }
  }

  var share = 1.0, reasons: List<Cause> = []
  loop {
    meals = offers.map(offer => (F64(offer) * share).round().to_int() else panic("it's finite"))
    fed = course_after(plan, meals)
    crowded_out = first_crowded_out(plan, fed, unfed) else break
    reasons = List.filled_by(3, tank => {
      own = first_passed(fed[tank], row_of(plan, tank).feeding)
      own.map(measure => Cause.water(measure)) else :other_tank(crowded_out)
    })

    share -= min(0.1, share / 3.0)
    if share < 0.01 { share = 0.0 }
  }

  for tank, ration in Farm(plan).rations(offers) {
    expect F64(ration.micrograms).is_near(F64(offers[tank]) * share, 10.0)
    if offers[tank] > 0 {
      expect ration.verdict == if share == 1.0 { :in_full } else { :trimmed(reasons[tank]) }
    }
  }
}

// No fish here grow into another row of the table, so that's left out.
fn passes_every_rule(plan: Plan, meals: [Int], unfed: Course) -> Bool {
  fed = course_after(plan, meals)
  for tank, meal in meals {
    if plan.tanks[tank].fish.count == 0 { continue }

    row = row_of(plan, tank)
    if meal > 0 and first_passed(fed[tank], row.feeding) is not none { return false }
    for measure in Measure.all {
      if is_worsened(fed[tank], unfed[tank], row.danger, measure) { return false }
      for minute, water in fed[tank] {
        anyway = level_of(unfed[tank][minute], measure)
        if anyway <= limit_of(row.danger, measure) < level_of(water, measure) { return false }
      }
    }
  }

  first_crowded_out(plan, fed, unfed) is none
}

test "beside meals that are cut for oxygen or to nothing, the rest are uncut if they'd pass" (
  sketch: Sketch,
  short_of_oxygen: TankId,
  inlet_oxygen: Choice,
) {
  var plan = sketch.plan()
  plan.tanks[short_of_oxygen].water.aeration_per_hour = 0.0
  plan.tanks[short_of_oxygen].inlet_oxygen_mg_per_l = [0.0, 8.0, 10.0, 12.0][inlet_oxygen]

  offers = sketch.offers(plan)
  rations = Farm(plan).rations(offers)
  meals = rations.map(ration => ration.micrograms)
  unfed = course_after(plan, [0, 0, 0])
  expect passes_every_rule(plan, meals, unfed)

  // Good meals can go to nothing along with a hopeless one, so they're tried as the rest too.
  for is_only_hopeless in [false, true] {
    uncut = List.filled_by(3, tank => {
      is_hopeless = first_passed(unfed[tank], row_of(plan, tank).feeding) is not none
      stays_cut = rations[tank].verdict == :trimmed(:water(:oxygen))
        or if is_only_hopeless { is_hopeless } else { meals[tank] == 0 }
      if stays_cut { meals[tank] } else { offers[tank] }
    })

    expect meals == uncut or not passes_every_rule(plan, uncut, unfed)
  }
}
