// Tests the library as C sees it. The model's own tests are in Stet, beside its source.
#include <math.h>
#include <pthread.h>
#include <stdio.h>
#include <stdlib.h>
#include <string.h>
#include <unistd.h>
#include "sturgeon.h"

#define GRAM INT64_C(1000000)
#define YEAR (366 * 24 * 60)
#define EXPECT(condition) expect(condition, #condition, __LINE__)

static void expect(bool is_true, const char *condition, int line) {
  if (is_true) return;
  fprintf(stderr, "tests.c:%d: failed: %s\n", line, condition);
  exit(1);
}

// Two tanks, each on a pump of its own. The plan's arrays are gone once this returns.
static sturgeon_FarmOrProblem try_farm(double liters) {
  sturgeon_WaterPlan water = {.liters = liters, .oxygen_mg_per_l = 9};
  sturgeon_TankPlan tanks[] = {
    {.water = water, .fish = {.count = 400, .grams_each = 1000}, .inlet_oxygen_mg_per_l = 12},
    {.water = water, .fish = {.count = 2000, .grams_each = 50}, .inlet_oxygen_mg_per_l = 12},
  };
  sturgeon_Outlet outlets[] = {{.tank = 0, .liters_per_minute = 300}, {.tank = 1, .liters_per_minute = 250}};
  sturgeon_Pump pumps[] = {{.outlets = {&outlets[0], 1, 0}}, {.outlets = {&outlets[1], 1, 0}}};
  sturgeon_Tolerance tolerance = {
    .full_gut_percent = 1,
    .feeding = {.min_oxygen = 6, .max_ammonia = 2, .max_free_ammonia = 0.02, .max_nitrite = 1, .max_nitrate = INFINITY},
    .danger = {.min_oxygen = 3, .max_ammonia = 10, .max_free_ammonia = 0.2, .max_nitrite = 5, .max_nitrate = INFINITY},
  };
  sturgeon_Plan plan = {
    .tanks = {tanks, 2, 0},
    .pumps = {pumps, 2, 0},
    .tolerances = {&tolerance, 1, 0},
    .filter = {
      .water = {.liters = 10000, .aeration_per_hour = 10, .oxygen_mg_per_l = 9},
      .capacity = {.ammonia_g_per_day = 1500, .nitrite_g_per_day = 1500},
      .max_g_per_day = 4000,
    },
    .diet = {.protein_percent = 45, .conversion_ratio = 1.25},
    .conditions = {.celsius = 20, .ph = 7.2, .fresh_liters_per_day = 2000},
  };
  return sturgeon_Farm_new(&plan);
}

static sturgeon_Farm new_farm(void) {
  sturgeon_FarmOrProblem made = try_farm(10000);
  EXPECT(made.kind == sturgeon_FarmOrProblem_ok);
  return made.ok;
}

static sturgeon_TankReading read_tank(const sturgeon_Farm *farm, int64_t tank) {
  sturgeon_TankReadingOrProblem reading = sturgeon_Farm_read_tank(farm, tank);
  EXPECT(reading.kind == sturgeon_TankReadingOrProblem_ok);
  return reading.ok;
}

static bool is_done(sturgeon_NothingOrProblem outcome) { return outcome.kind == sturgeon_NothingOrProblem_ok; }

static bool is_refused(sturgeon_NothingOrProblem outcome, int problem) {
  return !is_done(outcome) && outcome.failed.kind == problem;
}

static void test_a_stopped_pump_starves_only_its_own_tank(void) {
  sturgeon_Farm farm = new_farm();
  EXPECT(is_done(sturgeon_Farm_set_pump(&farm, 0, false)));
  EXPECT(is_done(sturgeon_Farm_advance(&farm, 60)));
  // 400 kg of fasting fish use 44 g of oxygen in an hour, from 10,000 liters.
  EXPECT(fabs(read_tank(&farm, 0).water.oxygen - (9 - 4.4)) < 1e-9);
  EXPECT(read_tank(&farm, 1).water.oxygen > 9);
  sturgeon_drop_Farm(&farm);
}

static void test_a_meal_is_withheld_from_a_tank_that_lacks_oxygen(void) {
  sturgeon_Farm farm = new_farm();
  EXPECT(is_done(sturgeon_Farm_set_pump(&farm, 0, false)));
  EXPECT(is_done(sturgeon_Farm_advance(&farm, 60)));

  int64_t wanted[] = {500 * GRAM, 500 * GRAM};
  sturgeon_RationListOrProblem served = sturgeon_Farm_feed(&farm, (sturgeon_IntSlice){wanted, 2});
  EXPECT(served.kind == sturgeon_RationListOrProblem_ok && served.ok.size == 2);
  sturgeon_Verdict verdict = served.ok.data[0].verdict;
  EXPECT(verdict.kind == sturgeon_Verdict_withheld && verdict.withheld == sturgeon_Measure_oxygen);
  EXPECT(served.ok.data[0].micrograms == 0 && read_tank(&farm, 0).undigested == 0);
  EXPECT(served.ok.data[1].micrograms == 500 * GRAM && read_tank(&farm, 1).undigested == 500 * GRAM);
  sturgeon_drop_RationList(&served.ok);
  sturgeon_drop_Farm(&farm);
}

static void test_the_minutes_available_come_true(void) {
  sturgeon_Farm farm = new_farm();
  int64_t stopped[] = {0};
  sturgeon_ReserveListOrProblem outlook = sturgeon_Farm_minutes_available(&farm, (sturgeon_IntSlice){stopped, 1}, 600);
  EXPECT(outlook.kind == sturgeon_ReserveListOrProblem_ok && outlook.ok.size == 2);
  sturgeon_Reserve first = outlook.ok.data[0], second = outlook.ok.data[1];
  sturgeon_drop_ReserveList(&outlook.ok);
  EXPECT(first.runs_out.is_some && first.runs_out.value == sturgeon_Measure_oxygen);
  EXPECT(!second.runs_out.is_some && second.minutes == 600);

  EXPECT(is_done(sturgeon_Farm_set_pump(&farm, 0, false)));
  EXPECT(is_done(sturgeon_Farm_advance(&farm, first.minutes)) && read_tank(&farm, 0).water.oxygen >= 3);
  EXPECT(is_done(sturgeon_Farm_advance(&farm, 1)) && read_tank(&farm, 0).water.oxygen < 3);
  sturgeon_drop_Farm(&farm);
}

static void test_fish_are_counted_exactly(void) {
  sturgeon_Farm farm = new_farm();
  EXPECT(is_done(sturgeon_Farm_move_fish(&farm, 1, 0, 100)));
  EXPECT(is_done(sturgeon_Farm_remove_fish(&farm, 0, 7)));
  EXPECT(is_done(sturgeon_Farm_add_fish(&farm, 1, &(sturgeon_Fish){.count = 3, .grams_each = 50})));
  EXPECT(read_tank(&farm, 0).fish == 493 && read_tank(&farm, 1).fish == 1903);
  EXPECT(sturgeon_Farm_books(&farm).fish == 2396);

  sturgeon_NothingOrProblem outcome = sturgeon_Farm_move_fish(&farm, 0, 1, 494);
  EXPECT(is_refused(outcome, sturgeon_Problem_too_few_fish) && outcome.failed.too_few_fish == 493);
  sturgeon_drop_Farm(&farm);
}

static void test_bad_numbers_come_back_as_problems(void) {
  sturgeon_FarmOrProblem made = try_farm(NAN);
  EXPECT(made.kind == sturgeon_FarmOrProblem_failed && made.failed.out_of_range == sturgeon_Quantity_liters);
  sturgeon_Text text = sturgeon_describe(&made.failed);
  const char *wanted = "a value for liters isn't from 1 to 1000000000";
  EXPECT(text.size == strlen(wanted) && memcmp(text.data, wanted, text.size) == 0);
  sturgeon_drop_Text(&text);

  sturgeon_Farm farm = new_farm();
  sturgeon_Conditions boiling = {.celsius = 100, .ph = 7};
  EXPECT(is_refused(sturgeon_Farm_set_conditions(&farm, &boiling), sturgeon_Problem_out_of_range));
  EXPECT(is_refused(sturgeon_Farm_advance(&farm, INT64_MIN), sturgeon_Problem_negative));
  EXPECT(is_refused(sturgeon_Farm_set_pump(&farm, INT64_MAX, false), sturgeon_Problem_no_such_pump));
  EXPECT(read_tank(&farm, 0).water.oxygen == 9);
  sturgeon_drop_Farm(&farm);
}

static void test_a_measurement_corrects_the_farm_and_stands(void) {
  sturgeon_Farm farm = new_farm();
  sturgeon_Measurement probes[] = {
    {.kind = sturgeon_tank_oxygen, .tank = 0, .value = 5},
    {.kind = sturgeon_filter_nitrate, .value = 20},
    {.kind = sturgeon_mean_weight, .tank = 1, .value = 55},
    {.kind = sturgeon_ammonia_capacity, .value = 300},
  };
  sturgeon_F64ListOrProblem was = sturgeon_Farm_measure(&farm, (sturgeon_MeasurementSlice){probes, 4}, 60);
  EXPECT(was.kind == sturgeon_F64ListOrProblem_ok && was.ok.size == 4);
  EXPECT(was.ok.data[0] == 9 && was.ok.data[1] == 0 && was.ok.data[2] == 50 && was.ok.data[3] == 1500);
  sturgeon_drop_F64List(&was.ok);
  EXPECT(read_tank(&farm, 0).water.oxygen == 5 && sturgeon_Farm_books(&farm).found.nitrate == 200 * GRAM);

  EXPECT(is_done(sturgeon_Farm_advance(&farm, 59)) && read_tank(&farm, 0).water.oxygen > 6);
  sturgeon_StandingOrProblem standing = sturgeon_Farm_read_standing(&farm, 0);
  EXPECT(standing.kind == sturgeon_StandingOrProblem_ok && standing.ok.oxygen.is_some && !standing.ok.nitrate.is_some);
  EXPECT(standing.ok.oxygen.value.mg_per_l == 5 && standing.ok.oxygen.value.minutes_left == 1);

  int64_t wanted[] = {GRAM, GRAM};
  sturgeon_RationListOrProblem served = sturgeon_Farm_feed(&farm, (sturgeon_IntSlice){wanted, 2});
  EXPECT(served.kind == sturgeon_RationListOrProblem_ok);
  EXPECT(served.ok.data[0].verdict.kind == sturgeon_Verdict_withheld && served.ok.data[1].micrograms == GRAM);
  sturgeon_drop_RationList(&served.ok);
  sturgeon_drop_Farm(&farm);
}

static void test_a_made_up_kind_of_measurement_is_refused(void) {
  sturgeon_Farm farm = new_farm();
  int64_t kinds[] = {0, -1, 12, 256 + sturgeon_tank_oxygen, INT64_MAX};
  for (int i = 0; i < 5; i++) {
    sturgeon_Measurement probes[] = {{.kind = sturgeon_tank_oxygen, .value = 5}, {.kind = kinds[i], .value = 5}};
    sturgeon_F64ListOrProblem was = sturgeon_Farm_measure(&farm, (sturgeon_MeasurementSlice){probes, 2}, 60);
    EXPECT(was.kind == sturgeon_F64ListOrProblem_failed && was.failed.kind == sturgeon_Problem_no_such_kind);
    EXPECT(was.failed.no_such_kind == kinds[i] && read_tank(&farm, 0).water.oxygen == 9);
  }

  sturgeon_F64ListOrProblem was = sturgeon_Farm_measure(&farm, (sturgeon_MeasurementSlice){NULL, 0}, 60);
  EXPECT(was.kind == sturgeon_F64ListOrProblem_ok && was.ok.size == 0);
  sturgeon_drop_F64List(&was.ok);
  sturgeon_drop_Farm(&farm);
}

static bool has_air(const sturgeon_Farm *farm, int64_t tank, double per_hour, int64_t minutes_left) {
  sturgeon_AerationOrProblem air = sturgeon_Farm_read_aeration(farm, tank);
  return air.kind == sturgeon_AerationOrProblem_ok && air.ok.per_hour == per_hour && air.ok.minutes_left == minutes_left;
}

static void test_a_change_of_air_lasts_for_its_minutes(void) {
  sturgeon_Farm farm = new_farm();
  EXPECT(is_done(sturgeon_Farm_set_pump(&farm, 0, false)));
  EXPECT(is_done(sturgeon_Farm_set_aeration(&farm, 0, 3, 60)));
  EXPECT(is_refused(sturgeon_Farm_set_aeration(&farm, INT64_MIN, 1, 10), sturgeon_Problem_no_such_tank));
  EXPECT(is_refused(sturgeon_Farm_set_aeration(&farm, 0, NAN, 10), sturgeon_Problem_out_of_range));
  EXPECT(is_refused(sturgeon_Farm_set_aeration(&farm, 0, 1, INT64_MAX), sturgeon_Problem_too_many_minutes));
  EXPECT(sturgeon_Farm_read_aeration(&farm, 2).kind == sturgeon_AerationOrProblem_failed);
  EXPECT(has_air(&farm, 0, 3, 60) && has_air(&farm, 1, 0, 0));

  EXPECT(is_done(sturgeon_Farm_advance(&farm, 60)) && has_air(&farm, 0, 0, 0));
  double oxygen = read_tank(&farm, 0).water.oxygen;
  EXPECT(oxygen > 7.5 && is_done(sturgeon_Farm_advance(&farm, 60)));
  EXPECT(fabs(read_tank(&farm, 0).water.oxygen - (oxygen - 4.4)) < 1e-9);
  sturgeon_drop_Farm(&farm);
}

static void test_no_number_of_minutes_hangs_a_call(void) {
  alarm(60);  // If a call does hang, this ends the tests. They take well under a second.
  sturgeon_Farm farm = new_farm();
  sturgeon_NothingOrProblem outcome = sturgeon_Farm_advance(&farm, INT64_MAX);
  EXPECT(is_refused(outcome, sturgeon_Problem_too_many_minutes) && outcome.failed.too_many_minutes == YEAR);

  int64_t stopped[] = {0};
  sturgeon_ReserveListOrProblem outlook = sturgeon_Farm_minutes_available(&farm, (sturgeon_IntSlice){stopped, 1}, INT64_MAX);
  EXPECT(outlook.kind == sturgeon_ReserveListOrProblem_ok && outlook.ok.data[0].minutes == 81);
  EXPECT(!outlook.ok.data[1].runs_out.is_some && outlook.ok.data[1].minutes == YEAR);
  sturgeon_drop_ReserveList(&outlook.ok);

  EXPECT(is_done(sturgeon_Farm_advance(&farm, YEAR)));
  sturgeon_drop_Farm(&farm);
  alarm(0);
}

// Asks a shared farm for forecasts, which step copies of it, and meanwhile runs a farm of its own.
static void *forecast_and_run(void *shared) {
  sturgeon_Farm own = new_farm();
  EXPECT(is_done(sturgeon_Farm_set_pump(&own, 0, false)));
  int64_t stopped[] = {0}, wanted[] = {500 * GRAM, 5000 * GRAM};
  for (int minute = 0; minute < 60; minute++) {
    sturgeon_ReserveListOrProblem outlook = sturgeon_Farm_minutes_available(shared, (sturgeon_IntSlice){stopped, 1}, 5000);
    EXPECT(outlook.kind == sturgeon_ReserveListOrProblem_ok);
    EXPECT(outlook.ok.data[0].minutes == 81 && outlook.ok.data[1].minutes == 5000);
    sturgeon_drop_ReserveList(&outlook.ok);

    sturgeon_RationListOrProblem rations = sturgeon_Farm_rations(shared, (sturgeon_IntSlice){wanted, 2});
    EXPECT(rations.kind == sturgeon_RationListOrProblem_ok);
    EXPECT(rations.ok.data[0].micrograms == 500 * GRAM && rations.ok.data[1].micrograms == 1000 * GRAM);
    sturgeon_drop_RationList(&rations.ok);

    EXPECT(is_done(sturgeon_Farm_advance(&own, 1)));
  }
  EXPECT(fabs(read_tank(&own, 0).water.oxygen - (9 - 4.4)) < 1e-9);
  sturgeon_drop_Farm(&own);
  return NULL;
}

static void test_several_threads_can_read_one_farm(void) {
  sturgeon_Farm farm = new_farm();
  // Every forecast counts this down, and none may do so in the farm itself.
  EXPECT(is_done(sturgeon_Farm_set_aeration(&farm, 1, 0, 30)));
  pthread_t threads[4];
  for (int i = 0; i < 4; i++) EXPECT(pthread_create(&threads[i], NULL, forecast_and_run, &farm) == 0);
  for (int i = 0; i < 4; i++) EXPECT(pthread_join(threads[i], NULL) == 0);
  EXPECT(read_tank(&farm, 0).water.oxygen == 9 && sturgeon_Farm_books(&farm).feed_served == 0);
  EXPECT(has_air(&farm, 1, 0, 30));
  sturgeon_drop_Farm(&farm);
}

int main(void) {
  test_a_stopped_pump_starves_only_its_own_tank();
  test_a_meal_is_withheld_from_a_tank_that_lacks_oxygen();
  test_the_minutes_available_come_true();
  test_fish_are_counted_exactly();
  test_bad_numbers_come_back_as_problems();
  test_a_measurement_corrects_the_farm_and_stands();
  test_a_made_up_kind_of_measurement_is_refused();
  test_a_change_of_air_lasts_for_its_minutes();
  test_no_number_of_minutes_hangs_a_call();
  test_several_threads_can_read_one_farm();
  puts("The C tests passed.");
}
