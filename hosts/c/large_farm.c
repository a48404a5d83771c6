// Runs a large farm that's always offered more feed than its water can take, which is the slowest
// case, and then forecasts a power cut and checks the books. Last, it measures every tank each
// minute for a day, and then changes every tank's air for 30 days.
// Usage: large_farm TANKS DAYS
#include <assert.h>
#include <stdio.h>
#include <stdlib.h>
#include "sturgeon.h"

static sturgeon_Farm open_farm(size_t count) {
  sturgeon_TankPlan *tanks = calloc(count, sizeof *tanks);
  sturgeon_Outlet *outlets = calloc(count, sizeof *outlets);
  sturgeon_Pump *pumps = calloc(count, sizeof *pumps);
  assert(tanks && outlets && pumps);
  for (size_t i = 0; i < count; i++) {
    tanks[i] = (sturgeon_TankPlan){
      .water = {.liters = 30000, .oxygen_mg_per_l = 9},
      .fish = {.count = 1000, .grams_each = 100 + i % 20 * 100},
      .inlet_oxygen_mg_per_l = 14,
    };
    outlets[i] = (sturgeon_Outlet){.tank = i, .liters_per_minute = 900};
    pumps[i] = (sturgeon_Pump){.outlets = {&outlets[i], 1, 0}};
  }

  sturgeon_Tolerance tolerance = {.full_gut_percent = 2, .feeding = {6, 1.5, 0.02, 0.8, 200}, .danger = {3, 10, 0.2, 5, 400}};
  sturgeon_Plan plan = {
    .tanks = {tanks, count, 0},
    .pumps = {pumps, count, 0},
    .tolerances = {&tolerance, 1, 0},
    .filter = {
      .water = {.liters = 8000.0 * count, .aeration_per_hour = 10, .oxygen_mg_per_l = 9},
      .capacity = {500.0 * count, 500.0 * count},
      .max_g_per_day = 2000.0 * count,
    },
    .diet = {.protein_percent = 45, .conversion_ratio = 1.25},
    .conditions = {.celsius = 20, .ph = 7.2, .fresh_liters_per_day = 3000.0 * count},
    .look_ahead_minutes = 720,
  };

  sturgeon_FarmOrProblem made = sturgeon_Farm_new(&plan);
  assert(made.kind == sturgeon_FarmOrProblem_ok);
  free(tanks);
  free(outlets);
  free(pumps);
  return made.ok;
}

// The last tank's probe always reads too little oxygen, and every tank's nitrate goes up and down.
static void measure_for_a_day(sturgeon_Farm *farm, size_t count) {
  enum { PER_TANK = 5 };
  sturgeon_Measurement *probes = calloc(PER_TANK * count, sizeof *probes);
  assert(probes);
  for (int minute = 0; minute < 24 * 60; minute++) {
    for (size_t i = 0; i < count; i++) {
      sturgeon_Measurement *next = &probes[PER_TANK * i];
      next[0] = (sturgeon_Measurement){.kind = sturgeon_tank_oxygen, .tank = i, .value = i == count - 1 ? 2.9 : 9};
      next[1] = (sturgeon_Measurement){.kind = sturgeon_tank_ammonia, .tank = i, .value = 0.1};
      next[2] = (sturgeon_Measurement){.kind = sturgeon_tank_nitrite, .tank = i, .value = 0.1};
      next[3] = (sturgeon_Measurement){.kind = sturgeon_tank_nitrate, .tank = i, .value = 30 + minute % 2};
      next[4] = (sturgeon_Measurement){.kind = sturgeon_mean_weight, .tank = i, .value = 500};
    }

    sturgeon_F64ListOrProblem was = sturgeon_Farm_measure(farm, (sturgeon_MeasurementSlice){probes, PER_TANK * count}, 5);
    assert(was.kind == sturgeon_F64ListOrProblem_ok && was.ok.size == PER_TANK * count);
    sturgeon_drop_F64List(&was.ok);

    sturgeon_NothingOrProblem advanced = sturgeon_Farm_advance(farm, 1);
    assert(advanced.kind == sturgeon_NothingOrProblem_ok);
  }
  free(probes);

  sturgeon_ReserveListOrProblem reserves = sturgeon_Farm_minutes_available(farm, (sturgeon_IntSlice){NULL, 0}, 60);
  assert(reserves.kind == sturgeon_ReserveListOrProblem_ok);
  for (size_t i = 0; i < count; i++) assert(reserves.ok.data[i].minutes == (i == count - 1 ? 0 : 60));
  sturgeon_drop_ReserveList(&reserves.ok);

  sturgeon_Books books = sturgeon_Farm_books(farm);
  assert(books.fish == 1000 * (int64_t)count && books.found.nitrate > 0 && books.written_off.nitrate > 0);
}

// The odd tanks' aerators stop a minute before the others.
static void aerate_for_a_month(sturgeon_Farm *farm, size_t count) {
  enum { MONTH = 30 * 24 * 60 };
  for (size_t i = 0; i < count; i++) {
    sturgeon_NothingOrProblem changed = sturgeon_Farm_set_aeration(farm, i, 10000, MONTH - i % 2);
    assert(changed.kind == sturgeon_NothingOrProblem_ok);
  }

  sturgeon_NothingOrProblem advanced = sturgeon_Farm_advance(farm, MONTH - 1);
  assert(advanced.kind == sturgeon_NothingOrProblem_ok);
  for (size_t i = 0; i < count; i++) {
    sturgeon_Aeration air = sturgeon_Farm_read_aeration(farm, i).ok;
    assert(i % 2 ? air.per_hour == 0 && air.minutes_left == 0 : air.per_hour == 10000 && air.minutes_left == 1);
  }
}

int main(int argc, char **argv) {
  assert(argc == 3);
  size_t count = atoi(argv[1]);
  int days = atoi(argv[2]);
  sturgeon_Farm farm = open_farm(count);

  int64_t *wanted = calloc(count, sizeof *wanted), served = 0;
  assert(wanted);
  for (size_t i = 0; i < count; i++) wanted[i] = INT64_MAX;

  for (int meal = 0; meal < 3 * days; meal++) {
    sturgeon_RationListOrProblem rations = sturgeon_Farm_feed(&farm, (sturgeon_IntSlice){wanted, count});
    assert(rations.kind == sturgeon_RationListOrProblem_ok);
    for (size_t i = 0; i < count; i++) served += rations.ok.data[i].micrograms;
    sturgeon_drop_RationList(&rations.ok);

    sturgeon_NothingOrProblem moved = sturgeon_Farm_move_fish(&farm, meal % count, (meal + 1) % count, 7);
    sturgeon_NothingOrProblem advanced = sturgeon_Farm_advance(&farm, 8 * 60);
    assert(moved.kind == sturgeon_NothingOrProblem_ok && advanced.kind == sturgeon_NothingOrProblem_ok);
  }

  // A power cut names every pump.
  int64_t *pumps = calloc(count, sizeof *pumps);
  assert(pumps);
  for (size_t i = 0; i < count; i++) pumps[i] = i;
  sturgeon_ReserveListOrProblem reserves = sturgeon_Farm_minutes_available(&farm, (sturgeon_IntSlice){pumps, count}, INT64_MAX);
  assert(reserves.kind == sturgeon_ReserveListOrProblem_ok && reserves.ok.size == count);
  for (size_t i = 0; i < count; i++) assert(reserves.ok.data[i].runs_out.is_some && reserves.ok.data[i].minutes > 0);
  sturgeon_drop_ReserveList(&reserves.ok);
  free(pumps);

  int64_t fish = 0, undigested = 0;
  for (size_t i = 0; i < count; i++) {
    sturgeon_TankReading reading = sturgeon_Farm_read_tank(&farm, i).ok;
    fish += reading.fish;
    undigested += reading.undigested;
  }

  sturgeon_Books books = sturgeon_Farm_books(&farm);
  assert(fish == 1000 * (int64_t)count && books.fish == fish);
  assert(served > 0 && books.feed_served == served && books.feed_digested + undigested == served);
  assert(books.nitrite_removed <= books.ammonia_removed && books.ammonia_removed <= books.ammonia_excreted);
  printf("%zu tanks ate %.0f kg in %d days.\n", count, served / 1e9, days);
  free(wanted);

  measure_for_a_day(&farm, count);
  aerate_for_a_month(&farm, count);
  sturgeon_drop_Farm(&farm);
}
