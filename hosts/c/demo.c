// A month on a small farm. The program keeps the schedule and draws the charts, and the library
// does the rest. On day 10 a delivery of fish nearly triples the feeding, and the filter has to
// catch up.
#include <stdio.h>
#include <stdlib.h>
#include "sturgeon.h"

enum { TANKS = 3, PUMPS = 2, DAYS = 30, DELIVERY_DAY = 10, HOURS_BETWEEN_MEALS = 8 };

static const char *const measure_names[] = {
  [sturgeon_Measure_oxygen] = "oxygen",
  [sturgeon_Measure_ammonia] = "ammonia",
  [sturgeon_Measure_free_ammonia] = "free ammonia",
  [sturgeon_Measure_nitrite] = "nitrite",
  [sturgeon_Measure_nitrate] = "nitrate",
};

static void give_up(const sturgeon_Problem *problem) {
  sturgeon_Text text = sturgeon_describe(problem);
  fprintf(stderr, "demo: %.*s\n", (int)text.size, text.data);
  sturgeon_drop_Text(&text);
  exit(1);
}

static void check(sturgeon_NothingOrProblem outcome) {
  if (outcome.kind != sturgeon_NothingOrProblem_ok) give_up(&outcome.failed);
}

static sturgeon_TankReading read_tank(const sturgeon_Farm *farm, int tank) {
  sturgeon_TankReadingOrProblem reading = sturgeon_Farm_read_tank(farm, tank);
  if (reading.kind != sturgeon_TankReadingOrProblem_ok) give_up(&reading.failed);
  return reading.ok;
}

static sturgeon_Farm open_farm(void) {
  sturgeon_WaterPlan water = {.liters = 20000, .oxygen_mg_per_l = 9, .nitrate_mg_per_l = 30};
  sturgeon_TankPlan tanks[TANKS] = {
    {.water = water, .fish = {.count = 200, .grams_each = 3000}, .inlet_oxygen_mg_per_l = 13},
    {.water = water, .fish = {.count = 3000, .grams_each = 60}, .inlet_oxygen_mg_per_l = 13},
    {.water = water, .inlet_oxygen_mg_per_l = 15},
  };

  // Both pumps supply tank 1.
  sturgeon_Outlet west[] = {{.tank = 0, .liters_per_minute = 500}, {.tank = 1, .liters_per_minute = 200}};
  sturgeon_Outlet east[] = {{.tank = 1, .liters_per_minute = 200}, {.tank = 2, .liters_per_minute = 900}};
  sturgeon_Pump pumps[PUMPS] = {{.outlets = {west, 2, 0}}, {.outlets = {east, 2, 0}}};

  // The limits are oxygen, ammonia, free ammonia, nitrite and nitrate. They're only examples.
  sturgeon_Tolerance tolerances[] = {
    {.from_grams = 0, .full_gut_percent = 2, .feeding = {7, 1.5, 0.0125, 0.8, 150}, .danger = {4, 8, 0.1, 3, 300}},
    {.from_grams = 200, .full_gut_percent = 1, .feeding = {6, 1.5, 0.02, 0.8, 200}, .danger = {3, 10, 0.2, 5, 400}},
  };

  sturgeon_Plan plan = {
    .tanks = {tanks, TANKS, 0},
    .pumps = {pumps, PUMPS, 0},
    .tolerances = {tolerances, 2, 0},
    .filter = {
      .water = {.liters = 15000, .aeration_per_hour = 10, .oxygen_mg_per_l = 9, .nitrate_mg_per_l = 30},
      .capacity = {.ammonia_g_per_day = 1400, .nitrite_g_per_day = 1400},
      .max_g_per_day = 6000,
    },
    .diet = {.protein_percent = 45, .conversion_ratio = 1.25},
    .conditions = {.celsius = 20, .ph = 7.2, .fresh_liters_per_day = 6000},
    .look_ahead_minutes = 720,  // A young or weak filter needs longer, as does cold water. See README.md.
  };

  sturgeon_FarmOrProblem made = sturgeon_Farm_new(&plan);
  if (made.kind != sturgeon_FarmOrProblem_ok) give_up(&made.failed);
  return made.ok;
}

typedef struct {
  double wanted_kg, served_kg;
  const char *held_back_by;
} Day;

static const char *reason_for(sturgeon_Verdict verdict) {
  if (verdict.kind == sturgeon_Verdict_withheld) return measure_names[verdict.withheld];
  if (verdict.kind != sturgeon_Verdict_trimmed) return NULL;
  if (verdict.trimmed.kind == sturgeon_Cause_water) return measure_names[verdict.trimmed.water];
  return verdict.trimmed.kind == sturgeon_Cause_appetite ? "appetite" : "another tank";
}

static void feed(sturgeon_Farm *farm, Day *day) {
  int64_t wanted[TANKS];
  for (int tank = 0; tank < TANKS; tank++) {
    sturgeon_TankReading reading = read_tank(farm, tank);
    double daily_share = reading.grams_each < 200 ? 0.02 : reading.grams_each < 2000 ? 0.012 : 0.007;
    double grams = reading.fish * reading.grams_each * daily_share * HOURS_BETWEEN_MEALS / 24;
    wanted[tank] = (int64_t)(grams * 1e6);
  }

  sturgeon_RationListOrProblem rations = sturgeon_Farm_feed(farm, (sturgeon_IntSlice){wanted, TANKS});
  if (rations.kind != sturgeon_RationListOrProblem_ok) give_up(&rations.failed);
  for (int tank = 0; tank < TANKS; tank++) {
    day->wanted_kg += wanted[tank] / 1e9;
    day->served_kg += rations.ok.data[tank].micrograms / 1e9;
    const char *reason = reason_for(rations.ok.data[tank].verdict);
    if (reason) day->held_back_by = reason;
  }
  sturgeon_drop_RationList(&rations.ok);
}

static void run_month(sturgeon_Farm *farm) {
  puts("day  ammonia  nitrite  filter g/day  feed in kg, # served and . held back");
  for (int number = 1; number <= DAYS; number++) {
    if (number == DELIVERY_DAY) {
      check(sturgeon_Farm_add_fish(farm, 2, &(sturgeon_Fish){.count = 1200, .grams_each = 1000}));
    }

    Day day = {0};
    for (int hour = 0; hour < 24; hour += HOURS_BETWEEN_MEALS) {
      feed(farm, &day);
      check(sturgeon_Farm_advance(farm, HOURS_BETWEEN_MEALS * 60));
    }

    sturgeon_Quality water = read_tank(farm, 0).water;
    double capacity = sturgeon_Farm_read_filter(farm).capacity.ammonia_g_per_day;
    printf("%3d  %7.2f  %7.2f  %12.0f  ", number, water.ammonia, water.nitrite, capacity);
    for (double kg = 0.5; kg < day.wanted_kg; kg++) putchar(kg < day.served_kg ? '#' : '.');
    if (day.held_back_by) printf("  (%s)", day.held_back_by);
    putchar('\n');
  }
}

static void print_minutes(const sturgeon_Farm *farm, const char *title, sturgeon_IntSlice stopped) {
  sturgeon_ReserveListOrProblem reserves = sturgeon_Farm_minutes_available(farm, stopped, 24 * 60);
  if (reserves.kind != sturgeon_ReserveListOrProblem_ok) give_up(&reserves.failed);
  printf("%-12s", title);
  for (int tank = 0; tank < TANKS; tank++) {
    sturgeon_Reserve reserve = reserves.ok.data[tank];
    char cell[40] = "over a day";
    if (reserve.runs_out.is_some) {
      snprintf(cell, sizeof cell, "%d min (%s)", (int)reserve.minutes, measure_names[reserve.runs_out.value]);
    }
    printf("%20s", cell);
  }
  putchar('\n');
  sturgeon_drop_ReserveList(&reserves.ok);
}

static void follow_one_meal(sturgeon_Farm *farm) {
  puts("\nhour  oxygen  ammonia  in tank 2, after one more meal");
  feed(farm, &(Day){0});
  for (int hour = 0; hour <= 12; hour += 2) {
    sturgeon_Quality water = read_tank(farm, 2).water;
    printf("%4d  %6.2f  %7.2f\n", hour, water.oxygen, water.ammonia);
    check(sturgeon_Farm_advance(farm, 120));
  }
}

int main(void) {
  sturgeon_Farm farm = open_farm();
  run_month(&farm);

  int64_t pumps[] = {0, 1};
  printf("\n%-12s%20s%20s%20s\n", "if stopped", "tank 0", "tank 1", "tank 2");
  print_minutes(&farm, "pump 0", (sturgeon_IntSlice){&pumps[0], 1});
  print_minutes(&farm, "pump 1", (sturgeon_IntSlice){&pumps[1], 1});
  print_minutes(&farm, "both", (sturgeon_IntSlice){pumps, 2});

  follow_one_meal(&farm);
  sturgeon_drop_Farm(&farm);
}
