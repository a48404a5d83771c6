#include <stdio.h>
#include <stdlib.h>
#include "sturgeon.h"

static void give_up(const sturgeon_Problem *problem) {
  sturgeon_Text text = sturgeon_describe(problem);
  fprintf(stderr, "%.*s\n", (int)text.size, text.data);
  exit(1);
}

int main(void) {
  // Open a farm with one tank and one pump. A list is {items, count, 0}.
  sturgeon_WaterPlan water = {.liters = 10000, .oxygen_mg_per_l = 9};
  sturgeon_TankPlan tank = {.water = water, .fish = {.count = 400, .grams_each = 1000}, .inlet_oxygen_mg_per_l = 12};
  sturgeon_Outlet outlet = {.tank = 0, .liters_per_minute = 300};
  sturgeon_Pump pump = {.outlets = {&outlet, 1, 0}};
  // The limits are the least oxygen, and the most ammonia, free ammonia, nitrite and nitrate.
  sturgeon_Tolerance row = {.full_gut_percent = 1, .feeding = {6, 2, 0.02, 1, 150}, .danger = {3, 10, 0.2, 5, 400}};
  sturgeon_Plan plan = {
    .tanks = {&tank, 1, 0},
    .pumps = {&pump, 1, 0},
    .tolerances = {&row, 1, 0},
    .filter = {
      .water = {.liters = 10000, .aeration_per_hour = 10, .oxygen_mg_per_l = 9},
      .capacity = {.ammonia_g_per_day = 1500, .nitrite_g_per_day = 1500},
      .max_g_per_day = 4000,
    },
    .diet = {.protein_percent = 45, .conversion_ratio = 1.25},
    .conditions = {.celsius = 20, .ph = 7.2, .fresh_liters_per_day = 2000},
    .look_ahead_minutes = 720,
  };
  sturgeon_FarmOrProblem opened = sturgeon_Farm_new(&plan);
  if (opened.kind != sturgeon_FarmOrProblem_ok) give_up(&opened.failed);
  sturgeon_Farm farm = opened.ok;

  // Serve a round. Feed is counted in micrograms, so this asks for 4 kg.
  int64_t wanted[] = {4000000000};
  sturgeon_RationListOrProblem served = sturgeon_Farm_feed(&farm, (sturgeon_IntSlice){wanted, 1});
  if (served.kind != sturgeon_RationListOrProblem_ok) give_up(&served.failed);
  printf("Tank 0 gets %.1f kg of the %.1f that was asked for.\n", served.ok.data[0].micrograms / 1e9, wanted[0] / 1e9);
  sturgeon_drop_RationList(&served.ok);

  // Ask how long the fish would last if pump 0 stopped now, looking up to a day ahead.
  int64_t stopped[] = {0};
  sturgeon_ReserveListOrProblem left = sturgeon_Farm_minutes_available(&farm, (sturgeon_IntSlice){stopped, 1}, 1440);
  if (left.kind != sturgeon_ReserveListOrProblem_ok) give_up(&left.failed);
  printf("Without its pump, it has %lld minutes.\n", (long long)left.ok.data[0].minutes);
  sturgeon_drop_ReserveList(&left.ok);

  sturgeon_drop_Farm(&farm);
}
