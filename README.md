# sturgeon
This is a library for C programs that run an indoor sturgeon farm. It tells you how much each tank can safely be fed, and how many minutes each tank's fish would have if a pump stopped.

It does that by following the farm's water, a minute at a time. Fish digest their meals over hours, use oxygen, excrete ammonia and grow. Pumps carry the water through a filter whose bacteria turn ammonia into nitrite and then nitrate, and take days to grow into a heavier load.

Your program keeps the schedule. It describes the tanks, fish, pumps and filter in a *plan*, along with a table of what fish of each size can stand. Each row of that table has *feeding limits*, beyond which a meal is withheld, and *danger limits*, at which the minutes run out. A *round* is one meal for each tank. Before the library serves a round, it tries it out for a time that you choose, called the *look-ahead*, and trims the meals until the water can bear them.

## A first program
This program, which is in hosts/c/example.c, opens a farm, serves a round and asks for the minutes.
```c
#include <stdio.h>
#include <stdlib.h>
#include "sturgeon.h"

static void give_up(const sturgeon_Problem *problem) {
  sturgeon_Text text = sturgeon_describe(problem);
  fprintf(stderr, "%.*s\n", (int)text.size, text.data);
  exit(1);
}

int main(void) {
  // Open a farm with one tank and one pump. A list is {items, count, 0}.
  sturgeon_WaterPlan water = {.liters = 10000, .oxygen_mg_per_l = 9};
  sturgeon_TankPlan tank = {.water = water, .fish = {.count = 400, .grams_each = 1000}, .inlet_oxygen_mg_per_l = 12};
  sturgeon_Outlet outlet = {.tank = 0, .liters_per_minute = 300};
  sturgeon_Pump pump = {.outlets = {&outlet, 1, 0}};
  // The limits are the least oxygen, and the most ammonia, free ammonia, nitrite and nitrate.
  sturgeon_Tolerance row = {.full_gut_percent = 1, .feeding = {6, 2, 0.02, 1, 150}, .danger = {3, 10, 0.2, 5, 400}};
  sturgeon_Plan plan = {
    .tanks = {&tank, 1, 0},
    .pumps = {&pump, 1, 0},
    .tolerances = {&row, 1, 0},
    .filter = {
      .water = {.liters = 10000, .aeration_per_hour = 10, .oxygen_mg_per_l = 9},
      .capacity = {.ammonia_g_per_day = 1500, .nitrite_g_per_day = 1500},
      .max_g_per_day = 4000,
    },
    .diet = {.protein_percent = 45, .conversion_ratio = 1.25},
    .conditions = {.celsius = 20, .ph = 7.2, .fresh_liters_per_day = 2000},
    .look_ahead_minutes = 720,
  };
  sturgeon_FarmOrProblem opened = sturgeon_Farm_new(&plan);
  if (opened.kind != sturgeon_FarmOrProblem_ok) give_up(&opened.failed);
  sturgeon_Farm farm = opened.ok;

  // Serve a round. Feed is counted in micrograms, so this asks for 4 kg.
  int64_t wanted[] = {4000000000};
  sturgeon_RationListOrProblem served = sturgeon_Farm_feed(&farm, (sturgeon_IntSlice){wanted, 1});
  if (served.kind != sturgeon_RationListOrProblem_ok) give_up(&served.failed);
  printf("Tank 0 gets %.1f kg of the %.1f that was asked for.\n", served.ok.data[0].micrograms / 1e9, wanted[0] / 1e9);
  sturgeon_drop_RationList(&served.ok);

  // Ask how long the fish would last if pump 0 stopped now, looking up to a day ahead.
  int64_t stopped[] = {0};
  sturgeon_ReserveListOrProblem left = sturgeon_Farm_minutes_available(&farm, (sturgeon_IntSlice){stopped, 1}, 1440);
  if (left.kind != sturgeon_ReserveListOrProblem_ok) give_up(&left.failed);
  printf("Without its pump, it has %lld minutes.\n", (long long)left.ok.data[0].minutes);
  sturgeon_drop_ReserveList(&left.ok);

  sturgeon_drop_Farm(&farm);
}
```
Build the library and run the program from the top of this project. You need `stet` and a C compiler.
```sh
stet release sturgeon.stet --lib c -o out
cc -O2 -iquote out hosts/c/example.c out/libsturgeon.a -pthread -lm -o out/example
out/example
```
After the build's own messages, it prints this.
```text
Tank 0 gets 2.8 kg of the 4.0 that was asked for.
Without its pump, it has 58 minutes.
```
The meal was trimmed because more would have taken the tank's oxygen below its feeding limit. A real program would go on to call `sturgeon_Farm_advance` as time passes. [The demo](hosts/c/demo.c), which builds in the same way, does that for a month on a farm of three tanks, and prints [these charts](hosts/c/demo.txt).

## The main promises
These are proved for every farm and every input. They're about the library's model of the water, and not the real water.

- No feed goes into a tank whose oxygen or waste is beyond its fish's feeding limits, and no tank gets more than you asked for.
- If you only let time pass after a round, each tank that was fed stays within the feeding limits that it had at the meal, for the whole look-ahead. In that time, the round puts no fish beyond a danger limit at a minute when they'd have been within it.
- If you're told that a tank has a minute or more without some pumps, and you stop them and only let time pass, its water stays within the danger limits for that long.
- Moving fish keeps their exact count, and takes their share of the undigested feed along.
- The filter never removes more waste than reaches it, and the farm's totals of feed and waste balance to the microgram.
- A call that's refused changes nothing, and no bad number in a call to a farm can make the library panic.

The model itself is only tested. That includes how fast fish breathe and digest, how fast the filter works, and how the levels in mg/L are worked out. The tests check its arithmetic, but nobody has compared it with a real farm. How far an unsafe round is trimmed, and the reason that's given, are only tested too. The last two sections have the fine print.

## Warnings
**The minutes**
- **The minutes for a power cut count on the aerators.** Stopping every pump doesn't stop the air. With an aeration of 3, the demo's tank 0 is told that it has over a day, but it has 135 minutes if its blower is on the mains. If yours are, first use `set_aeration` to give those tanks an aeration of 0, for as long as you're asking about. That's a real change, so put the air back afterward if the power is still on. The filter's aerator can't be turned off.
- **The minutes are rough where water only just reaches a limit.** Stepping by whole minutes can give a tank one or two more than its equations would, and many more if the water barely passes the limit. One tank was told a whole day in place of 152 minutes, because its oxygen bottomed out at 3.005 mg/L and not 2.997. If that margin matters, put it in your danger limits.
- **A long horizon is slow on a large farm.** With `INT64_MAX`, the forecast runs for 366 days if any tank's fish last that long. For 1,000 tanks, that takes about a minute.

**Meals**
- **One tank's nitrite or nitrate can stop every meal.** Take the demo's farm with 160 mg/L of nitrate everywhere and no fresh water. That's beyond the fry's feeding limit of 150, and any feed would raise it. So tank 0 gets nothing, though its own limit is 200. It gets its whole meal again if there's fresh water, or if the fry are removed.
- **So can one tank that's heading for danger.** If a tank is running out of oxygen, and the others' meals would make that any worse, they can be cut to nothing.
- **Fish with stricter limits can go hungry while the others eat.** The others aren't cut to bring a tank's nitrite or nitrate back within its feeding limit, but only to keep it from getting worse. Nor are they cut for its feeding limits on oxygen and ammonia.
- **A young or weak filter needs a longer look-ahead, even in warm water.** A meal is followed only for `look_ahead_minutes`, and such a filter delays its peak. Take the demo's farm at 20 °C, with capacities of 400 for ammonia and 0 for nitrite. A round of 2.4 and 1.8 kg passes 12 hours, and then takes the fry's nitrite to 1.94 mg/L after 38, against a feeding limit of 0.8. A look-ahead of three days (4,320 minutes) covers that peak: the round is cut to 0.96 and 0.72 kg, and the nitrite stops at 0.76.
- **So does cold water.** At 8 °C with a weak filter, a meal that passed 12 hours endangered its fish after 23.
- **A plan that leaves out `look_ahead_minutes` has no look-ahead.** C sets it to 0, and then meals are trimmed only to the fishes' appetite.

**Measurements**
- **A standing reading stays out of the forecast.** A measured level corrects the model once, and the modelled water may then clear while the reading still stands. Measure 3.5 mg/L of oxygen in the demo's tank 0, and it has 11 minutes without its pumps. Half an hour later it's told 102, though nobody has seen the water clear.
- **Fish can grow into danger under a standing reading.** If they grow into danger limits that the reading is beyond, their minutes drop to 0 with no warning.
- **A second probe's call wipes out the first's alarm.** The worst reading counts only within one list, so give all of a tank's probes in the same call.
- **An impossible reading is believed.** Any level up to 10,000 is taken as mg/L. A probe that gives oxygen as 95 percent turns a tank's 135 minutes into 2,083.
- **A dead filter can't be reported if `max_g_per_day` is set very high.** A stage's capacity is never kept below 0.2% of that. With a million, a measured capacity of 0 is kept as 2,000, and meals are served as if to a strong filter. So give the media's real limit.

**Your program**
- **A farm can't be saved.** If your program restarts, it has to build a new one from its readings. That one begins with empty guts, new books, no standing readings and no changes of air, so it overstates the minutes and the appetite of fish that have just eaten.
- **Don't mix sizes in a tank.** A tank has one mean weight, and the limits go by that. Fry that are put in with adults can be fed in water that's beyond their own limits.
- **`sturgeon_describe` ends the process if it's given a made-up problem,** whose `kind` isn't one of the header's. So read `failed` only from a call that failed.

## The calls
The build writes out/sturgeon.h, which describes every call and field.

| `sturgeon_Farm_…` | What it does |
|-|-|
| `new` | Starts a farm from a plan. |
| `advance` | Lets some minutes pass. |
| `measure` | Corrects the farm from your probes and samples, and returns what it had for each. |
| `feed` | Takes the meal that you want for each tank, and returns what each got, and why. |
| `rations` | Returns the same, but serves nothing. |
| `minutes_available` | Says how long each tank would last if some pumps stopped now. |
| `move_fish`, `add_fish`, `remove_fish` | Move fish between tanks, or onto or off the farm. |
| `set_pump`, `set_conditions` | Start or stop a pump, or change the temperature, pH and fresh water. |
| `set_aeration`, `read_aeration` | Change a tank's air for some minutes, or give its present air and the minutes left. |
| `read_tank`, `read_filter`, `books` | Give the water, the fish, the filter's capacity and the farm's totals. |
| `read_standing` | Gives a tank's standing readings, and the minutes that each has left. |

- Feed is in whole micrograms, as an `int64_t`. Water quality is in mg/L, with waste as its nitrogen.
- A call that can be refused returns a struct whose `kind` is `ok` or `failed`, and `sturgeon_describe` puts the problem into words.
- Free a farm, a list or a text with its `sturgeon_drop_…`. While a call changes a farm, no other thread may use that farm.
- One tank takes about 0.1 µs a minute. Trimming tries a round of meals out many times, so for 1,000 tanks it can take a second or two with a look-ahead of 12 hours, and longer in proportion.
- `advance` refuses more than 366 days at once, and a plan can't look more than 30 days ahead. `minutes_available` cuts a longer horizon to 366 days, so you may pass `INT64_MAX`, though that can be slow.

## How a round is trimmed
Each round is tried out for the plan's `look_ahead_minutes`, and cut in steps until it passes.

- **Nitrite and nitrate are shared.** If the round would take any tank's fish beyond their feeding limit for either, every meal is cut, so all keep the same share. That goes for a tank that isn't being fed too, but if it would be beyond the limit anyway, it counts only if the round takes it past the worst that it would have reached. A meal's reason is the measure if its own tank would pass a feeding limit, and otherwise the first tank that it's cut for.
- **Oxygen, ammonia and free ammonia go by each fed tank's own limits.** So fish with stricter limits for those can still lose their meals first. For those three, other tanks' meals are cut only to keep fish out of danger.
- **Cuts for feed that's never served are undone.** Where meals end up cut for oxygen or to nothing, and all the rest would pass uncut beside what those tanks really get, the rest are served uncut. If they wouldn't, they keep their cuts, so it can pay to ask `rations` first, and then `feed` with those tanks' meals lowered to what it gave them.

## Correcting it from what you measure
Give `measure` a list of measurements that were all made now, and the minutes for which they stand, from 0 to 30 days. Each has a `kind`, a `tank` and a `value`. The call returns the value that the model had for each, so you can see how far it had drifted.

| `kind`, as `sturgeon_…` | `value` |
|-|-|
| `tank_oxygen`, `tank_ammonia`, `tank_nitrite`, `tank_nitrate` | The level in that tank, in mg/L. Ammonia is the total. |
| `filter_oxygen`, `filter_ammonia`, `filter_nitrite`, `filter_nitrate` | The same, in the filter. |
| `mean_weight` | The mean weight of that tank's fish, in grams. |
| `ammonia_capacity`, `nitrite_capacity` | The capacity of the filter's first stage, or its second, in grams a day. |

- Each replaces that one value. If you give one measure of the same water several times, the worst counts, which is the lowest oxygen or the highest waste. Waste that this adds is `found` in the books, and waste that it takes away is `written_off`.
- A reading of a tank's water stands until its minutes have passed, or a later call gives that measure for that tank. Meanwhile a bad one withholds the tank's meals, and a dangerous one gives it 0 minutes, even if the modelled water has cleared. `read_tank` still reports the model.
- A reading stays with its tank when fish move, and is judged by the limits for the fish that are there when you ask.
- One bad measurement refuses the whole list.
- Five measurements for each of 1,000 tanks take about 0.2 ms.

## Changing a tank's air for a while
Give `set_aeration` the tank, an aeration in the units of the plan's `aeration_per_hour`, and the minutes, from 0 to 30 days.

- It takes the place of the plan's, and isn't added to it. So pass 0 while you clean the diffusers, and the sum of the two if a battery aerator runs beside them.
- The plan's comes back by itself, and `minutes_left` is then 0. A later call for that tank replaces the earlier one, so a call with 0 minutes puts the plan's back at once.
- The meals and the minutes count on that air for just those minutes. So give a battery no more than it will surely last, and a cleaning no fewer than it may take.
- It stays with the tank when fish move. The filter's aeration stays as planned.

## What's proved, in full
These hold for every farm and every input, in the library's model of the water. Four things that they rely on are only tested: the model's rates, its use of your temperature and pH, the room in the fishes' guts, and how it works out each level in mg/L, including free ammonia.

**Meals**
- No feed goes into a tank whose water, as `read_tank` reports it, is beyond the feeding limits for its fish's size, or that has a standing reading beyond them. A meal is called withheld exactly when one of those is so and the tank has fish.
- No tank gets more than was asked for, or than its fish have room for, and they gain exactly the ration that's returned. `rations` returns just what `feed` would serve, and is refused just when it would be.
- If you only `advance` after a round, each tank that was fed stays within its feeding limits for the whole look-ahead. Those are the limits for its fish's size at the meal. Nothing is proved past the look-ahead.
- In that time, the round takes no fish's nitrite or nitrate beyond their feeding limit, whether or not they were fed. If it would have gone beyond anyway, the round doesn't take it past the worst that it would have reached. That too goes by their size at the meal.
- In that time, the round never puts any fish beyond a danger limit at a minute when they'd have been within it. That goes by the size that they've grown to.
- If fish would have passed a danger limit anyway, the round doesn't take that measure past the worst that it would have reached. That goes by their size at the meal.
- A harmless round is cut only to the fishes' appetite, apart from meals that are withheld. Harmless means that every tank with fish would stay within all its limits, and within the danger limits of any size that they grow to. In any other round, a meal may be cut more than it needs to be.

**Minutes and pumps**
- If you're told that a tank has a minute or more, and you stop those pumps and only `advance`, its water stays within the danger limits for that long. That goes by the size that its fish have grown to.
- If you were given a cause too, the water is beyond those limits a minute later. If you weren't, you got the whole horizon, up to 366 days.
- Fish that are in danger already get 0 minutes. So do those with a standing reading beyond a danger limit, whatever the modelled water does next.
- Each pump starts as the plan says, and only `set_pump` changes it. The tanks' flows are never out of date with the pumps, and a tank with no running pump has none. Adding up the outlets' flows is only tested.

**Fish**
- A move shifts exactly the fish that were asked for, with their share of the undigested feed rounded down to a microgram. It carries no water, and touches no other tank. It's refused only for a tank or a count that isn't there, or for a move to the same tank.
- `remove_fish` takes the same share of the feed, and enters it in the books. The farm's head count is the sum of its tanks', and only `add_fish` and `remove_fish` change it.

**Measurements**

These rely on each `kind` being matched to the right value, which is only tested.
- If you measure a tank's water and then `advance` for less than the reading's minutes, the tank gets no feed if that reading is beyond its fish's feeding limits. That's so even if the list had a better reading too. If the list gives a tank's ammonia more than once, the limit on free ammonia is proved only for the reading that stands.
- Only `advance` and `measure` change a standing reading, so it stays with its tank when fish move.
- `measure` returns the model's value from before the call, for each measurement in order. Any level, weight, capacity or standing reading that the list doesn't name is left as it was.
- Measuring never changes a count of fish, or their undigested feed.

**Air**
- If you give a tank an aeration and then `advance`, in any steps, it reads that aeration and the minutes that are left until just those minutes have passed. From then on it reads the plan's, with 0 left, whatever change came before.
- Only `advance` and `set_aeration` change a tank's aeration or its minutes left, so it stays with its tank when fish move. A call for one tank leaves the others' air alone, and nothing changes the filter's.
- Until time passes, `set_aeration` changes no water, fish, standing reading or total in the books. It's refused only for a tank that isn't there, an aeration that isn't from 0 to 10,000, or minutes outside 0 to 30 days.
- All that's proved of meals and minutes holds with changes of air in force, and as they end. What the air does to the oxygen is only tested.

**Waste**
- In each minute, neither stage of the filter removes more than it held plus what reached it. Feed, ammonia, nitrite and nitrate each balance in the `books`, to the microgram, counting what was found and written off. Only `measure` changes those two totals, and it changes no other. How much waste the flows carry, or the drain takes, is only tested.
- Straight after `new` or `measure`, no ammonia, nitrite or nitrate reads higher than the highest value that you gave for it, in a tank of any size or in the filter. That it's kept to within a microgram is only tested, and past 1,000 tonnes in one water it can be a few.
- Only `advance` and `measure` change the oxygen and the waste that any water holds, or the filter's capacity.

**Bad input**
- A call that's refused changes nothing, and no number that you pass to a farm's calls can make the library panic. Running out of memory still ends the process, and so does giving `sturgeon_describe` a made-up problem.
- `new`, `advance`, `measure`, `feed`, `rations` and `minutes_available` always return. How long they take isn't proved.
- Too long an `advance` or look-ahead is refused, and too long a horizon is cut. That `measure` refuses more than 30 days is only tested.

## What's only tested, in full
- The rates and the levels in mg/L are tested against a plain model. Over ten days and four, two unlike farms agree with that model, which is stepped every two seconds, to 1% plus 0.01 mg/L. So do drawn farms whose filters are short of air, over a day. That checks the arithmetic and not the biology, which hasn't been compared with a real farm.
- Drawn farms check that circulating the water neither makes nor loses oxygen, at any flow.
- Examples check how far the meals of an unsafe round are trimmed, and which measure or tank is named as a cause. Drawn rounds check that meals which only nitrite or nitrate holds back keep the same share, and that the rest are served uncut when they should be. The demo's fry are fed on each of 120 days.
- Examples check the fishes' weights, that a plan's water and conditions are copied rightly, that `set_conditions` takes effect, and that a good plan is accepted and a bad one refused.
- Examples check that a measured value takes the model's place as it would in a plan, and how much is entered as found and as written off. They also check that a reading ends on time or when it's replaced, and which lists of measurements are accepted. Drawn runs of measurements are compared with a plain log of them.
- Examples check that a changed aeration acts on the water just as a planned one does, through its last minute and no longer. Drawn runs of changes are compared with a plain log of them, and one farm's with the plain model.
- C programs try the calls, including from several threads that read one farm. They also check the example above, and the demo's charts.

To check it all, run `stet prove --thorough` and then `stet test --thorough --scripts`. NOTES.md has the rules that must always hold, and the smaller ones that aren't given here.
