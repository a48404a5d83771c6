# sturgeon
A library for C that follows the water of an indoor sturgeon farm, a minute at a time. Fish digest their meals over hours, use oxygen, excrete ammonia and grow. Pumps carry the water through a filter whose bacteria turn ammonia into nitrite and then nitrate, and take days to grow into a heavier load.

Your program keeps the schedule, and supplies the tanks, fish, pumps and tolerance table. The library returns water quality, trimmed rations, and the minutes that each tank has if a pump stops.

## Running it
```sh
stet release sturgeon.stet --lib c -o out
cc -O2 -iquote out hosts/c/demo.c out/libsturgeon.a -pthread -lm -o out/demo
out/demo
```
The demo runs a small farm for a month, and prints [these charts](hosts/c/demo.txt). Start your own program from [its source](hosts/c/demo.c). out/sturgeon.h describes every field.

| `sturgeon_Farm_…` | What it does |
|-|-|
| `new` | Starts a farm from a plan. |
| `advance` | Lets some minutes pass. |
| `feed` | Takes the meal that you want for each tank, and returns what each got, and why. |
| `rations` | Returns the same, but serves nothing. |
| `minutes_available` | Says how long each tank would last if some pumps stopped now. |
| `move_fish`, `add_fish`, `remove_fish` | Move fish between tanks, or onto or off the farm. |
| `set_pump`, `set_conditions` | Start or stop a pump, or change the temperature, pH and fresh water. |
| `read_tank`, `read_filter`, `books` | Give the water, the fish, the filter's capacity and the farm's totals. |

- Feed is in whole micrograms, as an `int64_t`. Water quality is in mg/L, with waste as its nitrogen.
- A call that can be refused returns a struct whose `kind` is `ok` or `failed`, and `sturgeon_describe` puts the problem into words.
- Free a farm, a list or a text with its `sturgeon_drop_…`. While a call changes a farm, no other thread may use that farm.
- One tank takes about 0.1 µs a minute. Trimming tries a round of meals out many times, so for 1,000 tanks it can take about a second with a look-ahead of 12 hours, and longer in proportion.
- `advance` refuses more than 366 days at once, and a plan can't look more than 30 days ahead. `minutes_available` cuts a longer horizon to 366 days, so you may pass `INT64_MAX`.

## What's proved
These hold for every farm and every input. They're about the library's model of the water, and not the real water.

**Meals**
- No feed goes into a tank whose water, as `read_tank` reports it, is beyond the feeding limits for its fish's size. A meal is called withheld exactly when that's so and the tank has fish.
- No tank gets more than was asked for, or than its fish have room for, and they gain exactly the ration that's returned. `rations` returns just what `feed` would serve, and is refused just when it would be.
- If you only `advance` after a round, each tank that was fed stays within its feeding limits for the whole look-ahead. Where any tank's fish are beyond a danger limit in that time, it's by no more than the worst that their water would have reached anyway. Both go by the fishes' size at the meal.
- At no minute of the look-ahead are any fish beyond a danger limit that they'd have been within, at that minute, without the round. That goes by the size that they've grown to. Nothing is proved past the look-ahead.
- If a round would keep every tank with fish within all its limits, and within the danger limits of any size that they grow to, it's cut only to the fishes' appetite. Working out that appetite is only tested.

**Minutes and pumps**
- If you're told that a tank has some minutes, and you stop those pumps and `advance` no more than that, its water is within the danger limits for its fish's size then. If you were given a cause, it's beyond them a minute later, and if not, you got the whole horizon, up to 366 days. Fish that are in danger already get 0 minutes.
- Each pump starts as the plan says, and only `set_pump` changes it. The tanks' flows are never out of date with the pumps, and a tank with no running pump has none. Adding up the outlets' flows is only tested.

**Fish**
- A move shifts exactly the fish that were asked for, with their share of the undigested feed rounded down to a microgram. It carries no water, and touches no other tank. It's refused only for a tank or a count that isn't there, or for a move to the same tank.
- `remove_fish` takes the same share of the feed, and enters it in the books. The farm's head count is the sum of its tanks', and only `add_fish` and `remove_fish` change it.

**Waste**
- In each minute, neither stage of the filter removes more than it held plus what reached it. Feed, ammonia, nitrite and nitrate each balance in the `books`, to the microgram. How much waste the flows carry, or the drain takes, is only tested.
- Only `advance` changes the oxygen and the waste that any water holds, or the filter's capacity.

**Bad input**
- A call that's refused changes nothing, and no number that you pass to a farm's calls can make the library panic. Running out of memory still ends the process, and so does giving `sturgeon_describe` a problem whose `kind` isn't one of the header's. So read `failed` only from a call that failed.
- `new`, `advance`, `feed`, `rations` and `minutes_available` always return, and minutes beyond the limits above are refused or cut. How long a call takes isn't proved.

## What's only tested
- All the rates, and the conversion of amounts to mg/L, which the proofs about limits take as given. Over ten days and four, two unlike farms agree with a plain model that's stepped every two seconds, to 1% plus 0.01 mg/L. So do drawn farms whose filters are short of air, over a day. That checks the arithmetic and not the biology, which hasn't been compared with a real farm. Stepping by whole minutes can also make a tank's minutes one or two more than its equations would give.
- That circulating the water neither makes nor loses oxygen, at any flow.
- How far the meals of an unsafe round are trimmed, and which measure or tank is named as a cause.
- The fishes' weights, that a plan's water and conditions are copied rightly, and that a good plan is accepted and a bad one refused.
- The calls from C, including several threads that read one farm.

NOTES.md has the open questions, and the smaller rules.
