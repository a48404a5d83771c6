# sturgeon
A library for C that follows the water of an indoor sturgeon farm, a minute at a time. Fish digest their meals over hours, use oxygen, excrete ammonia and grow. Pumps carry the water through a filter whose bacteria turn ammonia into nitrite and then nitrate, and take days to grow into a heavier load.

Your program keeps the schedule, and supplies the tanks, fish, pumps and tolerance table. The library returns water quality, trimmed rations, and the minutes that each tank has if a pump stops.

## Running it
```sh
stet release sturgeon.stet --lib c -o out
cc -O2 -iquote out hosts/c/demo.c out/libsturgeon.a -pthread -lm -o out/demo
out/demo
```
The demo runs a small farm for a month, and prints [these charts](hosts/c/demo.txt). Start your own program from [its source](hosts/c/demo.c). out/sturgeon.h describes every field.

| `sturgeon_Farm_…` | What it does |
|-|-|
| `new` | Starts a farm from a plan. |
| `advance` | Lets some minutes pass. |
| `feed` | Takes the meal that you want for each tank, and returns what each got, and why. |
| `rations` | Returns the same, but serves nothing. |
| `minutes_available` | Says how long each tank would last if some pumps stopped now. |
| `move_fish`, `add_fish`, `remove_fish` | Move fish between tanks, or onto or off the farm. |
| `set_pump`, `set_conditions` | Start or stop a pump, or change the temperature, pH and fresh water. |
| `read_tank`, `read_filter`, `books` | Give the water, the fish, the filter's capacity and the farm's totals. |

- Feed is in whole micrograms, as an `int64_t`. Water quality is in mg/L, with waste as its nitrogen.
- A call that can be refused returns a struct whose `kind` is `ok` or `failed`, and `sturgeon_describe` puts the problem into words.
- Free a farm, a list or a text with its `sturgeon_drop_…`. While a call changes a farm, no other thread may use that farm.
- One tank takes about 0.1 µs a minute. Trimming tries a round of meals out many times, so for 1,000 tanks it can take about a second.

## What's proved
- No feed goes into a tank whose water, as `read_tank` reports it, is beyond the feeding limits for its fish's size. A meal is called withheld exactly when that's so and the tank has fish.
- No tank gets more than was asked for, and its fish gain exactly the ration that's returned.
- A move shifts exactly the fish that were asked for, with their share of the undigested feed rounded down to a microgram, and touches no other tank. It's refused only for a tank or a count that isn't there, or for a move to the same tank. The farm's head count is the sum of its tanks', and only `add_fish` and `remove_fish` change it.
- In each minute, neither stage of the filter removes more than it held plus what reached it. Feed, ammonia, nitrite and nitrate each balance in the books, to the microgram.
- A call that's refused changes nothing, and no number that you pass can make the library panic. Running out of memory still ends the process.

## What's only tested
- All the rates, and the conversion of amounts to mg/L. Over ten days, one farm's water agrees with a plain model that's stepped every two seconds, to 1% plus 0.01 mg/L. That checks the arithmetic and not the biology, which hasn't been compared with a real farm.
- That a safe meal is served, how far an unsafe one is trimmed, and that what's served keeps the water within its limits during the look-ahead.
- That the minutes available are just what stopping the pump and waiting would give.
- The fishes' weights, the checks on a plan, and the calls from C.

NOTES.md has the open questions, and the smaller rules.
