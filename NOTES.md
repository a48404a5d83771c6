# Notes

## Open questions about the spec
- **Which limits?** The spec speaks of limits for a meal, and of the minutes that a tank has left.
  Fish go off their feed long before they die, so each row of the tolerance table has two sets:
  `feeding` and `danger`. A farm that has only one set can give it twice.
- **What trims a ration?** The spec doesn't say. Here it's the room in the fishes' guts, and then a
  forecast of what the meal would do to the water.
- **Whose biology?** The spec gives no rates. Those in src/ are typical of recirculating farms, and
  haven't been fitted to this one. They should be checked against its probes before anyone relies
  on the minutes.
- **Mixed sizes?** A tank has one mean weight, as if its fish were graded. If fry are put in with
  adults, the table's row for their mean applies to them all, so the tank can be fed in water that's
  beyond the fry's limits. It could go by the strictest row of all that were put in, but then the
  farm would have to say when a tank has been graded.
- **How far should a meal be followed?** Only as far as `look_ahead_minutes`. At 8 °C with a weak
  filter, a meal that passes a look-ahead of 12 hours can endanger its fish after 23. The library
  could lengthen the look-ahead in cold water, or follow each meal until it's digested.
- **Whose meal is cut for another tank's sake?** Everyone's, even in a tank with no flow, whose meal
  can't be to blame. And a tank that's heading for danger anyway can cost the others most of their
  meals, since they may not bring that even a minute closer. Both err toward less feed. Cutting only
  the meals that do the harm, or allowing some minutes' slack, would feed more.
- **How long may one call run?** The spec sets no limit on minutes, but each is stepped, so a wild
  number would hang the caller. `advance` refuses more than 366 days at once, and a plan can't look
  more than 30 days ahead. A `horizon` beyond 366 days is cut to that and not refused, since it's a
  fair way to ask for as long as possible, and the answer still keeps rule 5.
- **Probes and restarts?** The spec mentions neither. The water is measured only at the start, and a
  farm can't be saved. One that's rebuilt from its readings begins with empty guts.

## Rules that must always hold
1. No meal goes into a tank whose oxygen or waste is beyond the farm's limits.
2. Moving fish never loses or invents one, and their undigested feed goes with them.
3. The filter never removes more waste than reaches it, and no waste just disappears.
4. A tank never gets more feed than I asked for, and I'm told just what it got.
5. If I'm told that a tank has so many minutes without a pump, it has at least that many.
6. A call that's refused changes nothing, and a bad number never brings down my program.

## Other rules
**Meals**
- Water that's exactly at a limit is within it. Waste means total ammonia, free ammonia, nitrite and
  nitrate, and any one of them can withhold a meal.
- A meal is first trimmed to the room in the fishes' guts, by the table's `full_gut_percent`.
- It's then cut until its tank stays within the feeding limits for the plan's `look_ahead_minutes`.
  Each cut is a tenth of the meal, or a third of what's left if that's less. Under a hundredth, the
  tank gets nothing. The reason that's given is the one for the last cut.
- If the round would put any tank's fish beyond a danger limit at a minute when they'd have been
  within it, or take their water past the worst that it would have reached anyway, every meal in the
  round is cut. But if a fed tank's danger comes from growing into stricter limits, its own meal is
  cut first.
- Tanks with the same limits share a weak filter evenly. Fish with stricter limits lose their meals
  first.
- The look-ahead uses the limits for the fishes' present size, and also the danger limits of any
  size that they grow to. It assumes no later meals and no change to the pumps. Feed that's withheld
  or trimmed isn't owed later.

**Minutes available**
- They run until any measure passes a danger limit, with no more meals served. Aerators keep running,
  even if every pump stops, but an inlet's oxygenator does nothing without flow.
- A tank with no fish, or one that outlasts the horizon, gets the horizon and no cause. The horizon
  is never more than 366 days.

**Fish**
- Fish never die or lose weight by themselves, and they breathe as fast in poor water as in good. The
  farm reports deaths with `remove_fish`.
- Only digested feed makes ammonia. Solids, carbon dioxide and alkalinity aren't followed.
- A move carries no water, and moving no fish is allowed.

**Water and the filter**
- Every tank overflows into the one filter. Fresh water enters there, clean and saturated with oxygen
  at sea level. Temperature and pH are the same everywhere, and stay as the farm sets them.
- Each stage of the filter is kept between 0.2% of `max_g_per_day` and all of it, even if the plan's
  starting capacity is outside that.

**Input**
- The tolerance table has to start from 0 g and go up, and no danger limit may be stricter than its
  feeding limit.
- A number outside its range in src/problem.stet is refused. So are more than a trillion fish, and
  more than a million tonnes of feed and starting waste in a farm's life, more than 366 days in one
  `advance`, and a `look_ahead_minutes` of more than 30 days.
