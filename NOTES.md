# Notes

## Open questions about the spec
1. Should the other meals be trimmed afresh, if they don't quite pass uncut beside a tank that's short
   of oxygen? You asked for them back only if they all pass uncut, so they keep their cuts. Plan the
   demo's tank 2 with 1,600 fish of 1,000 g and no oxygen at its inlet, and ask for 16 kg there, which
   it doesn't get. Tanks 0 and 1 get 5 and 3 kg in full. But if they ask for 6 and 3.6, they get 1.8
   and 1.08, where 5.4 and 3.24 would pass.

## Rules that must always hold
1. No meal goes into a tank whose oxygen or waste is beyond the farm's limits, or while a
   standing reading is beyond its fish's feeding limits.
2. Moving fish never loses or invents one, and their undigested feed goes with them.
3. The filter never removes more waste than reaches it, and is credited only with what it removed.
   No waste just disappears: the books balance to the microgram, even after a correction.
4. A tank never gets more feed than I asked for, and I'm told just what it got.
5. If I'm told that a tank has so many minutes without a pump, it has at least that many. That's
   about the modelled water, since a standing reading stays out of the forecast.
6. A call that's refused changes nothing, and a bad number never brings down my program.
7. Measuring never changes a count of fish, or their undigested feed.
8. Once the minutes of a change of air have passed, the tank has just the plan's aeration again,
   however I split the time between calls.
9. Until time passes, a change of air changes no water, fish, standing reading or total in the books.
10. Within the look-ahead, a round never takes any fish's nitrite or nitrate beyond their feeding
    limit. If it would have gone beyond anyway, the round doesn't take it past the worst that it
    would have reached.
11. Within the look-ahead, a round that's served keeps each fed tank within all its feeding limits,
    and adds to no fish's danger.
12. Water that I plan or measure at exactly a limit is within it, in a tank of any size.

## Other rules
**Meals**
- Each row of the tolerance table has two sets of limits: `feeding` for meals, and `danger` for the
  minutes. A farm that has only one set can give it twice.
- Water that's exactly at a limit is within it. Waste means total ammonia, free ammonia, nitrite and
  nitrate, and any one of them can withhold a meal.
- A meal is first trimmed to the room in the fishes' guts, by the table's `full_gut_percent`.
- It's then cut until its tank stays within the feeding limits for the plan's `look_ahead_minutes`.
  Each cut is a tenth of the meal, or a third of what's left if that's less. Under a hundredth, the
  tank gets nothing. The reason that's given is the one for the last cut.
- If the round would take any tank's fish beyond their feeding limit for nitrite or nitrate, every
  meal in it is cut, whether or not that tank is being fed. A tank that gets no feed, and would be
  beyond that limit anyway, counts only if the round takes it past the worst that it would have
  reached. A meal's reason is the first measure whose feeding limit its own tank would pass, or else
  the first tank that counts.
- If the round would put any tank's fish beyond a danger limit at a minute when they'd have been
  within it, or take their water past the worst that it would have reached anyway, every meal in the
  round is cut, even in a tank with no flow, and even for a tank that's heading for danger anyway.
  But if a fed tank's danger comes from growing into stricter limits, its own meal is cut first.
- Meals that only nitrite or nitrate holds back all keep the same share, apart from rounding. The
  feeding limits for oxygen, ammonia and free ammonia count only in a tank that's fed, and cut only
  its own meal.
- Where meals end up cut for oxygen or to nothing, the rest are served uncut, apart from appetite, if
  that whole round passes every rule. Otherwise they keep their cuts.
- A meal that was itself cut to nothing is first tried as one of the rest, unless that was for oxygen,
  or its tank would pass a feeding limit with no meals at all. So a tank that can take nothing doesn't
  drag good meals down to nothing with it.
- The look-ahead uses the limits for the fishes' present size, and also the danger limits of any
  size that they grow to. It assumes no later meals and no change to the pumps. Feed that's withheld
  or trimmed isn't owed later. A meal is followed no further than the look-ahead, however cold the
  water or weak the filter.

**Minutes available**
- They run until any measure passes a danger limit, with no more meals served. Aerators keep running,
  even if every pump stops, but an inlet's oxygenator does nothing without flow.
- A tank with no fish, or one that outlasts the horizon, gets the horizon and no cause. A horizon
  beyond 366 days is cut to that, and isn't refused.

**Measurements**
- Each replaces that one value, and the call returns the model's value from before it, for each in
  order. Waste is rounded, and capacity kept in its bounds, as in a plan.
- If a list gives one measure of the same water several times, the worst counts: the lowest oxygen, or
  the highest waste. Only that one is entered in the books.
- Waste that a correction adds is found, and waste that it takes away is written off. Each water is
  entered separately, and neither total ever falls. Neither is starting waste, or excreted, removed or
  discharged.
- The whole list is refused for a tank or a kind that doesn't exist, a number that a plan would
  refuse, the weight of an empty tank, or a weight or a capacity that's given twice. So are minutes
  outside 0 to 30 days, even with an empty list. Otherwise an empty list changes nothing.
- A measurement of the filter names no tank, so its `tank` is ignored.

**Standing readings**
- A reading of a tank's water stands, unrounded, until its minutes have passed or a later call gives
  that measure for that tank. A later call with 0 minutes ends it, and leaves none in its place. The
  filter's readings don't stand.
- While one is beyond the feeding limits, that tank's meal is withheld. While one is beyond a danger
  limit, the tank has 0 minutes. The measure that's named is the first, of oxygen, ammonia, free
  ammonia, nitrite and nitrate, that's beyond the limits in the modelled water or a standing reading.
- It stays with the tank when fish move, and is judged by the limits for the fish that are there when
  I ask. Total ammonia is also judged as free ammonia, at the temperature and pH of that moment. A
  tank with no fish is answered as if nothing stood.
- A good reading never excuses bad modelled water. A standing reading doesn't otherwise enter a
  forecast, or cut another tank's meal. A tank's water is always reported as modelled.
- So if fish grow into stricter danger limits while a reading stands, their minutes drop to 0 with no
  warning. The owner has settled that.

**Changes of air**
- A tank has the aeration that I give, in place of the plan's, for exactly the minutes that I give. It
  may be more, less or none, and it works in an empty tank and with the pumps stopped. The filter's
  can't be changed.
- It counts for the water, the meals and the minutes. The look-ahead and the minutes both foresee its
  end, and assume no later call.
- A later call for the same tank replaces the earlier one, which doesn't come back. One with 0 minutes
  puts the plan's back at once. A change stays with its tank when fish move.
- A tank's minutes left are 0 just when no call is in force. A call that gives the plan's own aeration
  is in force like any other.
- A call is refused for a tank that doesn't exist, an aeration that a plan would refuse (even with 0
  minutes), or minutes outside 0 to 30 days. The first of those is the problem that's named.

**Fish**
- A tank has one mean weight, and the table's row for that applies to all its fish.
- Fish never die or lose weight by themselves, and they breathe as fast in poor water as in good. The
  farm reports deaths with `remove_fish`.
- Only digested feed makes ammonia. Solids, carbon dioxide and alkalinity aren't followed.
- A move carries no water, and moving no fish is allowed.

**Water and the filter**
- The rates in src/ are typical of recirculating farms, and aren't fitted to this one.
- Waste that's planned or measured is kept to the nearest microgram that doesn't read higher than the
  value that was given. Past about 1,000 tonnes in one water, that can be a few micrograms less.
- Every tank overflows into the one filter. Fresh water enters there, clean and saturated with oxygen
  at sea level. Temperature and pH are the same everywhere, and stay as the farm sets them.
- Each stage of the filter is kept between 0.2% of `max_g_per_day` and all of it, even if the plan's
  starting capacity is outside that.

**Input**
- The tolerance table has to start from 0 g and go up, and no danger limit may be stricter than its
  feeding limit.
- A number outside its range in src/problem.stet is refused. So are more than a trillion fish, and
  more than a million tonnes of feed, starting waste and found waste in a farm's life, more than 366
  days in one `advance`, and a `look_ahead_minutes` of more than 30 days. Writing waste off makes no
  room under the million tonnes.
- A farm can't be saved. One that's rebuilt from its readings begins with empty guts.
