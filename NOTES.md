# Notes

## Rules that must always hold
1. No meal goes into a tank whose oxygen or waste is beyond the farm's limits, or while a
   standing reading is beyond its fish's feeding limits.
2. Moving fish never loses or invents one, and their undigested feed goes with them.
3. The filter never removes more waste than reaches it, and is credited only with what it removed.
   No waste just disappears: the books balance to the microgram, even after a correction.
4. A tank never gets more feed than I asked for, and I'm told just what it got.
5. If I'm told that a tank has so many minutes without a pump, it has at least that many. That's
   about the modelled water, since a standing reading stays out of the forecast.
6. A call that's refused changes nothing, and a bad number never brings down my program.
7. Measuring never changes a count of fish, or their undigested feed.
8. Once the minutes of a change of air have passed, the tank has just the plan's aeration again,
   however I split the time between calls.
9. Until time passes, a change of air changes no water, fish, standing reading or total in the books.
10. Within the look-ahead, a round never takes any fish's nitrite or nitrate beyond their feeding
    limit, whether or not they're fed. If it would have gone beyond anyway, the round doesn't take it
    past the worst that it would have reached.
11. Within the look-ahead, a round that's served keeps each fed tank within all its feeding limits,
    and adds to no fish's danger. It puts none beyond a danger limit at a minute when they'd have
    been within it. If they'd have passed one anyway, it doesn't take that measure past the worst
    that it would have reached.
12. Water that's exactly at a limit is within it, and that includes water that I plan or measure at
    a limit, in a tank of any size.

## Other rules
These are the ones that neither SPEC.md nor README.md gives.

**Limits**
- A farm that has only one set of limits can give it as both `feeding` and `danger`.
- The measures are oxygen, total ammonia, free ammonia, nitrite and nitrate. Any one of them can
  withhold a meal or end a tank's minutes. The one that's named is the first, in that order, that's
  beyond its limit in the modelled water or a standing reading.

**Meals**
- A meal is first trimmed to the room in the fishes' guts, by the table's `full_gut_percent`.
- Each later cut is a tenth of that meal, or a third of what's left if that's less. Under a
  hundredth, the tank gets nothing. The reason that's given is the one for the last cut.
- If a round would add to any tank's danger, every meal is cut, even in a tank with no flow. But if
  a fed tank's danger comes from growing into stricter limits, its own meal is cut first.
- When cuts are undone, a meal that was itself cut to nothing is first tried as one of the rest,
  unless that was for oxygen, or its tank would pass a feeding limit with no meals at all. So a tank
  that can take nothing doesn't drag good meals down to nothing with it.
- The look-ahead assumes no later meals, and no change to the pumps or the air but the end of one
  that's in force. Feed that's withheld or trimmed isn't owed later.

**Minutes available**
- They assume that no more meals are served, and an inlet's oxygenator does nothing without flow.
- A pump that's named twice counts once.
- A tank with no fish gets the horizon and no cause.

**Measurements**
- Waste is rounded, and capacity kept in its bounds, as in a plan.
- Of several measurements of one thing, only the worst is entered in the books. Each water is entered
  separately, and neither `found` nor `written_off` ever falls.
- A list is refused for a tank or a kind that doesn't exist, a number that a plan would refuse, the
  weight of an empty tank, or a weight or a capacity that's given twice. Minutes outside 0 to 30 days
  are refused even with an empty list. Otherwise an empty list changes nothing.
- A measurement of the filter names no tank, so its `tank` is ignored.

**Standing readings**
- A reading stands unrounded. A later call with 0 minutes ends it, and leaves none in its place. The
  filter's readings don't stand.
- Total ammonia is also judged as free ammonia, at the temperature and pH of the moment when I ask.
- A tank with no fish is answered as if nothing stood.
- A good reading never excuses bad modelled water, and a standing reading never cuts another tank's
  meal.

**Changes of air**
- One works in an empty tank, and with the pumps stopped.
- A tank's minutes left are 0 just when no call is in force. A call that gives the plan's own aeration
  is in force like any other.
- A refusal names the first of the tank, the aeration and the minutes that's wrong. A bad aeration is
  refused even with 0 minutes.

**Fish**
- Fish never die or lose weight by themselves, and they breathe as fast in poor water as in good. The
  farm reports deaths with `remove_fish`.
- Only digested feed makes ammonia. Solids, carbon dioxide and alkalinity aren't followed.
- Moving, adding or removing no fish is allowed, and changes nothing.

**Water and the filter**
- The rates in src/ are typical of recirculating farms, and aren't fitted to this one.
- Waste that's planned or measured is kept to the nearest microgram that doesn't read higher than the
  value that was given.
- Every tank overflows into the one filter. Fresh water enters there, clean and saturated with oxygen
  at sea level. Temperature and pH are the same everywhere, and stay as the farm sets them.
- Neither stage of the filter grows past `max_g_per_day`. A starting capacity outside a stage's bounds
  isn't refused, and is brought within them.

**Input**
- A plan may have no tanks and no pumps.
- The tolerance table has to start from 0 g and go up, and no danger limit may be stricter than its
  feeding limit.
- A number outside its range in src/problem.stet is refused. So are more than a trillion fish, and
  more than a million tonnes of feed, starting waste and found waste in a farm's life. Writing waste
  off makes no room under the million tonnes.
