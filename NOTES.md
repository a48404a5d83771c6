# Notes

## Open questions about the spec
- **Which limits?** The spec speaks of limits for a meal, and of the minutes that a tank has left.
  Fish go off their feed long before they die, so each row of the tolerance table has two sets:
  `feeding` and `danger`. A farm that has only one set can give it twice.
- **What trims a ration?** The spec doesn't say. Here it's the room in the fishes' guts, and then a
  forecast of what the meal would do to the water.
- **Whose biology?** The spec gives no rates. Those in src/ are typical of recirculating farms, and
  haven't been fitted to this one. They should be checked against its probes before anyone relies
  on the minutes.
- **Mixed sizes?** A tank has one mean weight, as if its fish were graded. If fry are put in with
  adults, the table's row for their mean applies to them all.

## Rules that must always hold
1. No meal goes into a tank whose oxygen or waste is beyond the farm's limits.
2. Moving fish never loses or invents one, and their undigested feed goes with them.
3. The filter never removes more waste than reaches it, and no waste just disappears.
4. A tank never gets more feed than I asked for, and I'm told just what it got.
5. If I'm told that a tank has so many minutes without a pump, it has at least that many.
6. A call that's refused changes nothing, and a bad number never brings down my program.
