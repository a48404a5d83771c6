# Reviews

## 2027-01-09, of fa5eec4
Two bugs. Both hold back feed or raise a false alarm, and neither puts fish in danger. Every case
was run from C, and starts from the demo's farm, newly opened.

### Bugs
**1. Good meals are cut to make room for a meal that's never served.**
- Input: plan tank 2 with 1,600 fish of 1,000 g, and no oxygen added at its inlet. Its water is good
  now, but is heading for 5 mg/L of oxygen, so it can take no feed. Feed 2, 1.2 and 16 kg.
- Right: 2 and 1.2 kg in full, and nothing for tank 2. That's what the same farm serves when it's
  asked for 2, 1.2 and 0. In the 12 hours after that round, tanks 0 and 1 peak at 0.23 mg/L of
  nitrite, against a limit of 0.8. NOTES.md cuts a meal until its tank stays within its limits, and
  the header says that a cause is "what more feed would have done".
- Got: 0.8 and 0.48 kg, each "trimmed for nitrite", and nothing for tank 2. So two healthy tanks lose
  60% of their meal, for a reason that isn't true, while tank 2 gets nothing either way.
- It doesn't take a large meal. With 6.4 kg for tank 2 they lose 10%, or 30% if the filter has half
  the demo's capacity.

**2. Water that's exactly at a limit is called beyond it, in some tanks that aren't whole liters.**
- Input: plan tank 0 with 16,384.1 liters. Measure 1.5 mg/L of ammonia there, which is its feeding
  limit, and ask for 0.1 kg. On a new farm, measure 5 mg/L of nitrite, which is its danger limit, and
  ask for the minutes without both pumps.
- Right: the meal in full, and 111 minutes, for oxygen, as with 16,384.2 liters. NOTES.md says that
  water exactly at a limit is within it. Both amounts are whole micrograms, so the rule that waste is
  rounded doesn't excuse it.
- Got: the tank reads 1.5000000000000002, and its meal is withheld for ammonia. It has 0 minutes, for
  nitrite. A plan that starts at 1.5 has its meal withheld too.
- It's common where sizes are converted. A tank of 5,000 US gallons (18,927.05892 liters) gets 0
  minutes for that nitrite, and 104 of the 200 sizes from 100 to 20,000 gallons, by hundreds, read
  above a measured 0.8. There the rounding to a microgram pushes it over, so the two rules disagree.

### For the owner to decide
README.md or NOTES.md names each of these gaps, and you've settled most of them. Each could still
hurt, so here is how much.
- **A restart overstates the minutes.** Two hours after meals of 4 and 2 kg, a power cut leaves tanks
  0 and 1 with 54 and 95 minutes. A farm that's rebuilt from their readings says 140 and 214.
- **A standing reading stays out of the forecast.** Measure 3.5 mg/L of oxygen in tank 0, to stand for
  60 minutes, and a power cut leaves it 11. Half an hour later it's told 102, though the reading still
  stands, and nobody has seen the water clear.
- **Fish can grow into danger under a standing reading.** Plan tank 1's fish at 199.9 g, and the larger
  fishes' danger limit for nitrite at 2. Feed them 2 kg, and measure 2.5 to stand for 600 minutes. An
  hour later they're told 600 minutes and no cause, and three hours after that, 0.
- **Mixed sizes lose the fry's limits.** Move 1,000 fry into tank 0. It's fed at 6.5 mg/L of oxygen,
  where they need 7, and at 3.5 it gets the whole horizon, where their danger limit is 4.
- **A meal is followed only for the look-ahead.** At 8 °C, with filter stages of 400 g a day and a
  danger limit of 2 for ammonia, a round of 6 and 3.6 kg is trimmed, and still endangers both tanks
  after 18 or 19 hours. A C plan that leaves out `look_ahead_minutes` gets 0, and so no look-ahead.
- **One tank in trouble can stop the others' meals.** Plan tank 0 with an aeration of 3, no oxygen at
  its inlet and 100 liters a minute, and turn its air off for 600 minutes. Tank 1 then gets none of
  its 1.2 kg.
- **The minutes are rough where water only just reaches a limit.** Of 9,000 forecasts on drawn farms,
  13 were more than two minutes longer than a finely stepped model's. The worst was the whole horizon
  of 1,440 against 152, as the oxygen bottomed out at 3.005 mg/L and not 2.997. README.md said "one or
  two". If that margin matters, put it in the danger limits.
- **`sturgeon_describe` ends the process** if it's given a problem of kind 99.

### What else I tried, and found nothing in
- 3,000 drawn farms for a day each, with meals, changes of air and stopped pumps, against a model of
  my own that's stepped 100 times a minute. The largest differences were about 0.5 mg/L of oxygen and
  0.01 of ammonia or nitrite.
- 100,000 farms at the ends of every range, with 40 calls each, among them NaN and the ends of
  `int64_t`. There was no crash, and no reading was NaN or infinite. Valgrind passed 300 of them.
- Times for 1,000 tanks, with changes of air and with the oxygen used up. They match README.md's.
- A farm with no tanks, three rounds in one minute, and README.md's commands to build the demo.

## 2027-01-09, of 7f08e43
A second review, of what the first didn't try. It found two more bugs, both with a weak filter, and
the first review's two are still there. Every case was run from C, and starts from the demo's farm,
newly opened. The worst harm that I saw is the first gap below, where the fry starve.

### Bugs
**3. Twelve hours doesn't cover a meal's peak at 20 °C, though README.md and the header say so.**
- Input: plan the filter with capacities of 400 for ammonia and 0 for nitrite, like a young one whose
  second stage hasn't started. Keep 20 °C and the look-ahead of 720. Feed 6 and 3.6 kg, and then only
  `advance`.
- Right: the round's waste peaks within 12 hours, so the fed tanks stay within their feeding limits.
  README.md says "Twelve hours covers its peak at 20 °C", and warns only of cold water. The header
  says the same of `look_ahead_minutes`. Either that has to hold, or the advice has to change.
- Got: 2.4 and 1.8 kg are served. The fry's nitrite passes its feeding limit of 0.8 after 13 hours,
  and peaks at 1.94 after 38. With a look-ahead of three days, they get 0.8 and 0.48 kg, and it peaks
  at 0.58.
- That's short of the demo's danger limit of 3. But on a farm that gives its feeding limits as both
  sets, as NOTES.md allows, the same round takes two tanks that were safe for a week into danger
  after 763 and 773 minutes.
- The peak is late with a stronger filter too. It comes after 17 hours if both stages have 700.

**4. Tanks with the same limits don't share a weak filter evenly if their sizes differ.**
- Input: plan tank 2 with the same fish as tank 0, which is 200 of 3,000 g, in 100,000 liters at 500
  a minute. Plan the filter's capacity for nitrite at 100. Feed 4, 0 and 4 kg.
- Right: 2.8 kg each. NOTES.md says that tanks with the same limits share a weak filter evenly, and
  the same farm serves 2.8, 0 and 2.8 in full. It serves tank 0's 4 kg in full when that's the only
  meal, so the shared filter is all that holds it back.
- Got: 2 kg for tank 0, trimmed for nitrite, and all 4 kg for tank 2. Asked for 1, 0 and 6, it cuts
  the 1 to 0.6 and serves all of the 6. Over a week of three rounds of 4, 0 and 4 a day, they get 5.4
  and 8.0 kg.
- This isn't bug 1, since the meal that makes the nitrite is served.

### For the owner to decide
README.md or NOTES.md names each of these, and the first review didn't list them.
- **Fish with stricter limits can starve for months while the others eat.** Run the demo for 120 days
  in place of 30. The fry get nothing after day 31: 268 meals in a row are withheld for nitrate. The
  other tanks are served 2,351 kg meanwhile, which keeps it between the fry's feeding limit of 150
  and their own of 200. Fry that don't eat never grow into the looser limits.
- **A power cut's minutes count on the aerators.** Plan tank 0 with an aeration of 3, and stop every
  pump, which the header calls a power cut. It's told the whole horizon of 1,440. If its blower is on
  the mains, it has 135. Only a real `set_aeration` to 0 shows that.
- **A second probe's call wipes out the first's alarm.** Measure 2.5 mg/L of oxygen in tank 0, and it
  has 0 minutes. Measure 9 in another call in the same minute, and it has 135 and is fed in full. The
  worst counts only within one list.
- **An impossible reading is believed.** A probe that's set to percent gives 95 for tank 0's oxygen.
  That's taken as mg/L, and a power cut leaves it 2,083 minutes, where 9 mg/L gives 135.
- **A dead filter can't be reported if `max_g_per_day` is set high, to mean no limit.** With a million,
  a measured capacity of 0 is kept as 2,000, which is more than the demo starts with. A round of 6 and
  3.6 kg is then served in full, where the demo's own maximum gives 1.8 and 1.08.
- **A horizon of `INT64_MAX` is slow on a large farm,** though README.md offers it. Asking about one
  pump of 1,000, each with its own tank, took 51 seconds.

### What else I tried, and found nothing in
- The ticket's seven cases, which all give its answers.
- 6,000 drawn farms, each with its tanks in reverse order, at 64 times the size, with more air, and
  asked again for just what it offered. Order changed nothing, air cost no minutes, and no meal added
  any. Size changed a meal on two farms, by one cut and under 10 g.
- 4,000 runs of 60 moves, deliveries, harvests, meals, waits and changes of conditions, on four
  threads, with the plan overwritten after `new`. The fish's total weight always matched the feed.
  Splitting the time, and measuring every value at what it read, changed no oxygen and nothing in the
  books. Helgrind and valgrind passed a few.
- 2,000 mixes of fish whose mean weight is exactly a row's edge, and ten years of feeding.
- A round for 1,000 tanks with one in trouble. It took 1.7 seconds, even with a table of 40 rows, and
  21 with a week's look-ahead.
- The demo as C99 and C2x, static, and with `-ffast-math` or sanitizers, and the header as C++.

The generated header lists `Farm`'s 15 `every method` claims as "not proved". That looks like the
toolchain's slip: in a scratch copy where I broke one of them, `stet prove` refused it.
