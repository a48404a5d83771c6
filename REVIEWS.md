# Reviews

## 2027-01-09, of fa5eec4
Two bugs. Both hold back feed or raise a false alarm, and neither puts fish in danger. Every case
was run from C, and starts from the demo's farm, newly opened.

### Bugs
**1. Good meals are cut to make room for a meal that's never served.**
- Input: plan tank 2 with 1,600 fish of 1,000 g, and no oxygen added at its inlet. Its water is good
  now, but is heading for 5 mg/L of oxygen, so it can take no feed. Feed 2, 1.2 and 16 kg.
- Right: 2 and 1.2 kg in full, and nothing for tank 2. That's what the same farm serves when it's
  asked for 2, 1.2 and 0. In the 12 hours after that round, tanks 0 and 1 peak at 0.23 mg/L of
  nitrite, against a limit of 0.8. NOTES.md cuts a meal until its tank stays within its limits, and
  the header says that a cause is "what more feed would have done".
- Got: 0.8 and 0.48 kg, each "trimmed for nitrite", and nothing for tank 2. So two healthy tanks lose
  60% of their meal, for a reason that isn't true, while tank 2 gets nothing either way.
- It doesn't take a large meal. With 6.4 kg for tank 2 they lose 10%, or 30% if the filter has half
  the demo's capacity.

**2. Water that's exactly at a limit is called beyond it, in some tanks that aren't whole liters.**
- Input: plan tank 0 with 16,384.1 liters. Measure 1.5 mg/L of ammonia there, which is its feeding
  limit, and ask for 0.1 kg. On a new farm, measure 5 mg/L of nitrite, which is its danger limit, and
  ask for the minutes without both pumps.
- Right: the meal in full, and 111 minutes, for oxygen, as with 16,384.2 liters. NOTES.md says that
  water exactly at a limit is within it. Both amounts are whole micrograms, so the rule that waste is
  rounded doesn't excuse it.
- Got: the tank reads 1.5000000000000002, and its meal is withheld for ammonia. It has 0 minutes, for
  nitrite. A plan that starts at 1.5 has its meal withheld too.
- It's common where sizes are converted. A tank of 5,000 US gallons (18,927.05892 liters) gets 0
  minutes for that nitrite, and 104 of the 200 sizes from 100 to 20,000 gallons, by hundreds, read
  above a measured 0.8. There the rounding to a microgram pushes it over, so the two rules disagree.

### For the owner to decide
README.md or NOTES.md names each of these gaps, and you've settled most of them. Each could still
hurt, so here is how much.
- **A restart overstates the minutes.** Two hours after meals of 4 and 2 kg, a power cut leaves tanks
  0 and 1 with 54 and 95 minutes. A farm that's rebuilt from their readings says 140 and 214.
- **A standing reading stays out of the forecast.** Measure 3.5 mg/L of oxygen in tank 0, to stand for
  60 minutes, and a power cut leaves it 11. Half an hour later it's told 102, though the reading still
  stands, and nobody has seen the water clear.
- **Fish can grow into danger under a standing reading.** Plan tank 1's fish at 199.9 g, and the larger
  fishes' danger limit for nitrite at 2. Feed them 2 kg, and measure 2.5 to stand for 600 minutes. An
  hour later they're told 600 minutes and no cause, and three hours after that, 0.
- **Mixed sizes lose the fry's limits.** Move 1,000 fry into tank 0. It's fed at 6.5 mg/L of oxygen,
  where they need 7, and at 3.5 it gets the whole horizon, where their danger limit is 4.
- **A meal is followed only for the look-ahead.** At 8 °C, with filter stages of 400 g a day and a
  danger limit of 2 for ammonia, a round of 6 and 3.6 kg is trimmed, and still endangers both tanks
  after 18 or 19 hours. A C plan that leaves out `look_ahead_minutes` gets 0, and so no look-ahead.
- **One tank in trouble can stop the others' meals.** Plan tank 0 with an aeration of 3, no oxygen at
  its inlet and 100 liters a minute, and turn its air off for 600 minutes. Tank 1 then gets none of
  its 1.2 kg.
- **The minutes are rough where water only just reaches a limit.** Of 9,000 forecasts on drawn farms,
  13 were more than two minutes longer than a finely stepped model's. The worst was the whole horizon
  of 1,440 against 152, as the oxygen bottomed out at 3.005 mg/L and not 2.997. README.md said "one or
  two". If that margin matters, put it in the danger limits.
- **`sturgeon_describe` ends the process** if it's given a problem of kind 99.

### What else I tried, and found nothing in
- 3,000 drawn farms for a day each, with meals, changes of air and stopped pumps, against a model of
  my own that's stepped 100 times a minute. The largest differences were about 0.5 mg/L of oxygen and
  0.01 of ammonia or nitrite.
- 100,000 farms at the ends of every range, with 40 calls each, among them NaN and the ends of
  `int64_t`. There was no crash, and no reading was NaN or infinite. Valgrind passed 300 of them.
- Times for 1,000 tanks, with changes of air and with the oxygen used up. They match README.md's.
- A farm with no tanks, three rounds in one minute, and README.md's commands to build the demo.
