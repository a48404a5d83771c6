// The fish in one tank: how they digest, breathe and grow.

import ./amounts { Micrograms, grams, max_micrograms, milligrams, portion, up_to }
import ./climate { Climate }

// The feed that the whole farm uses.
pub data Diet {
  // The feed's protein, by weight. More protein means more ammonia.
  protein_percent: F64,
  // The grams of feed that make a gram of fish.
  conversion_ratio: F64,
}

// Feed passes through two stages, each of which holds it this long on average at 20 °C. So a meal
// has no effect at first, and its greatest effect this long afterward.
const stage_minutes = 240.0

// A fasting fish of 1 kg uses 110 mg an hour at 20 °C. Gram for gram, smaller fish use more.
const resting_oxygen_mg_per_minute = 110.0 / 60.0
const size_exponent = 0.8

// These are by weight, and are Timmons and Ebeling's figures for recirculating farms.
const oxygen_per_feed = 0.25
const ammonia_per_protein = 0.092

pub const max_fish = 1_000_000_000_000

pub type Count = Int where 0 <= it <= max_fish

pub type Stock {
  pub readonly count: Count = 0,
  // This is their mean weight.
  pub readonly grams_each: F64 = 0.0,
  stomach: Micrograms = 0,
  intestine: Micrograms = 0,
}
  claim @stomach + @intestine <= max_micrograms
  // Feed is only ever inside fish.
  claim if @count == 0 { @stomach + @intestine == 0 }

// Returns fish that haven't eaten.
pub fn Stock.new(count: Count, grams_each: F64) -> Stock { Stock { count, grams_each } }

pub fn Stock.undigested(self) -> Micrograms { @stomach + @intestine }

// Returns how much more the fish could hold, if a full gut is this percentage of their weight.
pub fn Stock.appetite(self, full_gut_percent: F64) -> Micrograms {
  full = up_to(max_micrograms, F64(@count) * @grams_each * 1e6 * full_gut_percent / 100.0)
  max(full - @undigested(), 0)
}

pub fn Stock.eat(edit self, meal: Micrograms) {
  proved require @undigested() + meal <= max_micrograms
  proved require meal == 0 or @count > 0

  @stomach += meal
}

// Replaces their mean weight. Their feed stays, even if it's now more than a full gut.
pub fn Stock.weigh(edit self, grams_each: F64) { @grams_each = grams_each }

// Nets some of the fish, which take their share of the undigested feed.
pub fn Stock.net(edit self, count: Count) -> Stock {
  proved require count <= @count

  claim result.count == count and @count == old @count - count
  claim @undigested() + result.undigested() == old @undigested()
  claim result.undigested() == share_of(old @undigested(), count, old @count)

  if count == 0 { return Stock {} }

  feed = @undigested().mul_div(count, @count, :floor) else never
  stomach = @stomach.mul_div(count, @count, :floor) else never
  netted = Stock { count, grams_each: @grams_each, stomach, intestine: feed - stomach }

  @count -= count
  @stomach -= netted.stomach
  @intestine -= netted.intestine
  if @count == 0 { @grams_each = 0.0 }
  netted
}

// The feed that's in `part` of the fish out of `whole`, rounded down to a microgram.
pub spec fn share_of(feed: Int, part: Int, whole: Int) -> Int {
  if whole <= 0 { 0 } else { feed * part / whole }
}

// Puts other fish in with these.
pub fn Stock.join(edit self, other: Stock) {
  proved require @count + other.count <= max_fish
  proved require @undigested() + other.undigested() <= max_micrograms

  if other.count == 0 { return }

  @count += other.count
  @stomach += other.stomach
  @intestine += other.intestine

  // In this form, fish of one size keep exactly that size, and so stay in their row of the table.
  @grams_each += (other.grams_each - @grams_each) * (F64(other.count) / F64(@count))
}

// What some fish did in one minute.
pub data Metabolism { digested: Micrograms = 0, ammonia: Micrograms = 0, oxygen_mg: F64 = 0.0 }

// Steps the fish by a minute.
pub fn Stock.live(edit self, diet: Diet, climate: Climate) -> Metabolism {
  claim @count == old @count
  claim @undigested() + result.digested == old @undigested()
  claim result.ammonia <= result.digested

  if @count == 0 { return Metabolism {} }

  digested = passed_on(@intestine, climate)
  swallowed = passed_on(@stomach, climate)
  @stomach -= swallowed
  @intestine += swallowed - digested
  @grams_each += grams(digested) / diet.conversion_ratio / F64(@count)

  Metabolism {
    digested,
    ammonia: portion(digested, diet.protein_percent / 100.0 * ammonia_per_protein),
    oxygen_mg: @resting_oxygen_mg(climate) + milligrams(digested) * oxygen_per_feed,
  }
}

// Returns the feed that leaves a stage in a minute. It's rounded up, so that the stage does empty.
fn passed_on(held: Micrograms, climate: Climate) -> Micrograms {
  up_to(held, (F64(held) * climate.fish_pace / stage_minutes).ceil())
}

fn Stock.resting_oxygen_mg(self, climate: Climate) -> F64 {
  size_factor = (@grams_each / 1000.0).pow(size_exponent)
  F64(@count) * resting_oxygen_mg_per_minute * size_factor * climate.fish_pace
}
