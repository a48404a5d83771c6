import /tests/helpers { kilogram }

const mild = Climate(20.0, 7.0)
const pellets = Diet { protein_percent: 45.0, conversion_ratio: 1.25 }

// Feeds a kilogram to 100 fish of 1 kg, and returns what they do in each minute of a fortnight.
fn after_a_meal(climate: Climate) -> (Stock, List<Metabolism>) {
  var stock = Stock(100, 1000.0), minutes = List<Metabolism>()
  stock.eat(kilogram)
  for _ in 0..14 * 1440 { minutes.push(stock.live(pellets, climate)) }
  (stock, minutes)
}

test "ammonia and breathing peak hours after a meal, and later in cold water" {
  (celsius, peak) = each((20.0, 240), (10.0, 480))
  (_, minutes) = after_a_meal(Climate(celsius, 7.0))
  expect minutes[0].ammonia == 0
  expect minutes.find_max_by(minute => minute.ammonia) is some(at) and (at - peak).abs() <= 2
  expect minutes.find_max_by(minute => minute.oxygen_mg) is some(at) and (at - peak).abs() <= 10
}

test "a whole meal ends up as growth and ammonia" {
  (stock, minutes) = after_a_meal(mild)
  expect stock.undigested() == 0 and minutes.sum(minute => minute.digested) == kilogram
  expect stock.grams_each.is_near(1008.0, 1e-6)
  expect grams(minutes.sum(minute => minute.ammonia)).is_near(41.4, 0.001)
}

test "gram for gram, small fish breathe more than large ones" {
  var fry = Stock(1000, 1.0), adult = Stock(1, 1000.0)
  expect (adult.live(pellets, mild).oxygen_mg * 60.0).is_near(110.0, 1e-9)
  expect (fry.live(pellets, mild).oxygen_mg * 60.0).is_near(438.0, 1.0)
}

test "an empty tank does nothing" {
  var stock = Stock {}
  expect stock.live(pellets, mild) == Metabolism {} and stock == Stock {}
}

test "netted fish carry on digesting from where they were" {
  var stock = Stock(100, 1000.0)
  stock.eat(kilogram)
  for _ in 0..100 { _ = stock.live(pellets, mild) }

  var untouched = copy stock, netted = stock.net(25)
  whole = untouched.live(pellets, mild).digested
  expect (4 * netted.live(pellets, mild).digested - whole).abs() <= 4
}

test "netting fish and putting them back changes nothing" (stock: Stock, count: Count) {
  if count > stock.count or not 0.001 <= stock.grams_each <= 1e7 or stock.count == 0 { return }

  var changed = copy stock
  netted = changed.net(count)
  changed.join(netted)
  expect changed == stock
}
