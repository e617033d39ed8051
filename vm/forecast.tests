// Returns how many forecasts are made in 100,000 reads.
fn forecasts_made(actual: fn(Int) -> Place, expected: fn(Int) -> Place) -> Int {
  var forecast = Forecast(), made = 0
  for number in 0..100_000 {
    if forecast.note_read(actual(number)) or not forecast.restart() { continue }
    made += 1
    for ahead in 1..=20 { forecast.add(expected(number + ahead)) }
  }

  made
}

test "forecasts go on while they help, and become rare when they don't" {
  expect forecasts_made(n => n * 7919, n => n * 7919) > 4000
  expect forecasts_made(n => n * 7919, _ => 0) < 100
  expect forecasts_made(n => n, n => n) < 100
}
