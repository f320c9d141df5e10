fn open_nights(results: Results) -> List<Int> {
  List.filled_by(7, k => k + 1).filter(number => results.is_open(number))
}

test "699 loses night 1, 700 wins it and opens night 2, and a later 576 changes nothing" {
  var results = Results()
  expect results.record(1, 699)
    == Outcome { number: 1, delivered: 699, is_won: false, is_new_best: true }
  expect results.best(1) == 699 and open_nights(results) == [1]
  expect results.record(1, 700)
    == Outcome { number: 1, delivered: 700, is_won: true, is_new_best: true }
  expect results.record(1, 576)
    == Outcome { number: 1, delivered: 576, is_won: false, is_new_best: false }
  expect results.best(1) == 700 and open_nights(results) == [1, 2]
}

test "a first result is a best even if it's 0, and a tie isn't a new one" {
  var results = Results()
  expect results.record(1, 0).is_new_best and results.best(1) == 0
  expect not results.record(1, 0).is_new_best
}

test "however much night 1 delivers, it only opens night 2" {
  var results = Results()
  _ = results.record(1, 5000)
  expect open_nights(results) == [1, 2]
}

test "merging keeps the better of each night's results" {
  var mine = Results(), theirs = Results()
  for (number, delivered) in [(1, 900), (2, 100)] { _ = mine.record(number, delivered) }
  for (number, delivered) in [(1, 700), (2, 850), (3, 5)] { _ = theirs.record(number, delivered) }
  mine.merge(theirs)
  expect mine.bests == [900, 850, 5, none, none, none, none]
}

test "results are read back as they were saved, and text that makes no sense isn't read" {
  var results = Results()
  _ = results.record(1, 700)
  saved = `{"bests":[700,null,null,null,null,null,null]}`
  expect json.encode(results) == saved and json.try_decode<Results>(saved) == results
  for text in [
    "",
    "\{}",
    `{"bests":[700]}`,
    saved.replace("700", "-1"),
    saved.replace("700", "7.5"),
  ] {
    expect json.try_decode<Results>(text) is none
  }
}
