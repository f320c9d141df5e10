import ./samples { cellar, pantry }

test "a heap gives out each of its grains once" {
  var sugar = Sugar()
  sugar.spill(1, pantry)
  for _ in 0..full_heap { expect sugar.pick_up(pantry) }
  expect not sugar.pick_up(pantry)
  sugar.deliver()
  expect (sugar.carried, sugar.delivered) == (full_heap - 1, 1)
}

test "a heap that has been moved is found only in its new room" {
  var sugar = Sugar()
  sugar.spill(2, pantry)
  sugar.move(2, cellar)
  expect [pantry, cellar, nest].map(room => sugar.heap_in(room)) == [none, 2, none]
}
