import ./helpers { ring_of }

test "with every mouth busy, you win in one turn" {
  var foresight = Foresight.new()
  ring = ring_of([1, 1, 1, 1, 1])
  expect foresight.wins(:you, ring, 1)
  expect not foresight.wins(:you, ring, 0)
  expect not foresight.wins(:uncle, ring, 3)
}

test "five empty mouths can't all be busy within two turns" {
  var foresight = Foresight.new()
  expect not foresight.wins(:you, ring_of([0, 0, 0, 0, 0]), 2)
}

test "Uncle fills the last hungry friend when no swap gets them away" {
  var foresight = Foresight.new()
  expect foresight.wins(:uncle, ring_of([0, 2, 2, 2, 0], [1, 0, 0, 0, 0]), 1)
  expect not foresight.wins(:uncle, ring_of([0, 0, 0, 0, 0], [1, 0, 0, 0, 0]), 1)
}

test "it forgets only when it has too many answers, and then finds the same ones" {
  var foresight = Foresight.new()
  ring = ring_of([1, 0, 2, 0, 3])
  answer = foresight.wins(:you, ring, 3)
  known = copy foresight.answers
  foresight.make_room(known.size)
  expect foresight.answers == known
  foresight.make_room(known.size - 1)
  expect foresight.answers.is_empty()
  expect foresight.wins(:you, ring, 3) == answer and foresight.answers == known
}
