import ./helpers { ring_of }

test "no two people share a first letter, so that is enough to name one" {
  expect Set.of(Person.all.map(person => person.name[0])).size == Person.all.size
}

test "an empty mouth eats the puri in its own bowl" {
  var ring = ring_of([0, 0, 0, 0, 0])
  expect ring.send(2) == Trip { bowl: 2, waves: 0 }
  expect ring == ring_of([0, 0, 3, 0, 0], [2, 2, 1, 2, 2])
}

test "friends who are chewing wave it on, past the last place to the first" {
  var ring = ring_of([1, 0, 0, 4, 1])
  expect ring.send(3) == Trip { bowl: 3, waves: 3 }
  expect ring == ring_of([1, 2, 0, 4, 1], [2, 1, 2, 2, 2])
}

test "a full friend with an empty mouth still eats" {
  var ring = ring_of([0, 0, 0, 0, 0], [2, 2, 2, 0, 2])
  expect ring.send(3).eaten_at() == 3
  expect ring == ring_of([0, 0, 0, 4, 0], [2, 2, 2, 0, 2])
}

test "with every mouth busy, it goes back to Uncle from any bowl" {
  var ring = ring_of([1, 1, 2, 3, 1])
  expect ring.send(each(0..5)).eaten_at() is none
  expect ring == ring_of([1, 1, 2, 3, 1])
}
