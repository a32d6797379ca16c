// These cover what needs no search. test/deals.sh plays every deal, for its length and its trap.
import codec
import sha256
import ./levels { Level }
import ./ring { Person, Ring }

fn hundred(moves: Length) -> List<Ring> {
  List.filled_by(100, at => Deal { moves, number: at + 1 }.recipe().ring)
}

fn turned(ring: Ring, steps: Int) -> Ring {
  var friends = ring.friends
  for place in 0..5 { friends[place] = ring.friends[(place + steps) % 5] }
  Ring { friends }
}

test "no two deals are alike, even turned round the cart, and none is a numbered ring" {
  var rings = Level.all.map(level => level.ring())
  for moves in 3..=7 { rings.append(hundred(moves)) }
  expect Set.of(rings.flat_map(ring => List.filled_by(5, steps => turned(ring, steps)))).size
    == 505 * 5
}

test "each hundred uses all seven friends" {
  people = hundred(each(3..=7)).flat_map(ring => ring.friends.map(friend => friend.person))
  expect Set.of(people) == Set.of(Person.all)
}

test "every deal's recipe gives it back" {
  for ring in hundred(each(3..=7)) {
    expect recipe.read(recipe.spell(ring).words().list()[1..]).ring == ring
  }
}

test "the deals are the ones that players have already shared" {
  var recipes = ""
  for moves in 3..=7 {
    for ring in hundred(moves) { recipes.add("{recipe.spell(ring)}\n") }
  }

  expect codec.hex(sha256.sha256(recipes))
    == "f81a85a366d48f111758d1c6bd407cc69dd57a9a93c96f17d336a392e392a578"
}

test "the deal after 100 is 1, of the same length" {
  expect Deal { moves: 5, number: 99 }.next() == Deal { moves: 5, number: 100 }
  expect Deal { moves: 5, number: 100 }.next() == Deal { moves: 5, number: 1 }
}
