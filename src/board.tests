import ./helpers { ring_of }
import ./ring { Friend, Person, Ring }
import ./turn { Serving }

test "the board shows bowls, appetites and chewing" {
  var game = Game.new(ring_of([0, 2, 0, 0, 0], [2, 3, 1, 1, 4]))
  game.serve(Serving { first: 1, second: 4 })
  _ = game.make_move(:swap(2))
  game.serve(Serving { first: 3, second: 3 })
  expect draw(game).join("\n") + "\n" == expected_board
}

const expected_board: Str = embed "golden/board.txt"

fn picture(ring: Ring, serving: Serving) -> List<Text> {
  var game = Game.new(ring)
  game.serve(serving)
  draw(game)
}

test "nothing is hidden: any change to a friend or the serving changes the picture" (
  ring: Ring,
  serving: Serving,
  other_serving: Serving,
  place: Place,
  other: Friend,
) {
  expect (picture(ring, other_serving) == picture(ring, serving)) == (other_serving == serving)

  friend = ring.friends[place]
  for changed in [
    Friend { ..friend, person: other.person },
    Friend { ..friend, appetite: other.appetite },
    Friend { ..friend, chewing: other.chewing },
  ] {
    var changed_ring = ring
    changed_ring.friends[place] = changed
    expect (picture(changed_ring, serving) == picture(ring, serving)) == (changed == friend)
  }
}

test "the widest board fits in 80 columns" {
  friend = Friend { person: each(Person.all), appetite: 4, chewing: 5 }
  lines = picture(Ring { friends: [friend; 5] }, Serving { first: 0, second: 0 })
  expect lines.all(line => line.size < 80)
}
