import ./helpers { bowls_on, ring_of }
import ./ring { Friend, Person, Ring }
import ./turn { Move, Puri, Serving, all_servings }

test "the board shows bowls, appetites and chewing" {
  var game = Game.new(ring_of([0, 2, 0, 0, 0], [2, 3, 1, 1, 4]))
  game.serve(Serving { first: 1, second: 4 })
  _ = game.make_move(:swap(2))
  game.serve(Serving { first: 3, second: 3 })
  expect draw(game).join("\n") + "\n" == expected_board
}

const expected_board: Str = embed "golden/board.txt"

fn after_one_turn(ring: Ring, serving: Serving, move: Move) -> List<Text> {
  var game = Game.new(ring)
  game.serve(serving)
  _ = game.make_move(move)
  draw(game)
}

const you_won: Str = embed "golden/you_won.txt"
const uncle_won: Str = embed "golden/uncle_won.txt"

test "when you've won, Uncle has one puri and the other is still in its bowl" {
  board = after_one_turn(ring_of([1; 5]), Serving { first: 1, second: 3 }, :nudge(:second))
  expect board == you_won.lines().map(line => Text(line))
}

test "when Uncle has won, he has had none and the other puri is still in its bowl" {
  ring = ring_of([0; 5], [1, 0, 0, 0, 0])
  board = after_one_turn(ring, Serving { first: 0, second: 4 }, :swap(2))
  expect board == uncle_won.lines().map(line => Text(line))
}

test "a leftover puri is drawn in whichever bowl it was served in" {
  serving = each(all_servings)
  nudged = each(Puri.all)
  var expected = List.filled(5, 0)
  expected[if nudged == :first { serving.second } else { serving.first }] = 1
  expect bowls_on(after_one_turn(ring_of([1; 5]), serving, :nudge(nudged))) == expected
}

test "the bowls are empty when the second puri ends the game" {
  serving = Serving { first: 0, second: 0 }
  won = after_one_turn(ring_of([0, 2, 2, 2, 2]), serving, :swap(2))
  expect bowls_on(won) == [0, 0, 0, 0, 0]
  expect won.last() == "Puris: 2 served = 1 eaten by friends + 0 in bowls + 1 for Uncle"

  lost = after_one_turn(ring_of([0; 5], [1, 1, 0, 0, 0]), serving, :swap(2))
  expect bowls_on(lost) == [0, 0, 0, 0, 0]
  expect lost.last() == "Puris: 2 served = 2 eaten by friends + 0 in bowls + 0 for Uncle"
}

fn picture(ring: Ring, serving: Serving) -> List<Text> {
  var game = Game.new(ring)
  game.serve(serving)
  draw(game)
}

test "nothing is hidden: any change to a friend or the serving changes the picture" (
  ring: Ring,
  serving: Serving,
  other_serving: Serving,
  place: Place,
  other: Friend,
) {
  expect (picture(ring, other_serving) == picture(ring, serving)) == (other_serving == serving)

  friend = ring.friends[place]
  for changed in [
    Friend { ..friend, person: other.person },
    Friend { ..friend, appetite: other.appetite },
    Friend { ..friend, chewing: other.chewing },
  ] {
    var changed_ring = ring
    changed_ring.friends[place] = changed
    expect (picture(changed_ring, serving) == picture(ring, serving)) == (changed == friend)
  }
}

test "the widest board fits in 80 columns" {
  friend = Friend { person: each(Person.all), appetite: 4, chewing: 5 }
  lines = picture(Ring { friends: [friend; 5] }, Serving { first: 0, second: 0 })
  expect lines.all(line => line.size < 80)
}
