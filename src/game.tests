import ./helpers { ring_of }
import ./levels { Level }

test "the puri that wasn't nudged is still in its bowl when you win" {
  var game = Game.new(ring_of([1, 1, 1, 1, 1]))
  game.serve(Serving { first: 1, second: 3 })
  expect game.stage.puris_in(1) == 1 and game.stage.puris_in(3) == 1

  _ = game.make_move(:nudge(:second))
  expect game.stage == :over(:you, 1)
  expect game.served == 2 and game.eaten.sum() == 0 and game.stage.puris_for_uncle() == 1
}

test "each appetite falls by what that friend is said to have eaten" (
  level: Level,
  turns: List<(Serving, Move)>,
) {
  var game = Game.new(level.ring())
  for (serving, move) in turns {
    if game.stage is :over(_, _) { return }
    game.serve(serving)
    _ = game.make_move(move)

    for start in level.ring().friends {
      now = game.ring.friends.first_where(friend => friend.person == start.person)
      expect now?.appetite == u8(max(Int(start.appetite) - game.eaten_by(start.person), 0))
    }

    expect game.ring.friends.sum(friend => game.eaten_by(friend.person)) == game.eaten.sum()
  }
}
