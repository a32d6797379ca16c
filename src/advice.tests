import ./helpers { ring_of }
import ./levels { Level }
import ./par { max_par }
import ./turn { play }

test "following the hints wins in par, wherever he serves" (
  level: Level,
  servings: [Serving; max_par],
) {
  set_time_limit(120s)
  var foresight = Foresight.new(), ring = level.ring()
  for serving in servings[..level.par] {
    :winning(move, _) = advise(edit foresight, ring, serving) else panic("the win was lost")
    turn = play(ring, serving, move)
    if turn.winner is some(winner) {
      expect winner == :you
      return
    }

    ring = turn.ring
  }

  panic("it took more than par")
}

test "a hint says so when it's too late" {
  var foresight = Foresight.new()
  lost = ring_of([0, 2, 2, 2, 0], [1, 0, 0, 0, 0])
  expect advise(edit foresight, lost, Serving { first: 4, second: 4 }) == :too_late
}
