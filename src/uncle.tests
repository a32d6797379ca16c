import ./advice
import ./helpers { ring_of }
import ./levels { Level }
import ./ring { Friend }

test "he fills the last hungry friend when he can" {
  var foresight = Foresight.new()
  ring = ring_of([0, 2, 2, 2, 0], [1, 0, 0, 0, 0])
  chosen = plan(edit foresight, ring)
  expect chosen.favorite == :uncle
  expect all_moves.all(move => play(ring, chosen.serving, move).winner == :uncle)
}

test "he knows that each starting ring is yours to lose" {
  var foresight = Foresight.new()
  expect plan(edit foresight, each(Level.all).ring()).favorite == :you
}

// This can be reached in Closing Time. Any nudge wins, and no swap does.
test "when he's cornered, he leaves one winning nudge and not two" {
  var foresight = Foresight.new()
  friends = [
    Friend { person: :zoya, appetite: 0, chewing: 1 },
    Friend { person: :dadi, appetite: 0, chewing: 1 },
    Friend { person: :farhan, appetite: 0, chewing: 1 },
    Friend { person: :meera, appetite: 0, chewing: 1 },
    Friend { person: :chintu, appetite: 1, chewing: 1 },
  ]

  // Both in Meera's bowl, or both in Chintu's, would fill him after four swaps of the five.
  expect plan(edit foresight, Ring { friends }).serving == Serving { first: 3, second: 3 }
}

// Any nudge wins here too. After most swaps, the puris feed the friend at their bowl and the next.
test "of servings that leave you as many wins, he takes the one that fills people most" {
  var foresight = Foresight.new()
  ring = ring_of([1; 5], [0, 0, 2, 2, 0])
  expect plan(edit foresight, ring).serving == Serving { first: 2, second: 2 }
}

test "when nobody would eat whatever he did, he takes the lowest bowl" {
  var foresight = Foresight.new()
  expect plan(edit foresight, ring_of([2; 5])).serving == Serving { first: 0, second: 0 }
}

// Follows every line of play. One may come back to a ring that it has been through, as when you
// keep swapping the last hungry friend out of reach, but only if you could be winning instead.
fn explore(
  edit foresight: Foresight,
  ring: Ring,
  edit is_finished: Map<Ring, Bool>,
  edit winners: Set<Side>,
  edit lost: Set<Ring>,
) {
  if is_finished.get(ring) is some(finished) {
    expect finished or foresight.wins(:you, ring, advice.reach)
    return
  }

  is_finished[ring] = false
  serving = plan(edit foresight, ring).serving
  hint = advice.advise(edit foresight, ring, serving)
  expect hint is not :unclear
  if hint is :too_late | :slow_loss { lost.add(ring) }

  // He can't always see the end, but no other serving would have saved a game that you can win.
  if hint is :winning(_, _) { expect foresight.wins(:you, ring, advice.reach) }

  for move in all_moves {
    turn = play(ring, serving, move)
    if turn.winner is some(winner) {
      winners.add(winner)
    } else {
      explore(edit foresight, turn.ring, edit is_finished, edit winners, edit lost)
    }

    // On these rings he never lets a win slip, not even one that a hint says he may miss.
    if hint is :too_late | :slow_loss {
      expect if turn.winner is some(winner) { winner == :uncle } else { lost.has(turn.ring) }
    }
  }

  is_finished[ring] = true
}

test "no stalemates, a hint is never stumped or gives up too soon, and either side can win each ring" {
  set_time_limit(300s)
  var foresight = Foresight.new(), is_finished = Map<Ring, Bool>(), winners = Set<Side>()
  var lost = Set<Ring>()
  explore(edit foresight, each(Level.all).ring(), edit is_finished, edit winners, edit lost)
  expect winners.size == 2
}
