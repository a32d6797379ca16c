// How Uncle chooses where to serve.
import ./foresight { Foresight, is_forced, is_forced_after_move, is_forced_after_serving }
import ./ring { Ring }
import ./turn { Move, Serving, Side, all_moves, all_servings, play }

// How many turns he looks ahead, counting the one that he's serving for. The claims in this file
// spell out the 7 on purpose, so that changing this constant breaks them.
pub const sight = 7

// `favorite` is the side that he can see winning, if both play well.
pub data Plan { serving: Serving, favorite: Side? }

// Whether he does as well with `chosen` as with `other`, over this turn and `later` more.
spec fn is_as_good(ring: Ring, chosen: Serving, other: Serving, later: Int) -> Bool {
  misses_win = is_forced_after_serving(:uncle, ring, other, later)
    and not is_forced_after_serving(:uncle, ring, chosen, later)
  misses_escape = is_forced_after_serving(:you, ring, chosen, later)
    and not is_forced_after_serving(:you, ring, other, later)
  not misses_win and not misses_escape
}

// Whether the move wins as soon as any could, within his sight.
spec fn is_quick_win(ring: Ring, serving: Serving, move: Move) -> Bool {
  any later in 0..7 {  // 7 is `sight`
    is_forced_after_move(:you, ring, serving, move, later)
      and (later == 0 or not is_forced_after_serving(:you, ring, serving, later - 1))
  }
}

// Counts moves as the player does, for whom two puris in one bowl make one nudge.
spec fn quick_wins(ring: Ring, serving: Serving, moves: [Move]) -> Int {
  moves.count(
    move => is_quick_win(ring, serving, move)
      and not (move == :nudge(:second) and serving.first == serving.second)
  )
}

// How hungry the friends are after the turn, added up over these moves.
spec fn hunger_left(ring: Ring, serving: Serving, moves: [Move]) -> Int {
  moves.sum(move => play(ring, serving, move).ring.friends.sum(friend => friend.appetite))
}

// Of equally good servings, he takes the one for which this is least.
spec fn rank(ring: Ring, serving: Serving) -> (Int, Int, Int, Int) {
  (
    quick_wins(ring, serving, all_moves),
    hunger_left(ring, serving, all_moves),
    serving.first,
    serving.second,
  )
}

// Whether no serving is better, and none that's as good ranks before it. No two servings rank the
// same, so the ring alone settles which one this is.
pub spec fn is_his_choice(ring: Ring, chosen: Serving) -> Bool {
  opaque

  // Each 7 is `sight`.
  every other: Serving {
    is_no_worse = every later in 0..7 { is_as_good(ring, chosen, other, later) }
    is_no_better = every later in 0..7 { is_as_good(ring, other, chosen, later) }
    is_no_worse and if is_no_better { rank(ring, chosen) <= rank(ring, other) }
  }
}

// Whether he wins this turn or within `later` more, however you play, when he serves as he really
// does. That's more than being able to force a win, since he may not see it.
pub spec fn really_wins(ring: Ring, serving: Serving, later: Int) -> Bool {
  decreases max(later, 0)

  every move: Move {
    turn = play(ring, serving, move)
    if turn.winner is some(winner) {
      winner == :uncle
    } else {
      later > 0 and every reply: Serving {
        if is_his_choice(turn.ring, reply) { really_wins(turn.ring, reply, later - 1) }
      }
    }
  }
}

// A forced win that's within his sight when he next serves stays there, so he never lets it slip.
pub proof fn takes_a_win_in_sight(ring: Ring, serving: Serving, later: Int) {
  require 0 <= later <= sight

  claim if is_forced_after_serving(:uncle, ring, serving, later) {
    really_wins(ring, serving, later)
  }

  decreases later

  if later > 0 {
    prove every move: Move, reply: Serving {
      next = play(ring, serving, move).ring
      if is_forced(:uncle, next, later) and is_his_choice(next, reply) {
        really_wins(next, reply, later - 1)
      }
    } by {
      next = play(ring, serving, move).ring
      takes_a_win_in_sight(next, reply, later - 1)
    }
  }
}

// He wins as soon as he can, and otherwise holds you off for as long as he can.
pub fn plan(edit foresight: Foresight, ring: Ring) -> Plan {
  // Each 7 is `sight`.
  claim every later in 0..7 {
    every other: Serving { is_as_good(ring, result.serving, other, later) }
  }

  claim is_his_choice(ring, result.serving)
  claim (result.favorite == :you) == is_forced(:you, ring, 7)
  claim (result.favorite == :uncle) == is_forced(:uncle, ring, 7)

  var safe = all_servings
  for later in 0..sight {
    invariant not safe.is_empty() and are_the_safe_ones(ring, safe, later)

    winning = foresight.servings_that_win(ring, safe, u8(later))
    if not winning.is_empty() {
      // After a serving that wins for him, you have no win at all, quick or slow.
      prove every chosen in winning {
        every sooner in 0..sight { not is_forced_after_serving(:you, ring, chosen, sooner) }
      }

      serving = trickiest(edit foresight, ring, winning, u8(later))
      return Plan { serving, favorite: :uncle }
    }

    still_safe = foresight.servings_that_hold_you_off(ring, safe, u8(later))
    if still_safe.is_empty() {
      serving = trickiest(edit foresight, ring, safe, u8(later))
      return Plan { serving, favorite: :you }
    }

    safe = still_safe
  }

  serving = trickiest(edit foresight, ring, safe, sight - 1)
  Plan { serving, favorite: none }
}

// Of servings that are equally good, picks the one that leaves you the fewest winning replies, then
// the one that does the most to fill people up, and then the one with the lowest bowls.
fn trickiest(edit foresight: Foresight, ring: Ring, servings: [Serving], later: u8) -> Serving {
  require not servings.is_empty()
  proved require every serving in servings { shows_quick_wins(ring, serving, later) }
  claim servings.has(result)
  claim every other in servings { rank(ring, result) <= rank(ring, other) }

  var scores = List<(Int, Int, Int, Int)>()
  for serving in servings { scores.push(score(edit foresight, ring, serving, later)) }
  servings[scores.find_min_by(one => one) else panic("there is a score for each serving")]
}

fn score(
  edit foresight: Foresight,
  ring: Ring,
  serving: Serving,
  later: u8,
) -> (Int, Int, Int, Int) {
  proved require shows_quick_wins(ring, serving, later)
  claim result == rank(ring, serving)

  var winning_replies = 0, appetite_left = 0
  for at, move in all_moves {
    // So far, it has counted the quick wins among the moves that have been tried,
    invariant winning_replies == quick_wins(ring, serving, all_moves[..at])

    // and added up the hunger that those moves leave.
    invariant appetite_left == hunger_left(ring, serving, all_moves[..at])

    // Two puris in one bowl make the same nudge, which is only one way to win.
    is_repeat = move == :nudge(:second) and serving.first == serving.second
    if not is_repeat and foresight.wins_after_move(:you, ring, serving, move, later) {
      winning_replies += 1
    }

    appetite_left += play(ring, serving, move).ring.friends.sum(friend => Int(friend.appetite))
  }

  (winning_replies, appetite_left, serving.first, serving.second)
}

// Whether looking `later` turns ahead finds just the quick wins.
spec fn shows_quick_wins(ring: Ring, serving: Serving, later: Int) -> Bool {
  every move: Move {
    is_quick_win(ring, serving, move) == is_forced_after_move(:you, ring, serving, move, later)
  }
}

// Whether `safe` has just the servings after which neither side can force a win within `turns`,
// while all the others let you.
spec fn are_the_safe_ones(ring: Ring, safe: [Serving], turns: Int) -> Bool {
  every serving: Serving {
    if turns <= 0 {
      safe.has(serving)
    } else {
      safe.has(serving) != is_forced_after_serving(:you, ring, serving, turns - 1)
        and not is_forced_after_serving(:uncle, ring, serving, turns - 1)
    }
  }
}
