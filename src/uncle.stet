// How Uncle chooses where to serve.
import ./foresight { Foresight, is_forced_after_serving }
import ./ring { Ring }
import ./turn { Serving, Side, all_moves, all_servings, play }

// How many turns he looks ahead, counting the one that he's serving for.
pub const sight = 7

// `favorite` is the side that he can see winning, if both play well.
pub data Plan { serving: Serving, favorite: Side? }

// Whether he does as well with `chosen` as with `other`, over this turn and `later` more.
spec fn is_as_good(ring: Ring, chosen: Serving, other: Serving, later: Int) -> Bool {
  misses_win = is_forced_after_serving(:uncle, ring, other, later)
    and not is_forced_after_serving(:uncle, ring, chosen, later)
  misses_escape = is_forced_after_serving(:you, ring, chosen, later)
    and not is_forced_after_serving(:you, ring, other, later)
  not misses_win and not misses_escape
}

// He wins as soon as he can, and otherwise holds you off for as long as he can.
pub fn plan(edit foresight: Foresight, ring: Ring) -> Plan {
  claim every later in 0..7 {
    every other: Serving { is_as_good(ring, result.serving, other, later) }
  }

  var safe = all_servings
  for later in 0..sight {
    invariant not safe.is_empty() and are_the_safe_ones(ring, safe, later)

    winning = sift(edit foresight, ring, safe, u8(later), :uncle, is_win: true)
    if not winning.is_empty() {
      serving = trickiest(edit foresight, ring, winning, u8(later))
      return Plan { serving, favorite: :uncle }
    }

    still_safe = sift(edit foresight, ring, safe, u8(later), :you, is_win: false)
    if still_safe.is_empty() {
      serving = trickiest(edit foresight, ring, safe, u8(later))
      return Plan { serving, favorite: :you }
    }

    safe = still_safe
  }

  serving = trickiest(edit foresight, ring, safe, sight - 1)
  Plan { serving, favorite: none }
}

// Keeps the servings after which `side` is sure to win, or else those after which it isn't.
fn sift(
  edit foresight: Foresight,
  ring: Ring,
  servings: [Serving],
  later: u8,
  side: Side,
  is_win: Bool,
) -> List<Serving> {
  claim every serving: Serving {
    result.has(serving)
      == (servings.has(serving) and is_forced_after_serving(side, ring, serving, later) == is_win)
  }

  var kept = List<Serving>()
  for serving in servings {
    if foresight.wins_after_serving(side, ring, serving, later) == is_win { kept.push(serving) }
  }

  kept
}

// Of servings that are equally good, picks the one that leaves you the fewest winning replies, and
// then the one that does the most to fill people up.
fn trickiest(edit foresight: Foresight, ring: Ring, servings: [Serving], later: u8) -> Serving {
  require not servings.is_empty()
  claim servings.has(result)

  var scores = List<(Int, Int)>()
  for serving in servings {
    var winning_replies = 0, appetite_left = 0
    for move in all_moves {
      // Two puris in one bowl make the same nudge, which is only one way to win.
      is_repeat = move == :nudge(:second) and serving.first == serving.second
      if not is_repeat and foresight.wins_after_move(:you, ring, serving, move, later) {
        winning_replies += 1
      }

      appetite_left += play(ring, serving, move).ring.friends.sum(friend => Int(friend.appetite))
    }

    scores.push((winning_replies, appetite_left))
  }

  servings[scores.find_min_by(score => score) else panic("there is a score for each serving")]
}

// Whether `safe` has just the servings after which neither side can force a win within `turns`,
// while all the others let you.
spec fn are_the_safe_ones(ring: Ring, safe: [Serving], turns: Int) -> Bool {
  every serving: Serving {
    if turns <= 0 {
      safe.has(serving)
    } else {
      safe.has(serving) != is_forced_after_serving(:you, ring, serving, turns - 1)
        and not is_forced_after_serving(:uncle, ring, serving, turns - 1)
    }
  }
}
