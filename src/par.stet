// A ring's par is the fewest moves in which you can be sure to win it. `find_par` is the authority
// on that, for every kind of ring.
import ./foresight { Foresight, is_forced, is_forced_after_serving }
import ./ring { Ring }
import ./turn { Serving, all_servings }

// A ring that takes more moves than this is refused. The claims about that spell out the 7 on
// purpose, so that changing this constant breaks them. It's a separate limit from Uncle's `sight`.
pub const max_par = 7

// It can be won in `moves`, whatever Uncle does, and in no fewer.
pub spec fn is_par(ring: Ring, moves: Int) -> Bool {
  is_forced(:you, ring, moves) and every fewer in 0..moves { not is_forced(:you, ring, fewer) }
}

pub fn find_par(edit foresight: Foresight, ring: Ring) -> Int? {
  // Each 7 is `max_par`.
  claim match result {
    some(par) => 1 <= par <= 7 and is_par(ring, par) and is_forced(:you, ring, 7)
    none => every moves in 0..=7 { not is_forced(:you, ring, moves) }
  }

  // Asking `wins` about each length would give the same answer, but would search again the servings
  // that have already lost. That made ring 5 a quarter slower to start.
  var safe = all_servings
  for later in 0..max_par {
    invariant every moves in 0..=later { not is_forced(:you, ring, moves) }

    // `safe` has just the servings that hold you off for `later` moves.
    invariant every serving: Serving {
      safe.has(serving) != (later > 0 and is_forced_after_serving(:you, ring, serving, later - 1))
    }

    safe = foresight.servings_that_hold_you_off(ring, safe, u8(later))
    if safe.is_empty() { return later + 1 }
  }

  none
}
