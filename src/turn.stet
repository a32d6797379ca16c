// One turn: Uncle serves two puris, you make one move, a little time passes, and the puris set off.
import ./ring { Friend, Person, Place, Ring, Trip, clockwise, place_count }

// The bowls that Uncle's two puris go into, which may be the same one.
pub data Serving { first: Place, second: Place } where first <= second

pub type Puri = first | second

pub type Move =
  | nudge(Puri)  // sends this puri at once, before the time passes
  | swap(Place)  // the friend here trades places with the next one clockwise

pub type Side = you | uncle

// How a turn came out. The second puri stays in its bowl if the first has ended the game.
pub data Turn { ring: Ring, trip: Trip, next_trip: Trip?, winner: Side? }

pub fn Serving.bowl_of(self, puri: Puri) -> Place {
  match puri {
    :first => @first
    :second => @second
  }
}

// The bowls in the order that their puris set off.
pub fn Serving.in_order(self, move: Move) -> (Place, Place) {
  claim result == (@first, @second) or result == (@second, @first)
  claim if move is :nudge(puri) { result.0 == @bowl_of(puri) }
  claim if move is :swap(_) { result.0 <= result.1 }

  if move is :nudge(:second) { (@second, @first) } else { (@first, @second) }
}

fn chew(edit ring: Ring) {
  claim every place in 0..5 {
    before = (old ring).friends[place]
    after = ring.friends[place]
    after.chewing == max(Int(before.chewing) - 1, 0)
      and after.appetite == before.appetite
      and after.person == before.person
  }

  for edit friend in ring.friends {
    if friend.is_chewing() { friend.chewing -= 1 }
  }
}

fn winner_after(ring: Ring, trip: Trip) -> Side? {
  if trip.eaten_at() is none { :you } else if ring.is_all_full() { :uncle } else { none }
}

// Whether the puri passed just those who were chewing in this ring, up to the first who wasn't.
spec fn goes_through(trip: Trip, ring: Ring) -> Bool {
  every step in 0..5 {
    is_chewing = ring.friends[(trip.bowl + step) % 5].chewing > 0
    if step < trip.waves { is_chewing } else if step == trip.waves { not is_chewing } else { true }
  }
}

// The ring once a puri has been eaten, or has gone round to Uncle.
spec fn after_trip(ring: Ring, trip: Trip) -> Ring {
  if trip.waves == 5 { return ring }
  var friends = ring.friends
  place = (trip.bowl + trip.waves) % 5
  eater = friends[place]
  friends[place] = Friend {
    person: eater.person,
    appetite: eater.appetite.saturating_sub(1),
    chewing: eater.person.chew_time,
  }

  Ring { friends }
}

spec fn chewed(friend: Friend) -> Friend {
  Friend { ..friend, chewing: friend.chewing.saturating_sub(1) }
}

spec fn after_chewing(ring: Ring) -> Ring {
  [a, b, c, d, e] = ring.friends
  Ring { friends: [chewed(a), chewed(b), chewed(c), chewed(d), chewed(e)] }
}

// The ring that the first puri meets. A nudged one goes before anything else has happened.
pub spec fn ring_for_first_puri(before: Ring, move: Move) -> Ring {
  :swap(place) = move else return before
  var friends = before.friends
  friends[place] = before.friends[(place + 1) % 5]
  friends[(place + 1) % 5] = before.friends[place]
  after_chewing(Ring { friends })
}

// The ring that the second puri meets. After a swap, the turn's chewing has already gone by.
pub spec fn ring_for_second_puri(before: Ring, move: Move, first_trip: Trip) -> Ring {
  ring = after_trip(ring_for_first_puri(before, move), first_trip)
  if move is :nudge(_) { after_chewing(ring) } else { ring }
}

pub fn play(before: Ring, serving: Serving, move: Move) -> Turn {
  claim never panics
  claim terminates

  // Each puri passes exactly those who are chewing as it sets off.
  claim goes_through(result.trip, ring_for_first_puri(before, move))
  claim if result.next_trip is some(next) {
    goes_through(next, ring_for_second_puri(before, move, result.trip))
  }

  // The turn leaves the ring as its last puri did.
  claim result.ring == match result.next_trip {
    some(next) => after_trip(ring_for_second_puri(before, move, result.trip), next)
    none => after_trip(ring_for_first_puri(before, move), result.trip)
  }

  // The second puri stays put exactly when the first has reached Uncle or left everyone full.
  claim (result.next_trip is none)
    == (result.trip.waves == 5
      or every friend in after_trip(ring_for_first_puri(before, move), result.trip).friends {
        friend.appetite == 0
      })

  // Nobody leaves the ring or joins it.
  claim every person: Person {
    result.ring.friends.count(friend => friend.person == person)
      == before.friends.count(friend => friend.person == person)
  }

  // You win exactly when a puri goes all the way round, which takes five busy mouths.
  claim (result.winner == :you) == ((result.next_trip else result.trip).waves == 5)
  claim if result.winner == :you {
    every friend in result.ring.friends { friend.chewing > 0 }
  }

  // Uncle wins exactly when everyone is full first.
  claim if any friend in before.friends { friend.appetite > 0 } {
    (result.winner == :uncle) == every friend in result.ring.friends { friend.appetite == 0 }
  }

  // Both puris set off from the bowls that he chose, unless the first ends the game.
  claim result.trip.bowl == serving.in_order(move).0
  claim match result.next_trip {
    some(next) => next.bowl == serving.in_order(move).1 and result.trip.waves < 5
    none => result.winner is not none
  }

  // Once every mouth is busy, no serving can stop a nudge from winning.
  claim if move is :nudge(_) and before.is_all_chewing() { result.winner == :you }

  var ring = before
  (bowl, next_bowl) = serving.in_order(move)
  if move is :swap(place) {
    ring.friends.swap(place, clockwise(place, 1))
    chew(edit ring)
  }

  trip = ring.send(bowl)
  if winner_after(ring, trip) is some(winner) {
    return Turn { ring, trip, next_trip: none, winner }
  }

  if move is :nudge(_) { chew(edit ring) }
  next_trip = ring.send(next_bowl)
  Turn { ring, trip, next_trip, winner: winner_after(ring, next_trip) }
}

fn list_servings() -> List<Serving> {
  var servings = List<Serving>()
  for first in 0..place_count {
    for second in first..place_count { servings.push(Serving { first, second }) }
  }

  servings
}

pub const all_servings: List<Serving> = list_servings()

pub const all_moves: List<Move> = [
  :nudge(:first),
  :nudge(:second),
  :swap(0),
  :swap(1),
  :swap(2),
  :swap(3),
  :swap(4),
]

// Nobody who goes through these two lists overlooks a choice.
pub proof fn no_choice_is_left_out(serving: Serving, move: Move) {
  claim all_servings.has(serving)
  claim all_moves.has(move)

  // Two nudges and five swaps. Uncle counts moves, so none may be listed twice.
  claim all_moves.size == 2 + 5
}
