// Inviting a friend to stand in for another, with every reason why that can be refused.
import ./foresight { is_forced }
import ./mistake { Mistake }
import ./puzzle { Solved, judge }
import ./recipe { Recipe, is_well_seated }
import ./ring { Friend, Person, Ring }

spec fn has_person(ring: Ring, person: Person) -> Bool {
  any friend in ring.friends { friend.person == person }
}

spec fn stand_in(was: Friend, coming: Person, going: Person) -> Friend {
  if was.person == going { Friend { ..was, person: coming } } else { was }
}

// The ring in which `coming` has the place, appetite and chewing that `going` had, and nobody else
// has changed.
pub spec fn with_stand_in(ring: Ring, coming: Person, going: Person) -> Ring {
  [a, b, c, d, e] = ring.friends
  Ring {
    friends: [
      stand_in(a, coming, going),
      stand_in(b, coming, going),
      stand_in(c, coming, going),
      stand_in(d, coming, going),
      stand_in(e, coming, going),
    ],
  }
}

// The first reason that's true of an invite, or none if it has to be accepted.
pub spec fn reason_to_refuse(ring: Ring, coming: Person, going: Person) -> Mistake? {
  if has_person(ring, coming) { return :already_in_ring }
  was = ring.friends.first_where(friend => friend.person == going) else return :not_in_ring
  if was.chewing > coming.chew_time { return :too_much_to_chew(coming, going, was.chewing) }
  changed = with_stand_in(ring, coming, going)

  // Each 7 is `max_par`, spelled out on purpose.
  if is_forced(:you, changed, 7) { return none }
  if is_forced(:uncle, changed, 7) { :lets_uncle_win(coming, going) } else { :no_sure_win }
}

// The ring as it `started`, with `coming` standing in for `going`, as a ring of your own.
pub fn invite(started: Ring, coming: Person, going: Person) -> Solved {
  proved require is_well_seated(started)

  claim match reason_to_refuse(started, coming, going) {
    some(reason) => fails Mistake(given) and given == reason
    none => succeeds
  }

  claim if succeeds {
    result.puzzle.origin is :own(changed) and changed.ring == with_stand_in(started, coming, going)
  }

  // Whoever is named, four friends start as they did before.
  claim if succeeds {
    changed = result.puzzle.origin.ring()
    [0, 1, 2, 3, 4].count(place => changed.friends[place] == started.friends[place]) == 4
  }

  if started.friends.any(friend => friend.person == coming) { fail Mistake.already_in_ring }
  place = started.friends.find_where(friend => friend.person == going) else fail Mistake.not_in_ring
  chewing = started.friends[place].chewing
  if chewing > coming.chew_time { fail Mistake.too_much_to_chew(coming, going, chewing) }

  var ring = started
  ring.friends[place].person = coming
  match judge(:own(Recipe(ring))) {
    :playable(solved) => solved
    :uncle_wins => fail Mistake.lets_uncle_win(coming, going)
    :no_sure_win => fail Mistake.no_sure_win
  }
}
