// Says in words what happened in a turn.
import ./ring { Ring, Trip, clockwise }
import ./turn { Move, Serving, Turn }

// Joins names as in "Meera, Raju and Gita".
fn listed(names: [Str]) -> Text {
  last = names.last() else return ""
  if names.size == 1 { last } else { "{names[..names.size - 1].join(", ")} and {last}" }
}

pub fn tell_serving(serving: Serving) -> Text {
  if serving.first == serving.second {
    "Uncle drops both puris into bowl {serving.first + 1}."
  } else {
    "Uncle drops a puri into bowl {serving.first + 1}, and another into bowl {serving.second + 1}."
  }
}

fn tell_move(before: Ring, serving: Serving, move: Move) -> Text {
  match move {
    :nudge(puri) => "You nudge a puri out of bowl {serving.bowl_of(puri) + 1}."
    :swap(place) => {
      one = before.friends[place].person.title
      other = before.friends[clockwise(place, 1)].person.title
      "{one} and {other} swap places."
    }
  }
}

// The friends who waved a puri on, in order. Nobody moves after the puris have set off, so `after`
// is the ring at the end of the turn.
fn wavers(after: Ring, trip: Trip) -> List<Str> {
  List.filled_by(trip.waves, step => after.friends[clockwise(trip.bowl, step)].person.title)
}

fn tell_trip(after: Ring, trip: Trip) -> Text {
  names = wavers(after, trip)
  place = trip.eaten_at() else return "  Bowl {trip.bowl + 1}: {names.join(" > ")} > UNCLE!"
  eating = "{after.friends[place].person.title} eats it."
  match names.size {
    0 => "  Bowl {trip.bowl + 1}: {eating}"
    1 => "  Bowl {trip.bowl + 1}: {names[0]} waves it on, and {eating}"
    else => "  Bowl {trip.bowl + 1}: {listed(names)} wave it on, and {eating}"
  }
}

pub fn tell_turn(before: Ring, serving: Serving, move: Move, turn: Turn) -> List<Text> {
  chewing = "  A turn's chewing goes by."
  var lines: List<Text> = [tell_move(before, serving, move)]
  if move is :swap(_) { lines.push(chewing) }
  lines.push(tell_trip(turn.ring, turn.trip))
  if turn.next_trip is some(next) {
    if move is :nudge(_) { lines.push(chewing) }
    lines.push(tell_trip(turn.ring, next))
  }

  lines
}

fn eater(after: Ring, trip: Trip) -> Str {
  if trip.eaten_at() is some(place) { after.friends[place].person.title } else { "UNCLE" }
}

// A turn in one line: who eats, and where that leaves things.
pub fn summarize(turn: Turn) -> Text {
  var eaters: List<Str> = [eater(turn.ring, turn.trip)]
  if turn.next_trip is some(next) { eaters.push(eater(turn.ring, next)) }
  standing = match turn.winner {
    some(:you) => "you win!"
    some(:uncle) => "everyone is full, and Uncle wins"
    none => "{turn.ring.friends.count(friend => friend.is_chewing())} of 5 mouths busy"
  }

  "feeds {listed(eaters)}: {standing}"
}
