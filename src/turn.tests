import ./helpers { ring_of }
import ./ring { Friend }

test "a nudged puri passes someone who is about to swallow, and the other doesn't" {
  turn = play(ring_of([0, 0, 0, 1, 0]), Serving { first: 3, second: 3 }, :nudge(:first))
  expect turn.trip == Trip { bowl: 3, waves: 1 }
  expect turn.next_trip == Trip { bowl: 3, waves: 0 }
  expect turn.ring == ring_of([0, 0, 0, 4, 4], [2, 2, 2, 1, 1])
}

test "in a swap the friends move and the bowls stay" {
  turn = play(ring_of([0, 0, 0, 0, 0]), Serving { first: 0, second: 1 }, :swap(4))
  expect turn.ring.friends[0] == Friend { person: :dadi, appetite: 1, chewing: 5 }
  expect turn.ring.friends[4] == Friend { person: :chintu, appetite: 2 }
}

test "one puri can fill the last empty mouth, and the other go round" {
  turn = play(ring_of([0, 2, 2, 2, 2]), Serving { first: 0, second: 0 }, :swap(2))
  expect turn.winner == :you
}

test "but Uncle wins if that made everyone full first" {
  ring = ring_of([0, 2, 2, 2, 2], [1, 0, 0, 0, 0])
  turn = play(ring, Serving { first: 0, second: 0 }, :swap(2))
  expect turn.winner == :uncle and turn.next_trip is none
}

type Small = u8 where it <= 2

// The rules as a player would act them out, a step at a time.
fn acted_out(start: Ring, serving: Serving, move: Move) -> (Ring, Side?) {
  var friends = start.friends
  script: List<Int?> = match move {  // none is the moment when time passes
    :nudge(:first) => [serving.first, none, serving.second]
    :nudge(:second) => [serving.second, none, serving.first]
    :swap(place) => {
      friends[place] = start.friends[(place + 1) % 5]
      friends[(place + 1) % 5] = start.friends[place]
      [none, serving.first, serving.second]
    }
  }

  for step in script {
    if step is some(bowl) {
      if friends.all(friend => friend.chewing > 0) { return (Ring { friends }, :you) }
      var at = bowl
      while friends[at].chewing > 0 { at = (at + 1) % 5 }
      friends[at].chewing = friends[at].person.chew_time
      friends[at].appetite = friends[at].appetite.saturating_sub(1)
      if friends.all(friend => friend.appetite == 0) { return (Ring { friends }, :uncle) }
    } else {
      for edit friend in friends { friend.chewing = friend.chewing.saturating_sub(1) }
    }
  }

  (Ring { friends }, none)
}

test "every choice comes out as it does when acted out" (mouths: [(Small, Small); 5]) {
  var ring = ring_of([0; 5])
  for place, (chewing, appetite) in mouths {
    ring.friends[place].chewing = chewing
    ring.friends[place].appetite = appetite
  }

  for serving in all_servings {
    for move in all_moves {
      turn = play(ring, serving, move)
      expect (turn.ring, turn.winner) == acted_out(ring, serving, move)
    }
  }
}
