// A ring written as one line, so that players can share it.
import ./ring { Friend, Ring }

fn spell_friend(friend: Friend) -> Text {
  word = "{friend.person.name}:{friend.appetite}"
  if friend.is_chewing() { "{word}:{friend.chewing}" } else { word }
}

// What the player would type to make this ring.
pub fn spell(ring: Ring) -> Text { "make {ring.friends.map(spell_friend).join(" ")}" }
