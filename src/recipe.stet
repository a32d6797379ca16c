// A ring written as one line, so that players can share it.
import ./mistake { Mistake }
import ./ring { Friend, Person, Ring, find_person, has_five_people, place_count }

const max_appetite = 9

// A ring that a `make` line can describe. Whether it can be won is settled later.
pub type Recipe { pub readonly ring: Ring }
  claim is_well_seated(@ring)

// Every ring starts like this, which the claims about who wins, and who has eaten what, rely on.
pub spec fn is_well_seated(ring: Ring) -> Bool {
  has_five_people(ring) and every friend in ring.friends {
    1 <= friend.appetite <= 9 and friend.chewing <= friend.person.chew_time
  }
}

pub fn Recipe.new(ring: Ring) -> Recipe {
  proved require is_well_seated(ring)

  Recipe { ring }
}

// One word of a recipe. A number is none if it's negative, or far too big for any friend.
data Entry { person: Person, appetite: u8?, chewing: u8? }

fn read_number(text: Str) -> u8? {
  number = text.parse_int() catch reason {
    match reason {
      :malformed => fail Mistake.make_whom
      :too_large => return none
    }
  }

  u8.of(number)
}

fn read_entry(word: Str) -> Entry {
  (name, some(numbers)) = word.cut(':') else fail Mistake.make_whom
  (appetite, chewing) = numbers.cut(':')
  Entry {
    person: find_person(name) else fail Mistake.make_whom,
    appetite: read_number(appetite),
    chewing: read_number(chewing else "0"),
  }
}

spec fn names_five(entries: [Entry]) -> Bool {
  entries.size == 5 and every one in 0..5 {
    every other in 0..one { entries[one].person != entries[other].person }
  }
}

spec fn is_in_range(entry: Entry) -> Bool {
  entry.appetite is some(appetite)
    and 1 <= appetite <= 9
    and entry.chewing is some(chewing)
    and chewing <= entry.person.chew_time
}

fn Entry.friend(self) -> Friend {
  appetite = @appetite else fail Mistake.out_of_range
  chewing = @chewing else fail Mistake.out_of_range
  if not (1 <= appetite <= max_appetite) or chewing > @person.chew_time {
    fail Mistake.out_of_range
  }

  Friend { person: @person, appetite, chewing }
}

fn seat(entries: [Entry]) -> Recipe {
  claim if not names_five(entries) {
    fails :make_whom
  } else if entries.all(entry => is_in_range(entry)) {
    succeeds
  } else {
    fails :out_of_range
  }

  // Everyone stands where they were named, just as they were described.
  claim if succeeds {
    every place in 0..5 {
      friend = result.ring.friends[place]
      entries[place]
        == Entry { person: friend.person, appetite: friend.appetite, chewing: friend.chewing }
    }
  }

  [a, b, c, d, e] = entries else fail Mistake.make_whom
  for place in 1..place_count {
    if entries[..place].any(earlier => earlier.person == entries[place].person) {
      fail Mistake.make_whom
    }
  }

  Recipe { ring: Ring { friends: [a.friend(), b.friend(), c.friend(), d.friend(), e.friend()] } }
}

// Reads the words that follow `make`, which are in lower case.
pub fn read(words: [Str]) -> Recipe { seat(words.map(word => read_entry(word))) }

fn spell_friend(friend: Friend) -> Text {
  word = "{friend.person.name}:{friend.appetite}"
  if friend.is_chewing() { "{word}:{friend.chewing}" } else { word }
}

// What the player would type to make this ring.
pub fn spell(ring: Ring) -> Text { "make {ring.friends.map(spell_friend).join(" ")}" }
