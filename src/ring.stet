// The ring of friends, and what happens to a puri that is sent round it.

pub const place_count = 5

// A place at the cart, counted clockwise. Each has a bowl, and a friend standing at it.
pub type Place = Int where 0 <= it < place_count

// `chew_time` is how many turns one puri keeps this person's mouth busy.
pub table Person | title: Str | chew_time: u8 {
  chintu         | "Chintu"   | 1
  zoya           | "Zoya"     | 1
  meera          | "Meera"    | 2
  raju           | "Raju"     | 2
  farhan         | "Farhan"   | 3
  gita           | "Gita"     | 4
  dadi           | "Dadi"     | 5
}

// The name is in lower case, and may be cut short.
pub fn find_person(name: Str) -> Person? {
  if name.is_empty() { return none }
  Person.all.first_where(person => person.name.starts_with(name))
}

pub data Friend {
  person: Person,
  appetite: u8,     // how many more puris will fill them up
  chewing: u8 = 0,  // how many more turns their mouth will be busy
}

pub data Ring { friends: [Friend; place_count] }

pub spec fn has_five_people(ring: Ring) -> Bool {
  every one in 0..5 {
    every other in 0..5 {
      one == other or ring.friends[one].person != ring.friends[other].person
    }
  }
}

// One puri's journey. It left `bowl`, and `waves` friends in a row waved it onward.
pub data Trip { bowl: Place, waves: Waves }

pub type Waves = Int where 0 <= it <= place_count

pub fn clockwise(from: Place, steps: Waves) -> Place {
  claim result == from + steps or result == from + steps - 5

  (from + steps) % place_count
}

// Where the puri was eaten, or none if it went all the way round to Uncle.
pub fn Trip.eaten_at(self) -> Place? {
  claim if @waves == 5 { result is none } else { result == (@bowl + @waves) % 5 }

  if @waves < place_count { clockwise(@bowl, @waves) } else { none }
}

pub fn Friend.is_chewing(self) -> Bool {
  claim result == (@chewing != 0)

  @chewing > 0
}

pub fn Friend.is_full(self) -> Bool { @appetite == 0 }

pub fn Ring.is_all_chewing(self) -> Bool { @friends.all(friend => friend.is_chewing()) }
pub fn Ring.is_all_full(self) -> Bool { @friends.all(friend => friend.is_full()) }

// Nobody refuses Uncle, so a friend who is already full eats too.
fn Friend.eat(edit self) {
  if not @is_full() { @appetite -= 1 }
  @chewing = @person.chew_time
}

// Sends a puri clockwise from a bowl, starting with the friend who stands at it.
pub fn Ring.send(edit self, bowl: Place) -> Trip {
  // It passes only friends who are chewing, and stops at the first who isn't.
  claim result.bowl == bowl
  claim every step in 0..result.waves { (old @friends)[(bowl + step) % 5].chewing > 0 }
  claim if result.waves < 5 { (old @friends)[(bowl + result.waves) % 5].chewing == 0 }

  // It gets back to Uncle exactly when every mouth is busy.
  claim (result.eaten_at() is none) == every friend in old @friends { friend.chewing > 0 }

  // Whoever it stops at eats that one puri, and nobody else is touched.
  claim every place in 0..5 {
    before = (old @friends)[place]
    after = @friends[place]
    if result.eaten_at() == place {
      before.chewing == 0
        and after.person == before.person
        and after.appetite == max(Int(before.appetite) - 1, 0)
        and after.chewing == before.person.chew_time
    } else {
      after == before
    }
  }

  for waves in 0..place_count {
    edit friend = @friends[clockwise(bowl, waves)]
    if not friend.is_chewing() {
      friend.eat()
      return Trip { bowl, waves }
    }
  }

  Trip { bowl, waves: place_count }
}
