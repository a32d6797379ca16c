import ./ring { Friend, Person, Ring }

// Chintu, Meera, Farhan, Gita and Dadi, who take 1, 2, 3, 4 and 5 turns over a puri.
pub fn ring_of(chewing: [u8; 5], appetites: [u8; 5] = [2; 5]) -> Ring {
  people = [Person.chintu, :meera, :farhan, :gita, :dadi]
  var friends = [Friend { person: :chintu, appetite: 0 }; 5]
  for place, person in people {
    friends[place] = Friend { person, appetite: appetites[place], chewing: chewing[place] }
  }

  Ring { friends }
}
