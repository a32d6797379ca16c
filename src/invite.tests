// What a visit prints for an invite is tested in session/invites.tests.
import ./levels { Level }
import ./recipe

fn invited(coming: Person, going: Person) -> Text {
  recipe.spell(invite(Level.after_school.ring(), coming, going).puzzle.origin.ring())
}

test "whoever is invited takes over a place, an appetite and the turns still to chew" {
  expect invited(:gita, :raju) == "make chintu:2:1 meera:4 farhan:1:3 gita:1 dadi:2"
  expect invited(:gita, :farhan) == "make chintu:2:1 meera:4 gita:1:3 raju:1 dadi:2"
}

test "the one who's coming is checked before the one who's going" {
  expect invited(:chintu, each(Person.all)) fails :already_in_ring
  expect invited(:gita, each(Person.zoya, :gita)) fails :not_in_ring
}

test "a newcomer can take over as much chewing as their chews number, and no more" {
  expect invited(:zoya, :chintu) == "make zoya:2:1 meera:4 farhan:1:3 raju:1 dadi:2"
  expect invited(:zoya, :farhan) fails :too_much_to_chew(:zoya, :farhan, 3)
}
