import ./foresight { Foresight }

// The search is proved right, so this covers everything that Uncle could do.
test "every ring can be won in par, and no sooner" {
  level = each(Level.all)
  var foresight = Foresight.new()
  expect foresight.wins(:you, level.ring(), level.par)
  expect not foresight.wins(:you, level.ring(), level.par - 1)
}

test "a ring starts with five different people, all hungry" {
  friends = each(Level.all).ring().friends
  expect Set.of(friends.map(one => one.person)).size == 5
  expect friends.all(one => one.appetite > 0 and one.chewing <= one.person.chew_time)
}
