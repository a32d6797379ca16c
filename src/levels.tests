test "a ring starts with five different people, all hungry" {
  friends = each(Level.all).ring().friends
  expect Set.of(friends.map(one => one.person)).size == 5
  expect friends.all(one => one.appetite > 0 and one.chewing <= one.person.chew_time)
}
