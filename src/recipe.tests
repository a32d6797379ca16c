import ./levels { Level }

fn read_line(line: Str) -> Ring { read(line.trim_prefix("make ").words().list()).ring }

test "a name can be cut short, and chewing is 0 unless it's given" {
  expect read_line("c:2:1 mee:4:0 farhan:1:3 r:1 d:2") == Level.after_school.ring()
}

test "a recipe has whole names, and leaves out a chewing of 0" {
  expect spell(Level.after_school.ring()) == "make chintu:2:1 meera:4 farhan:1:3 raju:1 dadi:2"
}

test "anything but five words for five different friends is refused" {
  expect read_line(each("", "c:2 m:4 f:1 r:1", "c:2 m:4 f:1 r:1 d:2 g:1")) fails :make_whom
  expect read_line("{each("m", "farhan", "r", "da")}:2 m:4 f:1 r:1 d:2") fails :make_whom
}

test "a word that isn't a name and one or two numbers is refused" {
  word = each(
    "c",
    ":2",
    "c:",
    "c::1",
    "c:2:",
    "c:2:1:1",
    "c:two",
    "c:2.0",
    "c:-",
    "c:२",
    "2:c",
    "uncle:2",
    "chintuu:2",
    "hintu:2",
    "c:99999999999999999999x",
  )
  expect read_line("{word} m:4 f:1 r:1 d:2") fails :make_whom
}

test "a number is out of range however far out it is" {
  word = each(
    "c:0",
    "c:10",
    "c:-1",
    "c:257",
    "c:2:2",
    "c:2:-1",
    "c:2:256",
    "c:99999999999999999999",
    "c:2:-99999999999999999999",
  )
  expect read_line("{word} m:4 f:1 r:1 d:2") fails :out_of_range
}

test "a bad word or a repeated friend is reported before a number that comes earlier" {
  first = each("c:0", "c:99999999999999999999")
  expect read_line("{first} m:4 f:1 r:1 {each("uncle:2", "d", "c:2", "")}") fails :make_whom
}

test "every friend at every place reads back as spelled, if their numbers are in range" {
  for person in Person.all {
    others = Person.all.filter(other => other != person)
    for place in 0..5 {
      for appetite in 0..=10 {
        for chewing in 0..=6 {
          var friends = [Friend { person, appetite: 1 }; 5]
          for at in 0..5 { friends[at].person = others[at] }
          friends[place] = Friend { person, appetite: u8(appetite), chewing: u8(chewing) }
          line = spell(Ring { friends })
          if 1 <= appetite <= 9 and chewing <= person.chew_time {
            expect read_line(line) == Ring { friends }
          } else {
            expect read_line(line) fails :out_of_range
          }
        }
      }
    }
  }
}
