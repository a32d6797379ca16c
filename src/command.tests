import ./helpers { ring_of }

fn parsed(line: Str) -> Command { parse(line, ring_of([0; 5])) }

test parsed {
  "nudge 3"    => :nudge(2)
  "  N   5 "   => :nudge(4)
  "nudge Gita" => :nudge(3)
  "swap 5 1"   => :swap(4, 0)
  "s m FAR"    => :swap(1, 2)
  ""           => :board
  "?"          => :help
  "Quit"       => :quit
  "exit"       => :quit
  "restart"    => :again
  "rules"      => :help
  "ring"       => :list_rings
}

test "a command can be in any case, and some can be cut to a letter" {
  (word, asked) = each(
    ("peek", Command.peek),
    ("hint", :hint),
    ("undo", :undo),
    ("board", :board),
    ("quit", :quit),
  )
  expect parsed(each(word, word[..1], word.upper_ascii(), word[..1].upper_ascii())) == asked
}

test "a friend is named by where they stand now" {
  var ring = ring_of([0; 5])
  ring.friends.swap(0, 4)
  expect parse("swap chintu g", ring) == :swap(4, 3)
  expect parse("nudge D", ring) == :nudge(0)
}

test "neighbors can be named in either order" {
  place = each(0..5)
  expect swap_between(place, (place + 1) % 5) == :swap(place)
  expect swap_between((place + 1) % 5, place) == :swap(place)
}

test "a line that makes no sense is refused" {
  expect parsed(each("eat", "quit now", "3", "पानी पूरी")) fails :unknown_command
  expect parsed(
    each("n", "n 0", "n 6", "n -9223372036854775808", "n zoya", "n 1 2")
  ) fails :nudge_which
  expect parsed(each("swap", "swap 1", "swap 1 6", "swap uncle 2", "s 1 2 3")) fails :swap_which
}

test "a deal is number 1 unless another is given" {
  expect parsed("deal 5") == :choose_ring(:dealt(Deal { moves: 5, number: 1 }))
  (moves, number) = (each(3, 7), each(1, 100))
  expect parsed(" DEAL  {moves} {number}") == :choose_ring(:dealt(Deal { moves, number }))
}

test "any other deal is refused" {
  rest =
    each("", "2", "8 1", "5 0", "5 101", "five", "5 one", "5 1 1", "-5", "5 99999999999999999999")
  expect parsed("deal {rest}") fails :deal_which
}

test "an invite can be in any case, and its names can be cut short" {
  expect parsed(each("invite gita for raju", " INVITE  Gi FOR r")) == :invite(:gita, :raju)
}

test "any other invite is refused" {
  rest = each("", "gita", "g r", "g for", "for r", "g to r", "g f r", "g for r now")
  expect parsed("invite {rest}") fails :invite_whom
}

test "only a friend's name will do in an invite, and not a place's number" {
  word = each("4", "uncle", "gitaa", "ita", "g:1", "for")
  expect parsed(each("invite {word} for dadi", "invite dadi for {word}")) fails :invite_whom
}

test "typing a move as it's spelled makes that move" (move: Move, serving: Serving) {
  typed = match parsed(spell(move, serving)) {
    :nudge(bowl) => nudge_from(bowl, serving)
    :swap(one, other) => swap_between(one, other)
    else => panic("a move was spelled")
  }

  is_same_bowl = move is :nudge(_) and serving.first == serving.second
  expect typed == if is_same_bowl { :nudge(:first) } else { move }
}
