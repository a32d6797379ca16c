import ./recipe

fn par_of(line: Str) -> Int { solve(:own(recipe.read(line.words().list()))).puzzle.par }

test "par is the fewest moves that are sure to win" {
  expect par_of("c:9:1 z:1:1 m:1:2 g:1:4 d:1:5") == 1
  expect par_of("m:2 d:1 f:1 g:1 r:1") == 4
  expect par_of("c:1:1 z:2:1 r:1 g:2:2 d:1:4") == 7
}

test "a ring that you can't be sure to win in seven moves is refused, with the reason" {
  expect par_of("d:1:5 m:1 r:1 z:1 c:1") fails :uncle_wins
  expect par_of(each("g:2 m:1:1 r:1:2 c:1 z:1", "r:1 c:1:1 z:1 f:2 d:2:4")) fails :no_sure_win
}

test "a numbered ring has the par that's listed for it, and so has its recipe" {
  level = each(Level.all)
  expect solve(:numbered(level)).puzzle.par == level.par
  expect par_of(recipe.spell(level.ring()).trim_prefix("make ")) == level.par
}
