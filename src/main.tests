// These tests run the real main on a simulated machine.
import server/scenarios { CommandResult, becomes_true, run_command, start_command }

fn with_game(scene: fn()) { scenarios.run(main, autostart: false, scene) }

test "it shows the board before it waits for a move, and leaves on quit" with scenarios {
  with_game(() => {
    process = start_command("")
    expect becomes_true(1s, () => process.stdout().contains("Move 1:"))
    process.type_text("swap 1 2\n")
    expect becomes_true(1s, () => process.stdout().contains("Move 2:"))
    process.type_text("quit\n")
    expect process.wait_for_exit(1s) == 0
  })
}

test "the argument chooses a ring that exists" with scenarios {
  with_game(() => {
    expect run_command("2").stdout.contains("Ring 2 of 5: The Office Crowd")
    expect run_command("0").exit_code == 2
    expect run_command("{Level.all.size + 1}").exit_code == 2
  })
}

test "bytes that aren't text are just a line that Uncle didn't catch" with scenarios {
  with_game(() => {
    ended = run_command("", input: [0xff, 0x1b, 0, '\r', '\n'])
    expect ended.exit_code == 0 and ended.stdout.contains("didn't catch that")
  })
}

test "a make or a deal in the arguments starts there, after the title" with scenarios {
  with_game(() => {
    for line in ["deal 3 12", "DEAL 4", "make C:9:1 z:1:1 mee:1:2 g:1:4 d:1:5"] {
      typed = run_command("", input: line).stdout
      expected = CommandResult { stdout: "{title}\n{typed.cut_text("swap 1 2.\n\n").1 else "?"}" }
      expect run_command(line) == expected
      expect run_command("'{line}'") == expected
    }
  })
}

test "one that's refused prints only its message, on standard error" with scenarios {
  (arguments, mistake) = each(
    ("make", Mistake.make_whom),
    ("make c:-1 m:4 f:1 r:1 d:2", :out_of_range),
    ("make d:1:5 m:1 r:1 z:1 c:1", :uncle_wins),
    ("make g:2 m:1:1 r:1:2 c:1 z:1", :no_sure_win),
    ("deal", :deal_which),
    ("deal -5", :deal_which),
    ("deal 5 --help", :deal_which),
  )
  with_game(() => {
    expect run_command(arguments, input: "board\n")
      == CommandResult { exit_code: 2, stderr: "{mistake.message()}\n" }
  })
}

test "no other command can be an argument" with scenarios {
  with_game(() => {
    for arguments in ["recipe", "ring 2", "quit", "2 deal 5", "invite gita for raju"] {
      ended = run_command(arguments)
      expect ended.exit_code == 2 and ended.stdout == "" and ended.stderr.contains("see --help")
    }
  })
}

test "--help mentions the commands for new rings" with scenarios {
  with_game(() => {
    help = run_command("--help").stdout
    expect ["make", "deal", "recipe"].all(word => help.contains(word))
  })
}

const readme: Str = embed "../README.md"

test "the README's example runs as shown, and is won as it says" with scenarios {
  example = readme.split_text("```\n").get(1) else panic("no example")
  typed = example.lines().filter_map(line => line.strip_prefix("> ")).join("\n")
  printed = example.lines().filter(line => not line.starts_with("> ")).join("\n")
  with_game(() => {
    expect run_command("", input: typed) == CommandResult { stdout: "{title}\n{printed}\n" }
    expect run_command("", input: "{typed}\nswap 1 2\nnudge 1").stdout.contains("YOU WIN")
  })
}

// Whole visits, from the owner's examples. Each file has all that's printed after the title.
const visits = embed "golden/visits/"

fn expect_visit(name: Str, arguments: Str, lines: [Str]) {
  (_, printed) = visits.first_where(visit => visit.0 == "{name}.txt") else panic("no such visit")
  with_game(() => {
    expect run_command(arguments, input: lines.join("\n") + "\n")
      == CommandResult { stdout: "{title}\n{printed.utf8_lossy()}" }
  })
}

test "a visit that makes a ring and wins it" with scenarios {
  expect_visit("own_ring_won", "", [
    "make F:1 Gita:1:4 mee:1:0 z:2:1 DADI:1",
    "peek",
    "swap 4 5",
    "swap 1 2",
    "nudge 1",
    "recipe",
    "next",
    "quit",
  ])
}

test "a visit that starts on a made ring of one move" with scenarios {
  expect_visit("one_move_from_arguments", "make c:9:1 z:1:1 m:1:2 g:1:4 d:1:5", [
    "hint", "nudge 1", "recipe",
  ])
}

test "a visit with badly written recipes" with scenarios {
  expect_visit("bad_recipes", "2", [
    "n 4",
    "make",
    "make c:2 m:4 f:1 r:1",
    "make c:2 m:4 f:1 r:1 d:2 g:1",
    "make c:2 m:4 f:1 r:1 chintu:2",
    "make :2 m:4 f:1 r:1 d:2",
    "make c m:4 f:1 r:1 d:2",
    "make c:2: m:4 f:1 r:1 d:2",
    "make c:2:1:1 m:4 f:1 r:1 d:2",
    "make c:0 m:4 f:1 r:1 uncle:2",
    "make c:0 m:4 f:1 r:1 d:2",
    "make c:10 m:4 f:1 r:1 d:2",
    "make c:2 m:4:3 f:1 r:1 d:2",
    "recipe",
    "undo",
  ])
}

test "a visit with rings that can't be won" with scenarios {
  expect_visit("rings_that_cant_be_won", "", [
    "swap 5 1",
    "make d:1:5 m:1 r:1 z:1 c:1",
    "make g:2 m:1:1 r:1:2 c:1 z:1",
    "make r:1 c:1:1 z:1 f:2 d:2:4",
    "undo",
    "make c:1:1 z:2:1 r:1 g:2:2 d:1:4",
    "undo",
  ])
}

test "a visit that loses a made ring and starts again" with scenarios {
  expect_visit("own_ring_lost", "make meera:2 dadi:1 farhan:1 gita:1 raju:1", [
    "nudge 1", "hint", "nudge 1", "nudge 1", "recipe", "undo", "again", "ring 3", "recipe",
  ])
}

test "a visit that remakes ring 1" with scenarios {
  expect_visit("ring_1_remade", "", [
    "swap 5 1",
    "recipe",
    "make chintu:2:1 meera:4 farhan:1:3 raju:1 dadi:2",
    "swap 5 1",
  ])
}

test "a visit with badly written deals" with scenarios {
  expect_visit("bad_deals", "3", [
    "s 3 4", "deal", "deal 2", "deal 8 1", "deal 5 0", "deal 5 101", "deal five", "deal 5 1 1",
    "undo",
  ])
}

test "a visit that invites a friend, wins, and invites the first one back" with scenarios {
  expect_visit("invited_and_won", "", [
    "invite gita for raju",
    "recipe",
    "swap 5 1",
    "swap 1 2",
    "nudge 1",
    "next",
    "invite raju for gita",
    "recipe",
    "quit",
  ])
}

test "a visit that invites a friend after some swaps, and goes back to the numbered ring"
    with scenarios {
  expect_visit("invited_after_swaps", "2", [
    "swap 5 1",
    "swap 1 2",
    "INVITE Far FOR z",
    "recipe",
    "undo",
    "swap 2 3",
    "again",
    "ring 2",
    "recipe",
  ])
}

test "a visit with invites that are refused" with scenarios {
  expect_visit("bad_invites", "", [
    "swap 5 1",
    "invite",
    "invite gita",
    "invite gita raju",
    "invite gita for",
    "invite gita to raju",
    "invite gita for 4",
    "invite uncle for raju",
    "invite dadi for nobody",
    "invite gita for raju now",
    "invite dadi for raju",
    "invite raju for raju",
    "invite dadi for zoya",
    "invite gita for zoya",
    "invite gita for gita",
    "recipe",
    "undo",
  ])
}

test "a visit that invites a friend to a deal, and deals it again" with scenarios {
  expect_visit("invited_to_a_deal", "deal 3 1", [
    "invite meera for raju",
    "recipe",
    "peek",
    "next",
    "deal 3 1",
    "recipe",
  ])
}

test "a visit that invites a friend after losing a made ring" with scenarios {
  expect_visit("invited_after_losing", "make gita:1:4 dadi:1 raju:1 meera:1 zoya:3:1", [
    "swap 1 2",
    "swap 4 5",
    "nudge 2",
    "nudge 1",
    "invite c for z",
    "hint",
    "undo",
    "recipe",
  ])
}

test "a visit with one invite after another" with scenarios {
  expect_visit("several_invites", "", [
    "invite zoya for chintu",
    "invite g for m",
    "invite z for r",
    "invite c for m",
    "invite m for r",
    "recipe",
  ])
}

test "a visit that plays on after a warning of a slow win, and wins" with scenarios {
  expect_visit("slow_win_missed", "deal 5 26", [
    "invite farhan for gita",
    "swap 3 4",
    "nudge 5",
    "hint",
    "swap 3 4",
    "hint",
    "s 1 2",
    "s 5 1",
    "s 1 2",
    "s 4 5",
    "s 4 5",
    "s 1 2",
    "s 3 4",
    "n 4",
  ])
}

test "a visit in which a slow win comes into his sight" with scenarios {
  expect_visit("slow_win_on_own_ring", "make z:2 c:4:1 d:1 f:1 m:1", [
    "swap 3 4", "nudge 5", "swap 2 3", "hint", "undo", "hint", "nudge 1", "hint",
  ])
}

test "a visit that asks for a hint after three bad first moves" with scenarios {
  expect_visit("slow_wins_on_a_deal", "deal 6 81", [
    "nudge 3", "hint", "undo", "swap 3 4", "hint", "undo", "swap 1 2", "hint", "undo", "hint",
  ])
}

test "a visit that's told that it's too late on ring 1" with scenarios {
  expect_visit("too_late_on_ring_1", "", ["swap 5 1", "swap 3 4", "swap 5 1", "hint"])
}

test "a visit with invites that leave too much to chew" with scenarios {
  expect_visit("invites_with_too_much_to_chew", "", [
    "invite zoya for farhan",
    "swap 5 1",
    "INVITE z FOR Far",
    "make c:2:1 m:4 z:1:3 r:1 d:2",
    "invite zoya for dadi",
    "recipe",
    "undo",
  ])
}

test "a visit with invites that would let Uncle win" with scenarios {
  expect_visit("invites_that_let_uncle_win", "2", [
    "nudge 4",
    "invite c for d",
    "invite chintu for raju",
    "make g:1:4 c:1 r:1 m:1 z:3:1",
    "invite farhan for gita",
    "invite chintu for gita",
    "invite raju for gita",
    "recipe",
    "undo",
    "invite chintu for zoya",
  ])
}

test "a visit that wins ring 1 by names and letters, and goes on to the next" with scenarios {
  expect_visit("ring_1_won_by_name", "", [
    "swap dadi chintu", "S m D", "h", "p", "nudge mee", "nudge 1", "hint", "peek", "swap 1 2",
    "next", "u",
  ])
}

test "a visit that wins the last ring, and finds no next one" with scenarios {
  expect_visit("last_ring_won", "5", [
    "s 5 1", "s 1 5", "s 3 4", "s 5 1", "s 3 4", "s 1 2", "n 1", "next", "rings", "undo", "hint",
  ])
}

test "a visit that wins deal 100, and goes on to deal 1" with scenarios {
  expect_visit("last_deal_won", "deal 3 100", [
    "swap 4 5", "swap 1 2", "nudge 4", "again", "next", "recipe", "deal 4", "ring",
  ])
}

test "a visit with mistyped lines, which ends at exit" with scenarios {
  expect_visit("mistyped_lines", "", [
    "dance", "nudge", "nudge 3", "nudge zoya", "n 6", "swap 1", "swap uncle 2", "swap 1 3",
    "swap 2 2", "ring 0", "ring six", "quit now", "undo", "", "exit", "board",
  ])
}

test "a visit that takes moves back, loses, and restarts" with scenarios {
  expect_visit("ring_2_lost_with_undo", "2", [
    "swap 1 2", "undo", "swap 1 2", "swap 1 2", "undo", "swap 1 2", "swap 1 2", "peek", "swap 1 2",
    "nudge 1", "b", "restart", "q",
  ])
}

test "a visit with signs and leading zeros in its numbers" with scenarios {
  expect_visit("signed_numbers", "", [
    "nudge +1",
    "ring 02",
    "make c:-1 m:4 f:1 r:1 d:2",
    "make c:2:99999999999999999999 m:4 f:1 r:1 d:2",
    "make c:+2:01 m:04 f:1:3 r:1 d:2",
    "recipe",
  ])
}

test "a visit that asks for help" with scenarios { expect_visit("help", "", ["?"]) }
