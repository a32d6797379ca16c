// These tests run the real main on a simulated machine.
import server/scenarios { CommandResult, becomes_true, run_command, start_command }

fn with_game(scene: fn()) { scenarios.run(main, autostart: false, scene) }

test "it shows the board before it waits for a move, and leaves on quit" with scenarios {
  with_game(() => {
    process = start_command("")
    expect becomes_true(1s, () => process.stdout().contains("Move 1:"))
    process.type_text("swap 1 2\n")
    expect becomes_true(1s, () => process.stdout().contains("Move 2:"))
    process.type_text("quit\n")
    expect process.wait_for_exit(1s) == 0
  })
}

test "the argument chooses a ring that exists" with scenarios {
  with_game(() => {
    expect run_command("2").stdout.contains("Ring 2 of 5: The Office Crowd")
    expect run_command("0").exit_code == 2
    expect run_command("{Level.all.size + 1}").exit_code == 2
  })
}

test "bytes that aren't text are just a line that Uncle didn't catch" with scenarios {
  with_game(() => {
    ended = run_command("", input: [0xff, 0x1b, 0, '\r', '\n'])
    expect ended.exit_code == 0 and ended.stdout.contains("didn't catch that")
  })
}

test "a make or a deal in the arguments starts there, after the title" with scenarios {
  with_game(() => {
    for line in ["deal 3 12", "DEAL 4", "make C:9:1 z:1:1 mee:1:2 g:1:4 d:1:5"] {
      typed = run_command("", input: line).stdout
      expected = CommandResult { stdout: "{title}\n{typed.cut_text("swap 1 2.\n\n").1 else "?"}" }
      expect run_command(line) == expected
      expect run_command("'{line}'") == expected
    }
  })
}

test "one that's refused prints only its message, on standard error" with scenarios {
  (arguments, mistake) = each(
    ("make", Mistake.make_whom),
    ("make c:-1 m:4 f:1 r:1 d:2", :out_of_range),
    ("make d:1:5 m:1 r:1 z:1 c:1", :uncle_wins),
    ("make g:2 m:1:1 r:1:2 c:1 z:1", :no_sure_win),
    ("deal", :deal_which),
    ("deal -5", :deal_which),
    ("deal 5 --help", :deal_which),
  )
  with_game(() => {
    expect run_command(arguments, input: "board\n")
      == CommandResult { exit_code: 2, stderr: "{mistake.message}\n" }
  })
}

test "no other command can be an argument" with scenarios {
  with_game(() => {
    for arguments in ["recipe", "ring 2", "quit", "2 deal 5"] {
      ended = run_command(arguments)
      expect ended.exit_code == 2 and ended.stdout == "" and ended.stderr.contains("see --help")
    }
  })
}

test "--help mentions the commands for new rings" with scenarios {
  with_game(() => {
    help = run_command("--help").stdout
    expect ["make", "deal", "recipe"].all(word => help.contains(word))
  })
}
