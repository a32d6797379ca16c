// These tests run the real main on a simulated machine.
import server/scenarios { CommandResult, becomes_true, run_command, start_command }

fn with_game(scene: fn()) { scenarios.run(main, autostart: false, scene) }

test "it shows the board before it waits for a move, and leaves on quit" with scenarios {
  with_game(() => {
    process = start_command("")
    expect becomes_true(1s, () => process.stdout().contains("Move 1:"))
    process.type_text("swap 1 2\n")
    expect becomes_true(1s, () => process.stdout().contains("Move 2:"))
    process.type_text("quit\n")
    expect process.wait_for_exit(1s) == 0
  })
}

test "the argument chooses a ring that exists" with scenarios {
  with_game(() => {
    expect run_command("2").stdout.contains("Ring 2 of 5: The Office Crowd")
    expect run_command("0").exit_code == 2
    expect run_command("{Level.all.size + 1}").exit_code == 2
  })
}

test "bytes that aren't text are just a line that Uncle didn't catch" with scenarios {
  with_game(() => {
    ended = run_command("", input: [0xff, 0x1b, 0, '\r', '\n'])
    expect ended.exit_code == 0 and ended.stdout.contains("didn't catch that")
  })
}
