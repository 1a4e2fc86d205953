// These tests run the real main on a simulated machine.
import server/scenarios { CommandResult, run_command }

fn with_tool(scene: fn()) { scenarios.run(main, autostart: false, scene) }

test "grow prints the seed's mound" with scenarios {
  with_tool(() => {
    puzzle = growing.grow(7, :small)
    map = text_map.draw(Story(puzzle.mound, puzzle.start))
    expect run_command("grow 7 --size small")
      == CommandResult { stdout: "{map}\n\n{text_map.key}\n" }
  })
}

test "a bad command line exits with 2" with scenarios {
  with_tool(() => {
    arguments = each("", "grow", "grow -1", "grow 18446744073709551616", "grow 1 --size huge")
    outcome = run_command(arguments)
    expect outcome.exit_code == 2 and outcome.stdout == ""
  })
}
