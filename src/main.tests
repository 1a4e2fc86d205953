// These tests run the real main on a simulated machine.
import server/scenarios { CommandResult, read_file, run_command }

const transcript: Str = embed "../test/printed.txt"
const readme: Str = embed "../README.md"

fn with_tool(scene: fn()) { scenarios.run(main, autostart: false, scene) }

// All that a run prints. It has to succeed, with nothing on standard error.
fn printed_by(arguments: Str) -> Text {
  outcome = run_command(arguments)
  expect outcome.exit_code == 0 and outcome.stderr == "" and outcome.stdout.ends_with("\n")
  outcome.stdout
}

// The verdict, the detour and the moves, which are the last lines that `play` and `solve` print.
fn ending(printed: Str) -> List<Text> { printed.lines().last_items(3).map(line => "{line}") }

// The paragraphs that `hint` prints after all that `play` does.
fn advice_on(game: Str, options: Str = "") -> List<Text> {
  (hinted, played) = (printed_by("hint {game} {options}"), printed_by("play {game}"))
  rest = hinted.strip_prefix("{played}\n") else panic("a hint begins with what play prints")
  rest.trim_suffix("\n").split_text("\n\n").map(paragraph => "{paragraph}")
}

// Whole outputs

test "each run in the transcript prints just that, with or without -o" with scenarios {
  with_tool(() => {
    (_, some(run)) = each(transcript.split_text("\n# ").list()[1..]).cut_text("\n$ ")
      else panic("a run's arguments follow its title")
    (arguments, printed) = run.cut('\n')
    expect printed_by(arguments) == printed
    expect printed_by("{arguments} -o board.svg") == printed
    expect read_file("board.svg") is some(saved) and saved.starts_with("<svg xmlns=")
  })
}

test "README.md's first game runs as it's shown" with scenarios {
  with_tool(() => {
    blocks = readme.split_text("```console\n$ tmp/main ").list()[1..]
    expect blocks.size == 4
    (arguments, printed) = each(blocks).cut_text("```").0.cut('\n')
    expect printed_by(arguments) == printed
  })
}

// Playing and solving

test "play with no moves shows what grow does" with scenarios {
  with_tool(() => {
    expect printed_by("play 7 --size small") == printed_by("grow 7 --size small")
  })
}

test "an untended mound gets nowhere" with scenarios {
  with_tool(() => {
    expect ending(printed_by("--size small play 7 wait wait --trace D1")) == [
      "It's dawn, and the mound isn't won yet.",
      "D1 took 4 steps to end up back where it began.",
      "Moves: wait wait",
    ]
    expect ending(printed_by("play 7 -s small wait"))[0]
      == "It's dusk, and the mound isn't won yet."
  })
}

test "play makes every move, even after a win, and judges only where they end" with scenarios {
  with_tool(() => {
    won = "play 7 -s small b-c c-a a-c c-b"
    expect ending(printed_by("{won} wait"))[0] == "It's dusk, and the mound isn't won yet."
    expect ending(printed_by("{won} wait wait"))[0]
      == "The queen breathes easy after 3 days, 1 over par."
    expect ending(printed_by("{won} wait b-c"))[0] == "It's dawn, and the mound isn't won yet."
  })
}

test "playing the solver's moves tells the same story, and leaves it nothing to add"
    with scenarios {
  with_tool(() => {
    expect printed_by("{each("play", "solve")} 7 -s small b-c c-a a-c c-b")
      == printed_by("solve 7 -s small")
  })
}

test "the solver carries on from the player's moves" with scenarios {
  with_tool(() => {
    expect ending(printed_by("solve 7 -s small wait wait wait")) == [
      "The queen breathes easy after 4 days, 2 over par.",
      "D1 took 12 steps to end up 2 from its start.",
      "Moves: wait wait wait wait b-c c-a a-c c-b",
    ]
  })
}

test "the mound's own breath changes nothing that's printed or saved" with scenarios {
  with_tool(() => {
    (mound, own) = each(("7 -s small", 2), ("39 -s small", 3), ("1", 3))
    command =
      each("grow {mound}", "play {mound} wait", "solve {mound} wait", "hint {mound} wait --level 3")
    expect printed_by("{command} --breath {own} -o with.svg")
      == printed_by("{command} -o without.svg")
    expect read_file("with.svg") is some(saved) and saved == read_file("without.svg")
  })
}

// The traced bead

test "--trace chooses the bead that the words and the saved picture follow" with scenarios {
  with_tool(() => {
    (name, detour) =
      each(("D1", "D1 hasn't stirred."), ("D2", "D2 took 6 steps to end up back where it began."))
    expect printed_by("play 1 wait wait --trace {name} -o board.svg").lines().has(detour)
    picture = (read_file("board.svg") else "").replace("&#39;", "'")
    expect picture.contains(">{name}'s detour<") and picture.contains(">{detour}<")
  })
}

test "by default, the words and the picture follow a bead that moved, if any did" with scenarios {
  with_tool(() => {
    (arguments, name, detour) = each(
      ("6 wait", "D2", "D2 took 2 steps to end up 2 from its start."),
      ("38 e-b d-c b-a", "D1", "D1 took 6 steps to end up 2 from its start."),
      ("5 wait", "F1", "F1 hasn't stirred."),
      ("6 wait --trace F1", "F1", "F1 hasn't stirred."),
    )
    expect printed_by("play {arguments} -o board.svg").lines().has(detour)
    picture = (read_file("board.svg") else "").replace("&#39;", "'")
    expect picture.contains(">{name}'s detour<") and picture.contains(">{detour}<")
  })
}

// Hints

test "a hint says where the player stands, and which moves cost days" with scenarios {
  with_tool(() => {
    expect advice_on("7 -s small")[0] == "Par is still in reach, in 4 more turns."
    expect advice_on("308 a-c c-b f-c c-a b-c wait --trace D2")[0] == """
      The best win left is 3 over par, in 8 more turns.
      Day 2: f-c cost 2 days.
      Day 3: b-c cost 1 day.
      """
  })
}

test "playing on after a win costs days" with scenarios {
  with_tool(() => {
    won = "7 -s small b-c c-a a-c c-b"
    expect advice_on(won) == ["The mound is won."]
    expect advice_on("{won} wait")[0]
      == "The best win left is 1 over par, in 1 more turn.\nDay 3: wait cost 1 day."
    expect advice_on("{won} wait wait") == ["The mound is won.\nDay 3: wait cost 1 day."]
  })
}

test "a hint lists the moves, and what each stirs" with scenarios {
  with_tool(() => {
    expect advice_on("7 -s small")[1..]
      == ["You can play:\nwait  stirs F1, D1\nb-a   stirs F1, D1\nb-c   stirs D1"]
    expect advice_on("5")[1].lines()[1] == "wait  stirs only stale air"
  })
}

test "--level is 1 by default" with scenarios {
  with_tool(() => {
    expect printed_by("--level 1 hint 7 -s small") == printed_by("hint 7 -s small")
  })
}

test "level 2 names the plug to lift" with scenarios {
  with_tool(() => {
    advice = advice_on("308 a-c c-b f-c c-a b-c wait", "--level 2")
    expect advice.join("\n\n") == """
      The best win left is 3 over par, in 8 more turns.
      Day 2: f-c cost 2 days.
      Day 3: b-c cost 1 day.

      You can play:
      wait  stirs F1, F2, D1
      a-b   stirs F1, F2, D1, D2
      a-d   stirs D2
      a-e   stirs F1, F2, D1
      a-f   stirs D2
      c-b   stirs F1, D1, D2
      c-d   stirs F1, D1, D2
      c-e   stirs F1, F2, D1
      c-f   stirs F1, F2, D2

      Lift the plug at a.
      """
  })
}

test "level 2 says when to wait" with scenarios {
  with_tool(() => {
    advice = advice_on("7 --size small b-c c-a a-c c-b wait", "--level 2")
    expect advice.join("\n\n") == """
      The best win left is 1 over par, in 1 more turn.
      Day 3: wait cost 1 day.

      You can play:
      wait  stirs F1 (home)
      b-a   stirs F1 (home), D1
      b-c   stirs D1

      Let the termites rest.
      """
  })
}

test "level 3 gives every move's cost, and names both vents" with scenarios {
  with_tool(() => {
    advice = advice_on("3 --size large wait c-a a-f f-a h-b a-e b-f", "--level 3")
    expect advice.join("\n\n") == """
      Par is still in reach, in 1 more turn.

      You can play:
      wait  +1 day   stirs D1, D2
      e-a   +1 day   stirs D1, D2
      e-b   +1 day   stirs D1, D2
      e-c   +2 days  stirs D2
      e-d   +1 day   stirs D1, D2
      e-h   +1 day   stirs D1, D2
      f-a   best     stirs F1 (home), F2 (home), D1 (home), D2 (home)
      f-b   +1 day   stirs F1 (home), F2 (home)
      f-c   +1 day   stirs F1 (home), F2 (home)
      f-d   +1 day   stirs F1 (home), F2 (home)
      f-i   +1 day   stirs D1, D2
      g-a   +1 day   stirs F1 (home), F2 (home)
      g-b   +2 days  stirs F1 (home), F2 (home), D1, D2
      g-c   +1 day   stirs F1 (home), F2 (home)
      g-d   +1 day   stirs F1 (home), F2 (home)
      g-h   +1 day   stirs D1, D2
      g-i   +1 day   stirs D1, D2

      Carry the plug from f to a.
      """
  })
}

test "several moves may be best, and the nudge is for the first" with scenarios {
  with_tool(() => {
    advice = advice_on("1", "--level 3")
    expect advice.join("\n\n") == """
      Par is still in reach, in 8 more turns.

      You can play:
      wait  best     stirs D2
      b-a   best     stirs D2
      b-e   +1 day   stirs F1, F2
      b-f   +1 day   stirs F1, F2
      d-a   +1 day   stirs D2
      d-c   best     stirs D2
      d-e   +1 day   stirs F1, F2, D1 (home), D2 (home)
      d-f   +1 day   stirs F1, F2, D1 (home), D2 (home)

      Let the termites rest.
      """
  })
}

test "after a win, even level 3 only says what the moves cost" with scenarios {
  with_tool(() => {
    advice = advice_on("7 --size small wait wait b-c c-a a-c c-b", "--level 3")
    expect advice.join("\n\n") == """
      The mound is won.
      Day 1: wait cost 1 day.
      """
  })
}

// Saving

test "-o replaces the file that it names" with scenarios {
  with_tool(() => {
    scenarios.write_file("board.svg", "x".repeat(1_000_000))
    expect run_command("grow 7 -s small -o board.svg").exit_code == 0
    expect run_command("grow 7 -s small -o fresh.svg").exit_code == 0
    expect read_file("board.svg") is some(saved) and saved == read_file("fresh.svg")
  })
}

test "a picture that can't be saved exits with 3" with scenarios {
  with_tool(() => {
    outcome = run_command("grow 7 -s small -o missing/board.svg")
    expect outcome.exit_code == 3
      and outcome.stdout == ""
      and outcome.stderr.contains("wasn't saved")
  })
}

// Refusals

// The reason that's given for a run that's refused. It prints nothing else, and saves nothing.
fn refusal_of(arguments: Str, exit_code: Int) -> Text {
  outcome = run_command(arguments)
  expect outcome.exit_code == exit_code and outcome.stdout == ""
  expect run_command("{arguments} -o board.svg") == outcome and read_file("board.svg") is none
  outcome.stderr
}

test "a refused move exits with 1, and says which it was and why" with scenarios {
  with_tool(() => {
    (arguments, move, reason) = each(
      ("play 7 -s small a-b", "1, a-b", "there's no plug in the first vent"),
      ("play 7 -s small wait a-b", "2, a-b", "there's no plug in the first vent"),
      ("solve 7 -s small b-z", "1, b-z", "this mound has no such vent"),
      ("play 1 b-d", "1, b-d", "there's already a plug in the second vent"),
      ("play 1 b-c", "1, b-c", "it would wall off a part of the mound"),
      ("play 1 wait b-c", "2, b-c", "it would wall off a part of the mound"),
    )
    expect refusal_of(arguments, 1) == "mound: move {move}, is refused: {reason}\n"
  })
}

test "a bad command line exits with 2, and says what's wrong" with scenarios {
  with_tool(() => {
    (arguments, fault) = each(
      ("", "a command is needed"),
      ("grow", "SEED"),
      ("grow -1", "SEED"),
      ("grow 18446744073709551616", "SEED"),
      ("grow 1 --size huge", "size"),
      ("play 1 bc", "isn't a move"),
      ("solve 7 -s small --trace F2", "F2"),
    )
    expect refusal_of(arguments, 2).contains(fault)
  })
}

test "--level is 1, 2 or 3, and is only for hint" with scenarios {
  with_tool(() => {
    arguments = each(
      "hint 1 --level 0",
      "hint 1 --level 4",
      "hint 1 --level two",
      "grow 1 --level 1",
      "play 1 a-z --level 1",
      "solve 1 --level 3",
    )
    expect refusal_of(arguments, 2).contains("level")
  })
}

test "--breath is 1, 2 or 3" with scenarios {
  with_tool(() => {
    (command, breath) = (each("grow", "play", "solve", "hint"), each("0", "4", "-1", "1.5", "two"))
    expect refusal_of("{command} 1 --breath {breath}", 2).contains("breath")
  })
}

test "a breath at which the mound can't be won exits with 2" with scenarios {
  with_tool(() => {
    (mound, breath, own) = each(("5 -s small", 3, 2), ("39 -s small", 2, 3), ("13206", 3, 2))
    command = each("grow {mound}", "play {mound} wait", "solve {mound}", "hint {mound} --level 3")
    expect refusal_of("{command} --breath {breath}", 2)
      == "mound: this mound can't be won at a breath of {breath}. Its own breath is {own}\n"
  })
}

test "hint fails as play does" with scenarios {
  with_tool(() => {
    (arguments, exit_code) =
      each(("1 b-a a-z", 1), ("1 bc", 2), ("1 --trace F3", 2), ("1 -o missing/board.svg", 3))
    outcome = run_command("hint {arguments} --level {each(1, 3)}")
    expect outcome == run_command("play {arguments}")
    expect outcome.exit_code == exit_code and outcome.stdout == ""
  })
}
