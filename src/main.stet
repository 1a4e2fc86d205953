// The command line. Only this module reads arguments or writes anything.
import cli
import io
import system
import ./air { Breath }
import ./art/storyboard
import ./game { Move }
import ./growing { Puzzle, Scale }
import ./hints { Level, advise }
import ./notation { read_move, write_move }
import ./report { Telling }
import ./shortest
import ./story { Bead, Story }

// A puzzle about termite ventilation, in which night undoes whatever day did. Make one move at each
// dawn and each dusk: `a-c` carries a plug from vent a to vent c, and `wait` leaves them be.
data Options {
  size: Scale = :medium,  // how big a mound to grow
  breath: Breath?,  // how many pockets the air moves (the mound's own number by default)
  trace: Text?,  // the bead to follow, such as F1 (the one with the longest detour by default)
  out: cli.File?,  // save a storyboard here, as SVG
  level: Level?,  // how much a hint gives away (1 by default)
  command: Command,
} where level is none or command is :hint(_, _), "--level is only for hint"

type Command =
  | grow(seed: u64)                      // show the mound that this number grows
  | play(seed: u64, moves: List<Text>)   // play these moves, from the first dawn
  | solve(seed: u64, moves: List<Text>)  // play any moves given, and then a shortest win
  | hint(seed: u64, moves: List<Text>)   // play any moves given, and then get advice

Options is cli.Cli {
  size as "-s --size", trace as "-t --trace BEAD", out as "-o --out", command as "COMMAND"
}

// Why a run stops short.
type Stop { exit_code: u8, message: Text }

fn read_moves(words: [Text]) -> List<Move> {
  claim if succeeds { result.size == words.size }

  words.map(word => {
    read_move(word) else fail Stop {
      exit_code: 2,
      message: "\"{word}\" isn't a move. Write wait, or two vents, as in a-c",
    }
  })
}

// Nobody is given a mound that can't be won, or another mound in its place.
fn at_breath(grown: Puzzle, wanted: Breath?) -> Puzzle {
  claim succeeds
    == (wanted is none
      or (wanted is some(asked) and game.can_be_won(grown.mound.with_breath(asked), grown.start)))

  breath = wanted else return grown
  grown.with_breath(breath) else fail Stop {
    exit_code: 2,
    message: "this mound can't be won at a breath of {breath}. Its own breath is {grown.mound.breath}",
  }
}

fn play_all(edit tale: Story, moves: [Move]) {
  claim identical(tale.mound, old tale.mound) and tale.start == old tale.start
  claim if succeeds {
    game.played(tale.mound, (old tale).latest().position, moves) == tale.latest().position
  }

  // The story so far is kept, and gains a turn for each move.
  claim if succeeds {
    tale.turns.size == old tale.turns.size + moves.size
      and tale.turns[..old tale.turns.size] == old tale.turns
  }

  for at, move in moves {
    invariant game.played(tale.mound, (old tale).latest().position, moves[..at])
      == tale.latest().position

    tale.play(move) catch refusal {
      message = "move {tale.turns.size + 1}, {write_move(move)}, is refused: {refusal.reason}"
      fail Stop { exit_code: 1, message }
    }
  }
}

fn bead_to_trace(tale: Story, name: Str?) -> Bead {
  wanted = name else return tale.wanderer()
  beads = tale.named_beads()
  beads.first_where(bead => tale.name_of(bead) == wanted) else {
    names = beads.filter_map(bead => tale.name_of(bead)).sorted().join(", ")
    fail Stop { exit_code: 2, message: "there's no bead \"{wanted}\". This mound has {names}" }
  }
}

// The same tunnels, vents and rooms, with the same plugs and beads at the first dawn.
spec fn begins_as(tale: Story, grown: Puzzle) -> Bool {
  tale.mound.tunnels == grown.mound.tunnels
    and tale.mound.queen == grown.mound.queen
    and tale.mound.garden == grown.mound.garden
    and tale.start.position == grown.start
}

fn tell(options: Options) -> Telling {
  // `--breath` changes how far the air moves, and nothing else about the mound that the seed grows.
  claim if succeeds {
    options.command is :grow(seed) | :play(seed, _) | :solve(seed, _) | :hint(seed, _)
      and result.seed == seed
  }

  claim if succeeds and growing.grow(result.seed, options.size) returns grown {
    begins_as(result.tale, grown)
      and result.tale.mound.breath == (options.breath else grown.mound.breath)
  }

  // At that breath the mound can be won, and par is the length of a shortest win.
  claim if succeeds {
    shortest.takes(result.tale.mound, result.tale.start.position, 2 * result.par_days)
  }

  // Whatever the player did first, the story that `solve` tells ends in a win.
  claim if succeeds and options.command is :solve(_, _) {
    result.tale.mound.is_won(result.tale.latest().position)
  }

  // From where the player's own moves end, no win is shorter than the rest of that story.
  claim if succeeds and options.command is :solve(_, words) {
    shortest.needs_more_than(
      result.tale.mound,
      result.tale.at(words.size).position,
      result.tale.turns.size - words.size - 1,
    )
  }

  // Unless the player names a bead, one that hasn't moved is never traced while another has.
  claim if succeeds and options.trace is none {
    every bead in result.tale.named_beads() {
      if result.tale.detour(bead).steps > 0 { result.tale.detour(result.traced).steps > 0 }
    }
  }

  // Only a hint has advice, and its moves' costs add up to the days that the best win is over par.
  claim if succeeds {
    (result.advice is not none) == (options.command is :hint(_, _))
  }

  claim if succeeds and result.advice is some(given) {
    hints.measures(result.tale, given.turns_to_win)
      and hints.total_cost(given, result.tale.turns.size) == given.best_days() - result.par_days
  }

  // Nobody is told more than they asked for.
  claim if succeeds and result.advice is some(given) and options.level != 3 {
    given.offers.all(offer => offer.cost is none)
      and given.nudge is not some(:carry(_, _))
      and (options.level == 2 or given.nudge is none)
  }

  (seed, moves) = match options.command {
    :grow(seed) => (seed, List<Move>())
    :play(seed, words) | :solve(seed, words) | :hint(seed, words) => (seed, read_moves(words))
  }

  puzzle = at_breath(growing.grow(seed, options.size), options.breath)
  var tale = Story(puzzle.mound, puzzle.start)
  play_all(edit tale, moves)
  if options.command is :solve(_, _) {
    play_all(edit tale, puzzle.answer_from(tale.latest().position))
  }

  traced = bead_to_trace(tale, options.trace)
  advice = if options.command is :hint(_, _) {
    some(advise(tale, options.level else 1))
  } else {
    none
  }

  if advice is some(given) {
    proof hints.costs_add_up(tale, given, tale.turns.size)
  }

  Telling { seed, scale: options.size, par_days: puzzle.par_days(), tale, traced, advice }
}

fn main() -> u8 {
  // A run that's refused prints no report and saves no storyboard.
  claim before Console.print(_) { tell returned _ }
  claim before io.save_or_print(_, _) { tell returned _ }

  options = cli.read<Options>("mound") catch e { return cli.report(e) }
  telling = tell(options) catch stop {
    return io.report(stop.exit_code, "mound: {system.unquoted_line(stop.message)}")
  }

  if options.out is some(file) {
    io.save_or_print(file.path(), add => add(storyboard.draw(telling))) catch e {
      return io.report(3, "mound: the storyboard wasn't saved: {e}")
    }
  }

  Console.print(telling.text())
  0
}
