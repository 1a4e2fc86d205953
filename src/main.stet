// The command line. Only this module reads arguments or writes anything.
import cli
import ./growing { Scale }
import ./story { Story }
import ./text_map

// A puzzle about termite ventilation, in which night undoes whatever day did.
data Options {
  size: Scale = :medium,  // how big a mound to grow
  command: Command,
}

type Command =
  | grow(seed: u64)  // show the mound that this number grows

Options is cli.Cli { size as "-s --size", command as "COMMAND" }

fn main() -> u8 {
  options = cli.read<Options>("mound") catch e { return cli.report(e) }
  :grow(seed) = options.command
  puzzle = growing.grow(seed, options.size)
  Console.print(text_map.draw(Story(puzzle.mound, puzzle.start)))
  Console.print("\n{text_map.key}")
  0
}
