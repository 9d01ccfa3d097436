import cli
import io
import ./casting
import ./puzzles { CrowdSize, Differences, Recipe }
import ./sheets

// Makes an SVG page of gift bearers, only two of whom are exactly alike.
data Options {
  seed: u64?,                    // the puzzle's number, which is random if it's left out
  figures: CrowdSize = 40,       // how many gift bearers there are
  differences: Differences = 1,  // how many details set a figure apart from its near match
  black_and_white: Bool,         // draw line art, in which no difference depends on color
}

Options is cli.Cli {
  seed as "-s --seed",
  figures as "-n --figures",
  differences as "-d --differences",
  black_and_white as "-b --black-and-white"
}

// A number that the program picks is kept short, so that it's easy to copy from a printed page.
const random_seeds = 1_000_000

fn Options.recipe(self) -> Recipe {
  Recipe {
    seed: @seed else u64(Random.below(random_seeds)),
    size: @figures,
    differences: @differences,
    mode: if @black_and_white { :black_and_white } else { :color },
  }
}

fn run(options: Options) {
  puzzle = casting.make_puzzle(options.recipe())
  io.write_stdout(sheets.puzzle_page(puzzle))
}

fn main() -> u8 {
  options = cli.read<Options>("twins") catch e { return cli.report(e) }
  run(options) catch e {
    return match e {
      casting.NoFairCrowd(_) => io.report(1, "twins: no fair puzzle was found, so try another seed")
      io.Error(reason) => io.report(3, "twins: {reason}")
    }
  }

  0
}
