import cli
import io
import ./answer_key { key_page }
import ./books { make_book }
import ./casting { make_puzzle }
import ./command_line { Options, random_seed }
import ./contents { contents }
import ./pages { puzzle_page }
import ./saving { save_and_list }

fn run(options: Options) {
  match options.out {
    some(folder) => save_and_list(options, folder.path())
    none => io.write_stdout(text_to_print(options, options.seed else random_seed()))
  }
}

// Returns a book's contents, a key or a page.
fn text_to_print(options: Options, seed: u64) -> Text {
  if options.book is some(size) { return contents(make_book(options.plan(size, seed))) }

  puzzle = make_puzzle(options.recipe(seed))
  if options.key { key_page(puzzle, options.paper) } else { puzzle_page(puzzle, options.paper) }
}

fn main() -> u8 {
  options = cli.read<Options>("twins") catch e { return cli.report(e) }
  run(options) catch e {
    return match e {
      casting.NoFairCrowd(_) => io.report(1, "twins: no fair puzzle was found, so try another seed")
      io.Error(reason) => io.report(3, "twins: {reason}")
    }
  }

  0
}
