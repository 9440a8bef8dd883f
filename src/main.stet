// lostmatch --found FILE --claims FILE [--synonyms FILE] [--nearby FILE] [--ignore FILE]
//   [--decisions FILE] [--margin N] [--top N]
import cli
import io
import system
import ./decisions
import ./ignore_list
import ./inputs { Inputs }
import ./office { Margin }
import ./places
import ./problem { Problem }
import ./records
import ./report { Top }
import ./synonyms

// Ranks found items against lost property claims, and holds close calls for review.
data Options {
  found: cli.File,       // CSV with the columns id, description, place and found_on
  claims: cli.File,      // CSV with the columns id, description, place and lost_on
  synonyms: cli.File?,   // on each line, words that mean the same, with commas between
  nearby: cli.File?,     // on each line, places that are near one another, with commas between
  ignore: cli.File?,     // words to leave out of every description, with commas between
  decisions: cli.File?,  // CSV with the columns claim, item and decision
  margin: Margin = 10,   // scores within this many points, out of 100, are a near tie
  top: Top = 3,          // how many items to list for each claim
}

Options is cli.Cli

type Failure = bad_input(Text) | read_failed(Text) | write_failed(Text)

table exit_code(failure: Failure) -> u8 {
  :bad_input(_)    => 1
  :read_failed(_)  => 2
  :write_failed(_) => 3
}

// A file that wasn't named is read as an empty one.
fn load<T: Owned>(file: cli.File?, parse: fn(Str) -> T fails Problem) -> T {
  name = file?.text() else ""
  text = if file is some(named) {
    io.read_text(named.path()) catch e { fail Failure.read_failed("{e.unquoted()}") }
  } else {
    ""
  }

  parse(text) catch e { fail Failure.bad_input("{name}: line {e.line}: {e.message}") }
}

fn run(options: Options) {
  // A file that can't be read, or has a mistake, stops the run before anything is reported.
  claim before report.write(_, _, _, _) {
    io.read_text never failed
      and places.read never failed
      and synonyms.read never failed
      and ignore_list.read never failed
      and records.read never failed
      and decisions.read never failed
  }

  // The report is on all the records that were read, with the margin that was asked for.
  claim before report.write(inputs, margin, _, _) {
    margin == options.margin
      and (any records.read(_, source) returned read { source == :items and read == inputs.items })
      and any records.read(_, source) returned read { source == :claims and read == inputs.claims }
  }

  // It has the decisions just when a file of them was named, and they're about those same records.
  claim before report.write(inputs, _, _, _) {
    if options.decisions is none {
      inputs.decisions is none
    } else {
      any decisions.read(_, lost, found) returned read {
        inputs.decisions == read and lost == inputs.claims and found == inputs.items
      }
    }
  }

  // It has all the words to ignore that were read.
  claim before report.write(inputs, _, _, _) {
    any ignore_list.read(_) returned read { read == inputs.ignored }
  }

  claim if succeeds { report.write returned _ }

  known = load(options.synonyms, text => synonyms.read(text))
  nearby = load(options.nearby, text => places.read(text, known))
  ignored = load(options.ignore, text => ignore_list.read(text))
  items = load(options.found, text => records.read(text, :items))
  claims = load(options.claims, text => records.read(text, :claims))
  decisions_made =
    options.decisions.map(file => load(file, text => decisions.read(text, claims, items)))

  inputs = Inputs { claims, items, synonyms: known, ignored, nearby, decisions: decisions_made }
  io.with_stdout(add => report.write(inputs, options.margin, options.top, add)) catch e {
    fail Failure.write_failed("the report is incomplete: {e}")
  }
}

fn main() -> u8 {
  options = cli.read<Options>("lostmatch", reject_repeats: true) catch e { return cli.report(e) }
  run(options) catch failure {
    message = match failure {
      :bad_input(text) | :read_failed(text) | :write_failed(text) => text
    }

    return io.report(exit_code(failure), "lostmatch: {system.unquoted_line(message)}")
  }

  0
}
