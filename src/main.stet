// The command: reads the files, has them solved, and prints the report.
import cli
import io
import system
import ./network { Network }
import ./report { Detail, RowLimit }
import ./solver { Limits }
import ./study
import ./town { Town }

// Spreads a town's trips over its roads until nobody can find a faster route, and tests whether
// a proposed change helps.
data Options {
  town: cli.File,               // the roads, junctions, bans and trips
  proposal: cli.File?,          // changes to test
  routes: Bool,                 // also list the routes in use
  summary: Bool,                // leave out the tables of roads, junctions and journeys
  tolerance: Tolerance = 1e-9,  // stop when nobody can save more than this share of their time
  max_rounds: Rounds = 500,     // stop after this many rounds, settled or not
  worse: RowLimit?,             // list up to this many journeys that the proposal makes worse
} where worse is none or proposal is not none, "--worse needs a proposal"

type Tolerance = F64 where 0 <= it < 1, "must be at least 0 and less than 1"
type Rounds = Int where it >= 0, "can't be negative"

Options is cli.Cli {
  town as "TOWN", proposal as "PROPOSAL", tolerance as "--tolerance SHARE", worse as "--worse N"
}

data Failure { exit_code: u8, message: Text }

const mistake_in_file: u8 = 1
const unreadable_file: u8 = 2
const lost_output: u8 = 3

fn read_file(file: cli.File) -> Text {
  io.read_text(file.path()) catch e { fail Failure { exit_code: unreadable_file, message: "{e}" } }
}

fn mistake(file: cli.File, line: town.BadLine) -> Failure {
  Failure { exit_code: mistake_in_file, message: "{file.text()}:{line.number}: {line.message}" }
}

fn read_town(file: cli.File) -> Town {
  claim if succeeds { result.is_as_described() }

  text = read_file(file)
  town.parse(text) catch line { fail mistake(file, line) }
}

fn read_proposal(today: Town, file: cli.File) -> Network {
  proved require today.is_as_described()

  text = read_file(file)
  today.network_with(text) catch line { fail mistake(file, line) }
}

fn run(options: Options) {
  // What's studied is the town and the proposal that were read, with the limits that were given.
  claim before study.run(network, _, demands, _) {
    last read_town returned described
      and identical(network, described.network)
      and demands == described.demands()
  }

  claim before study.run(_, changed, _, _) {
    if changed is some(network) {
      last read_proposal returned described and identical(network, described)
    } else {
      options.proposal is none
    }
  }

  claim before study.run(_, _, _, given) {
    given.tolerance == options.tolerance and given.max_rounds == options.max_rounds
  }

  // The whole of the report on that study is printed.
  claim before report.write(results, _) {
    last study.run returned studied and identical(results, studied)
  }

  claim if succeeds {
    last report.write returned text and io.printed() == text.bytes
  }

  today = read_town(options.town)
  proposed = if options.proposal is some(file) { read_proposal(today, file) } else { none }
  limits = Limits { tolerance: options.tolerance, max_rounds: options.max_rounds }
  detail = Detail {
    has_tables: not options.summary,
    has_routes: options.routes,
    worse_rows: options.worse,
  }

  output = report.write(study.run(today.network, proposed, today.demands(), limits), detail)
  io.with_stdout(add => add(output)) catch e {
    fail Failure { exit_code: lost_output, message: "the output is incomplete: {e.text()}" }
  }
}

fn main() -> u8 {
  options = cli.read<Options>("traffic") catch e { return cli.report(e) }
  run(options) catch failure {
    return io.report(failure.exit_code, "traffic: {system.unquoted_line(failure.message)}")
  }

  0
}
