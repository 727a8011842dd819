// Reading the files, and the message and exit code for each thing that can go wrong.
import server/scenarios { CommandResult, run_command, start_command }
import ../main { report_on_town, rows_under, saved_report, with_proposal, with_town }
import ../samples { braess }

test "a file from Windows is read to its last line, with its comments and quoted names"
    with scenarios {
  lines: List<Text> = [
    "# Counted in May",
    `road "High St" Mill <-> "Old Quay" minutes 4 capacity 10 delay 0  # two-way`,
    "",
    `road Lane Mill <-> "Old Quay" minutes 6 capacity 10 delay 0`,
    `close "High St" from Mill`,
    `change "High St" from "Old Quay" minutes 3`,
    `trips Mill -> "Old Quay" 2`,
    "trips Mill -> Mill 5",
    `trips "Old Quay" -> Mill 4`,
    "trips Mill -> Farm 0",
    `trips Mill -> "Old Quay" 1`,
  ]
  town = "\u{feff}" + lines.join("\r\n")
  report = report_on_town(town, "--routes")
  expect rows_under(report, "Routes") == [
    "From To Trips Minutes Roads",
    "Mill Old Quay 3.0 6.00 Lane",
    "Mill Mill 5.0 0.00 -",
    "Old Quay Mill 4.0 3.00 High St",
  ]
  expect report == saved_report("file-from-windows")
}

test "each mistake has its message and exit code" with scenarios {
  with_town("# Roads\nclose High", () => {
    expect run_command("town") == CommandResult {
      exit_code: 1,
      stderr: "traffic: town:2: there's no road \"High\" before this line\n",
    }

    expect run_command("x")
      == CommandResult { exit_code: 2, stderr: "traffic: \"x\": no such file or folder\n" }
    for arguments in ["", "town --tolerance 1", "town --tolerance nan", "town --max-rounds -1"] {
      expect run_command(arguments).exit_code == 2
    }
  })
}

test "a mistake in a proposal names that file" with scenarios {
  with_proposal(braess, "open Shortcut", () => {
    expect run_command("town proposal") == CommandResult {
      exit_code: 1,
      stderr: "traffic: proposal:1: there's no road \"Shortcut\" before this line\n",
    }
  })
}

test "a trips line in a proposal is a mistake" with scenarios {
  town = "road High Mill -> Quay minutes 5 capacity 10 delay 0\ntrips Mill -> Quay 4\n"
  with_proposal(town, "change High minutes 3\ntrips Mill -> Quay 1\n", () => {
    expect run_command("town proposal") == CommandResult {
      exit_code: 1,
      stderr: "traffic: proposal:2: a proposal can't add trips, since it's judged on the same ones\n",
    }
  })
}

test "a ban at a misspelled place is a mistake" with scenarios {
  town = """
    road High Mill <-> Market minutes 4 capacity 100 delay 0
    ban through at Markte
    trips Mill -> Market 10
    """
  with_town(town, () => {
    expect run_command("town") == CommandResult {
      exit_code: 1,
      stderr: "traffic: town:2: no road touches \"Markte\" before this line\n",
    }
  })
}

test "a comment doesn't hide the rest of a file whose lines end with CR alone" with scenarios {
  with_town("# Braess's network\n{braess}".replace("\n", "\r"), () => {
    expect run_command("town") == CommandResult {
      exit_code: 1,
      stderr: "traffic: town:1: a line has to end with LF or CR LF, and no other line break\n",
    }
  })
}

test "a reader that goes away ends the tool with 141" with scenarios {
  with_town(braess, () => {
    process = start_command("town")
    process.close_output()
    expect process.wait_for_exit(1m) == 141
  })
}
