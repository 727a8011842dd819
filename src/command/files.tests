// Reading the files, and the message and exit code for each thing that can go wrong.
import server/scenarios { CommandResult, run_command, start_command }
import ../main { with_proposal, with_town }
import ../samples { braess }

test "each mistake has its message and exit code" with scenarios {
  with_town("# Roads\nclose High", () => {
    expect run_command("town") == CommandResult {
      exit_code: 1,
      stderr: "traffic: town:2: there's no road \"High\" before this line\n",
    }

    expect run_command("x")
      == CommandResult { exit_code: 2, stderr: "traffic: \"x\": no such file or folder\n" }
    for arguments in ["", "town --tolerance 1", "town --tolerance nan", "town --max-rounds -1"] {
      expect run_command(arguments).exit_code == 2
    }
  })
}

test "a mistake in a proposal names that file" with scenarios {
  with_proposal(braess, "open Shortcut", () => {
    expect run_command("town proposal") == CommandResult {
      exit_code: 1,
      stderr: "traffic: proposal:1: there's no road \"Shortcut\" before this line\n",
    }
  })
}

test "a ban at a misspelled place is a mistake" with scenarios {
  town = """
    road High Mill <-> Market minutes 4 capacity 100 delay 0
    ban through at Markte
    trips Mill -> Market 10
    """
  with_town(town, () => {
    expect run_command("town") == CommandResult {
      exit_code: 1,
      stderr: "traffic: town:2: no road touches \"Markte\" before this line\n",
    }
  })
}

test "a comment doesn't hide the rest of a file whose lines end with CR alone" with scenarios {
  with_town("# Braess's network\n{braess}".replace("\n", "\r"), () => {
    expect run_command("town") == CommandResult {
      exit_code: 1,
      stderr: "traffic: town:1: a line has to end with LF or CR LF, and no other line break\n",
    }
  })
}

test "a reader that goes away ends the tool with 141" with scenarios {
  with_town(braess, () => {
    process = start_command("town")
    process.close_output()
    expect process.wait_for_exit(1m) == 141
  })
}
