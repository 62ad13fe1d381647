// These tests run the real main on a simulated machine.
import server/scenarios { CommandResult, run_command }
import ./history { Gate }
import ./samples { by_birch, date, mill_lane_json, one_stretch_dossier }

const mill_lane_report: Str = embed "../examples/mill-lane.txt"

fn with_tool(scene: fn()) {
  scenarios.run(main, autostart: false, files: [("lane.json", mill_lane_json)], scene)
}

fn run_on_example_with(before: Str, after: Str) -> CommandResult {
  run_command("-", input: mill_lane_json.replace(before, after))
}

test "the example gives its report, from a file or standard input" with scenarios {
  with_tool(() => {
    expect run_command("lane.json") == CommandResult { stdout: mill_lane_report }
    expect run_command("-", input: mill_lane_json) == CommandResult { stdout: mill_lane_report }
  })
}

test "--as-of shows how things stood on an earlier day" with scenarios {
  with_tool(() => {
    eve = run_command("lane.json --as-of 2005-01-12").stdout
    expect eve.contains("Lower: clock running, 99% done, 1 day to go\n")
    expect eve.contains("will complete on 2005-01-13 ") and not eve.contains("qualified on")
    expect run_command("lane.json --as-of 2005-01-13").stdout.contains(": qualified on 2005-01-13")
    expect run_command("lane.json --as-of 1990-01-01").stdout
      .ends_with("\nOak Farm has no recorded owner until 1995-01-01\n")
  })
}

test "a forecast heeds what the dossier records after --as-of" with scenarios {
  with_tool(() => {
    expect run_command("lane.json --as-of 2004-12-31").stdout
      .contains("        would complete on 2014-12-31, but for a new owner on 2010-03-01\n")
  })
}

test "use with no last day ends on the dossier's date, whatever --as-of says" with scenarios {
  with_tool(() => {
    options = each("-", "- --as-of 1990-01-01", "- --as-of 2004-12-31", "- --as-of 2040-12-31")
    copied = mill_lane_json.replace("2015-03-31", "2026-12-31")
    expected = run_command(options, input: copied).stdout
    var ongoing = run_command(options, input: copied.replace(`, "to": "2026-12-31"`, ""))
    for (kind, claims) in [("use", 4), ("no use", 1)] {
      record = "      out of date: a record of {kind}"
      warning = "{record} has no last day, and isn't followed past 2026-12-31\n"
      expect ongoing.stdout.count(warning) == if options.contains("2040") { claims } else { 0 }
      ongoing.stdout = ongoing.stdout.replace(warning, "")
    }

    expect ongoing == CommandResult { stdout: expected }
  })
}

test "open use with no last day can't begin before the first owner" with scenarios {
  with_tool(() => {
    early = run_on_example_with(`"from": "1984-05-01", "to": "1995-12-31"`, `"from": "1984-04-30"`)
    expect early == CommandResult {
      exit_code: 1,
      stderr: "long-use: history[0]: the use begins before the property's first owner, on 1984-05-01\n",
    }
  })
}

test "--timeline accounts for every day" with scenarios {
  with_tool(() => {
    input = mill_lane_json.replace(`"permission": "restarts"`, `"permission": "ignored"`)
    expect run_command("- --timeline", input: input).stdout.contains("""
            timeline
              1984-05-01 to 1995-12-31 (4,262 days): counted
              1996-01-01 to 1996-09-14 (258 days): not counted (no evidence of use)
              1996-09-15 to 2001-05-31 (1,720 days): counted
              2001-06-01 to 2011-05-31 (3,652 days): counted, despite permission
              2011-06-01 to 2026-12-31 (5,693 days): counted
      """)
  })
}

test "a gate that outlasts the grace is named as the reason for a restart" with scenarios {
  with_tool(() => {
    expect run_on_example_with("1999-09-30", "2000-09-30").stdout
      .contains("clock restarted on 2000-03-31: a gate, past the days of grace\n")
  })
}

test "dates may reach both ends of the calendar" with scenarios {
  with_tool(() => {
    input = mill_lane_json
      .replace("1984-05-01", "0000-01-01")
      .replace("2026-12-31", "9999-12-31")
      .replace(`"walking": 20, "driving": 20`, `"walking": 9999, "driving": 9999`)
    text = run_command("-", input: input).stdout
    expect text.contains("Route from the well along Upper, Lower: qualified on 9999-09-15\n")
    expect text.contains("Upper: clock running, 79% done") and not text.contains("will complete")
  })
}

test "a name can't add a line to the report" with scenarios {
  with_tool(() => {
    expect run_on_example_with("Dee Rao", `Dee\nRao`).stdout
      == mill_lane_report.replace("Dee Rao", "Dee\u{FFFD}Rao")
  })
}

test "a faulty dossier exits with 1, and a file that can't be read with 2" with scenarios {
  with_tool(() => {
    expect run_on_example_with(`["Oak Farm"]`, `["Oak"]`) == CommandResult {
      exit_code: 1,
      stderr: "long-use: history[3]: there's no property named \"Oak\"\n",
    }

    expect run_command("-", input: "\{")
      == CommandResult { exit_code: 1, stderr: "long-use: must be JSON, but ends too soon\n" }
    expect run_command("x")
      == CommandResult { exit_code: 2, stderr: "long-use: \"x\": no such file or folder\n" }
    expect run_command("lane.json --as-of 2005-02-30").exit_code == 2
  })
}

test "a misspelled keyholder or a missing file is named, and no report is printed" with scenarios {
  with_tool(() => {
    from = date("1990-01-01")
    dossier = one_stretch_dossier("2026-12-31", [
      :use(by_birch("1980-01-01", "2026-12-31")),
      :gate(Gate { stretch: "Lower", blocks: [:walking, :driving], keyholders: ["Brich"], from }),
    ])
    expect run_command("-", input: json.encode(dossier)) == CommandResult {
      exit_code: 1,
      stderr: "long-use: history[1]: there's no property named \"Brich\"\n",
    }

    expect run_command("missing.json") == CommandResult {
      exit_code: 2,
      stderr: "long-use: \"missing.json\": no such file or folder\n",
    }
  })
}

test "a route that doubles back is a faulty dossier" with scenarios {
  with_tool(() => {
    doubled = `"along": ["Upper", "Upper", "Upper", "Lower"]`
    expect run_on_example_with(`"along": ["Upper", "Lower"]`, doubled) == CommandResult {
      exit_code: 1,
      stderr: "long-use: properties[0].routes[0]: it names the stretch \"Upper\" more than once\n",
    }
  })
}

test "a damaged dossier is refused or assessed, and never crashes" (position: u16, new_byte: u8?) {
  var input = copy mill_lane_json.bytes
  index = Int(position) % input.size
  if new_byte is some(byte) { input[index] = byte } else { input.truncate(index) }
  dossier = Dossier.from_json(input) catch _ { return }
  households = rights.assess(dossier) catch _ { return }
  expect report.render(dossier, households).contains(", as of ")
}
