// The command that drives the library: it reads a dossier, and prints the report.
import cli
import io
import json
import system
import time { Date }
import ./dossier { Dossier, Problem }
import ../report
import ../rights

// Shows how far each household on a lane has come toward a right of way.
data Options {
  file: cli.FileOrDash,  // the dossier, in JSON, or - for standard input
  as_of: Date?,          // replay up to this day, in place of the dossier's own
  timeline: Bool,        // also show which days counted, and why the others didn't
}

Options is cli.Cli { file as "FILE", as_of as "--as-of DATE" }

fn report_for(options: Options) -> Text {
  dossier = Dossier.from_json(io.reader_or_stdin(options.file.path()).read_all())
  households = rights.assess(dossier, options.as_of)
  report.render(dossier, households, with_timeline: options.timeline, as_of: options.as_of)
}

fn complain(exit_code: u8, message: Str) -> u8 {
  io.report(exit_code, "long-use: {system.unquoted_line(message)}")
}

fn main() -> u8 {
  options = cli.read<Options>("long-use") catch e { return cli.report(e) }
  text = report_for(options) catch e {
    return match e {
      json.Error(reason) => complain(1, "{reason}")
      Problem(problem) => complain(1, problem.text())
      io.Error(reason) => complain(2, "{reason}")
    }
  }

  io.with_stdout(add => add(text)) catch e { return complain(3, "the report is incomplete: {e}") }
  0
}
