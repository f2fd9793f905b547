// The windplan command: reads a request, plans it and prints the report.
import cli
import io
import system
import ./input { read_request }
import ./layout { as_text }
import ./planner { plan }
import ./report { Report }

// Fits turbine jobs and crews into a forecast's calm spells. Reads a JSON request from FILE, or
// from standard input.
data Options {
  file: cli.FileOrDash?,
  json: Bool,  // print the plan as JSON
}

Options is cli.Cli { file as "FILE" }

fn main() -> u8 {
  options = cli.read<Options>("windplan") catch e { return cli.report(e) }
  source = io.reader_or_stdin(options.file?.path()).read_all() catch e {
    return io.report(2, "windplan: {e}")
  }

  request = read_request(source) catch e {
    return io.report(1, "windplan: {system.unquoted_line(e.message)}")
  }

  report = Report(request, plan(request))
  io.write_stdout(if options.json { report.as_json() } else { as_text(report) }) catch e {
    return io.report(3, "windplan: the output is incomplete: {e}")
  }

  0
}
