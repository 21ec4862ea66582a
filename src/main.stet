// The command: it reads a program, profiles it and prints the report. Nothing else does any I/O.
import cli
import io
import system
import ./advice
import ./affinity { Window }
import ./cache { Capacity, LineSize }
import ./declarations
import ./irregular { Irregular }
import ./machine
import ./meter { Notices }
import ./parser
import ./replay { Geometry }
import ./report
import ./settings { Settings }

// Runs a simulated program, learns which record fields it uses together, and proposes layouts that
// touch fewer cache lines.
data Options {
  file: cli.FileOrDash?,        // the program to run, or else standard input
  window: Window = 8,           // how many uses apart two fields can be and count as used together
  line_size: LineSize = 64,     // the bytes in a memory line
  cache_lines: Capacity = 512,  // the lines that the cache holds
  seed: Int = 1,                // the seed for the program's random choices
  declare: Bool,                // also print the recommended layouts as records, to paste in
}

Options is cli.Cli { file as "FILE" }

type NoticePrinter {}

NoticePrinter is Notices {
  fn slow_replay(self, reason: Irregular) {
    io.print_error("affinity: replaying the trace, which is slow: {reason.message()}")
  }
}

fn analyze(source: [u8], options: Options) -> Text {
  Options { window, line_size, cache_lines, seed, .. } = options
  settings = Settings { window, geometry: Geometry { line_size, cache_lines }, seed }
  program = parser.parse(source)
  findings = with Notices = NoticePrinter {} { advice.advise(program, settings) }
  var text = report.render(findings)
  if options.declare { text.add(declarations.render(program, findings.all_advice)) }
  text
}

fn report_error(exit_code: u8, message: Str) -> u8 {
  io.report(exit_code, "affinity: {system.unquoted_line(message)}")
}

fn main() -> u8 {
  options = cli.read<Options>("affinity") catch e { return cli.report(e) }
  path = if options.file is some(file) { file.path() } else { none }
  source = io.reader_or_stdin(path).read_all() catch e { return report_error(2, "{e}") }
  text = analyze(source, options) catch e {
    return match e {
      parser.InvalidProgram(error) => report_error(1, "line {error.line}: {error.message}")
      machine.Fault(fault) => report_error(1, "line {fault.line}: {fault.message()}")
    }
  }

  io.write_stdout(text) catch e { return report_error(3, "the output is incomplete: {e}") }

  0
}
