// fieldpath DECLARATIONS [ACCESSES]
//
// Exits with 1 if an access has no reading, 2 for input that can't be read, and 3 for lost output.
import cli
import io
import scan
import system
import ./accesses
import ./declarations
import ./layout
import ./report

// Rewrites address arithmetic as field and array accesses. DECLARATIONS has C records. ACCESSES, or
// standard input, declares bases such as `struct item *p;`, and has one access on each line, such
// as `*(int *)(p + 40*i + 12)` or `p + 40*i + 12 : 4`. Offsets and widths are in bytes.
data Options {
  declarations: cli.File,
  accesses: cli.FileOrDash?,
  all: Bool,                        // show the lower ranks too
  near: u16 = 8,                    // weigh N accesses on each side of one
  target: layout.Target = :x86_64,  // lay records out for this processor
}

Options is cli.Cli {
  declarations as "DECLARATIONS",
  accesses as "ACCESSES",
  all as "-a --all",
  near as "--near N",
  target as "--target"
}

// The ways that a run can fail. Each one holds the message for the user.
type Failure = bad_input(Text) | write_failed(Text)

// Only a comment can have bytes that aren't ASCII, so their encoding doesn't matter.
fn read_source(path: Path?) -> Text {
  bytes = io.reader_or_stdin(path).read_all() catch e { fail Failure.bad_input("{e}") }
  (bytes.strip_prefix("\u{feff}") else bytes).utf8_lossy()
}

fn syntax_error(file: Str, error: scan.ParseError) -> Failure {
  :bad_input("{file}:{error.line}:{error.column}: {error.message}")
}

// Returns how many accesses have no reading.
fn run(options: Options) -> Int {
  records = read_source(options.declarations.path())
  var scope = declarations.parse(records, options.target) catch e {
    fail syntax_error(options.declarations.text(), e)
  }

  source = read_source(options.accesses?.path())
  list = accesses.parse(edit scope, source) catch e {
    fail syntax_error(options.accesses?.text() else "-", e)
  }

  var unread = 0
  shown = report.Options { show_all: options.all, near: options.near }
  io.with_stdout(write => unread = report.write_all(scope, list, shown, write)) catch e {
    fail Failure.write_failed("the output is incomplete: {e.text()}")
  }

  unread
}

// Prints the message on standard error, with any control characters escaped, and returns the code.
fn report_error(exit_code: u8, message: Str) -> u8 {
  io.report(exit_code, "fieldpath: {system.unquoted_line(message)}")
}

fn main() -> u8 {
  options = cli.read<Options>("fieldpath") catch e { return cli.report(e) }
  unread = run(options) catch failure {
    return match failure {
      :bad_input(message) => report_error(2, message)
      :write_failed(message) => report_error(3, message)
    }
  }

  if unread == 0 { return 0 }
  report_error(1, "no reading for {unread.with_noun("access", "accesses")}")
}
