// fieldpath DECLARATIONS [ACCESSES]
//
// Exits with 1 if an access has no reading or is left, 2 for input that can't be read, and 3 for
// lost output.
import cli
import io
import scan
import system
import ./accesses
import ./declarations
import ./layout
import ./report
import ./rewrite
import ./scope { Scope }

// Rewrites address arithmetic as field and array accesses. DECLARATIONS has C records. ACCESSES, or
// standard input, declares bases such as `struct item *p;`, and has one access on each line, such
// as `*(int *)(p + 40*i + 12)` or `p + 40*i + 12 : 4`. Offsets and widths are in bytes.
// With --rewrite, ACCESSES is C source, which is printed with its accesses replaced.
data Options {
  declarations: cli.File,
  accesses: cli.FileOrDash?,
  rewrite: Bool,                    // replace the accesses in C source
  all: Bool,                        // show the lower ranks too
  near: u16 = 8,                    // weigh N accesses on each side of one
  target: layout.Target = :x86_64,  // lay records out for this processor
}

Options is cli.Cli {
  declarations as "DECLARATIONS",
  accesses as "ACCESSES",
  all as "-a --all",
  near as "--near N",
  target as "--target"
}

// The ways that a run can fail. Each one holds the message for the user.
type Failure = bad_input(Text) | write_failed(Text)

fn read_bytes(path: Path?) -> List<u8> {
  io.reader_or_stdin(path).read_all() catch e { fail Failure.bad_input("{e}") }
}

// Only a comment can have bytes that aren't ASCII, so their encoding doesn't matter.
fn read_text(path: Path?) -> Text {
  bytes = read_bytes(path)
  (bytes.strip_prefix("\u{feff}") else bytes).utf8_lossy()
}

fn write_error(error: io.Error) -> Failure {
  :write_failed("the output is incomplete: {error.text()}")
}

fn syntax_error(file: Str, error: scan.ParseError) -> Failure {
  :bad_input("{file}:{error.line}:{error.column}: {error.message}")
}

// Returns what's wrong with some of the accesses, if anything is.
fn run(options: Options) -> Text? {
  records = read_text(options.declarations.path())
  scope = declarations.parse(records, options.target) catch e {
    fail syntax_error(options.declarations.text(), e)
  }

  shown = report.Options { show_all: options.all, near: options.near }
  if options.rewrite {
    rewrite_source(scope, options.accesses, shown)
  } else {
    explain_list(scope, options.accesses, shown)
  }
}

fn explain_list(take scope: Scope, file: cli.FileOrDash?, shown: report.Options) -> Text? {
  source = read_text(file?.path())
  list = accesses.parse(edit scope, source) catch e { fail syntax_error(file?.text() else "-", e) }
  var unread = 0
  io.with_stdout(write => unread = report.write_all(scope, list, shown, write)) catch e {
    fail write_error(e)
  }

  if unread == 0 { none } else { "no reading for {unread.with_noun("access", "accesses")}" }
}

fn rewrite_source(take scope: Scope, file: cli.FileOrDash?, shown: report.Options) -> Text? {
  source = read_bytes(file?.path())
  done = rewrite.rewrite(scope, source, shown) catch e {
    fail syntax_error(file?.text() else "-", e)
  }

  io.with_stdout(write => write(done.output)) catch e { fail write_error(e) }
  for entry in done.left { io.print_error(entry.trim_end()) }
  if done.left.is_empty() { none } else { "left {done.left.size.with_noun("access", "accesses")}" }
}

// Prints the message on standard error, with any control characters escaped, and returns the code.
fn report_error(exit_code: u8, message: Str) -> u8 {
  io.report(exit_code, "fieldpath: {system.unquoted_line(message)}")
}

fn main() -> u8 {
  options = cli.read<Options>("fieldpath") catch e { return cli.report(e) }
  shortfall = run(options) catch failure {
    return match failure {
      :bad_input(message) => report_error(2, message)
      :write_failed(message) => report_error(3, message)
    }
  }

  if shortfall is some(message) { report_error(1, message) } else { 0 }
}
