// These tests run the real main on a simulated machine. The helpers are shared with the files that
// do so for one subject, whose names start with list_ or rewrite_.
import server/scenarios { CommandResult, run_command, start_command }

const records = `
  struct vec { float x, y; };
  struct item { char tag; int id; long key; struct vec at[3]; };
  struct scene { int count; struct item items[8]; };
  union word { long whole; struct vec halves; double real; };
  `

pub fn with_tool(scene: fn()) { with_records(records, scene) }

pub fn with_records(header: Str, scene: fn()) {
  files = [("r.h", header), ("bad.h", "struct s \{\n  foo x;\n};"), ("list", "int *p;\np : 4\n")]
  scenarios.run(main, autostart: false, files: files.map(x => (x.0, x.1.bytes)), scene)
}

pub fn printed(input: Str, options: Str = "") -> Text {
  outcome = run_command("r.h {options}", input: input)
  expect outcome.exit_code == 0 and outcome.stderr == ""
  outcome.stdout.trim_end()
}

test "each exit code" with scenarios {
  with_tool(() => {
    expect run_command("r.h list").exit_code == 0
    expect run_command("r.h -", input: "") == CommandResult {}
    expect run_command("r.h", input: "long *p;\np + 3*i") == CommandResult {
      exit_code: 1,
      stdout: "2: p + 3*i\n  no reading: no array at this offset from long can be indexed by 3*i\n",
      stderr: "fieldpath: no reading for 1 access\n",
    }

    expect run_command("bad.h list")
      == CommandResult { exit_code: 2, stderr: "fieldpath: bad.h:2:3: foo isn't a known type\n" }
    expect run_command("r.h", input: "int *p;\np\np +")
      == CommandResult { exit_code: 2, stderr: "fieldpath: -:3:4: expected a number or a name\n" }
    expect run_command("x")
      == CommandResult { exit_code: 2, stderr: "fieldpath: \"x\": no such file or folder\n" }
    expect run_command("--help").stdout.contains("usage")
  })
}

test "a reader that goes away ends the tool with 141" with scenarios {
  with_tool(() => {
    process = start_command("r.h list")
    process.close_output()
    expect process.wait_for_exit(1m) == 141
  })
}

test "a 32-bit target has its own sizes, and wraps at 32 bits" with scenarios {
  with_tool(() => {
    output = printed("struct item *p;\n*(int *)((int)p + i * 0x24 + 0xffffffe4)", "--target i386")
    expect output.contains("1. p[i - 1].key\n")
  })
}
