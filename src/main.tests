// These tests run the real main on a simulated machine.
import server/scenarios { CommandResult, run_command, write_file }
import ./model
import ./random_exports { random_export }

pub const strings: [u8] = embed "../examples/strings.ir"
pub const heap: [u8] = embed "../examples/heap.ir"

fn with_tool(scene: fn()) {
  scenarios.run(main, autostart: false, () => {
    write_file("strings.ir", strings)
    write_file("heap.ir", heap)
    scene()
  })
}

pub data File { name: Text, contents: List<u8> }

// An export marks each line that its test names, as in `# line 7`. The marks are checked here.
pub fn File.new(name: Str, contents: [u8]) -> File {
  expect_right_marks(contents)
  File { name, contents }
}

fn expect_right_marks(export: [u8]) {
  for index, line in export.utf8_lossy().lines() {
    if line.cut_text("# line ").1 is some(mark) { expect mark.to_int() == index + 1 }
  }
}

// Runs the command on a machine that has just these files.
pub fn run_tool(arguments: Str, files: [File] = [], input: [u8] = []) -> CommandResult {
  var run = CommandResult {}
  scenarios.run(main, autostart: false, () => {
    for file in files { write_file(file.name, file.contents) }
    run = run_command(arguments, input: input)
  })

  run
}

// Names the files on the command line, in this order.
pub fn run_on(files: [File]) -> CommandResult {
  run_tool(files.map(file => file.name).join(" "), files)
}

pub fn run_on_input(input: [u8]) -> CommandResult {
  expect_right_marks(input)
  run_tool("", input: input)
}

test "a hazard is followed across files, in either order" with scenarios {
  stdout = """
    strings.ir:8: hazard in concat: `right` is held across a call to allocate
      unprotected since entry: entry
      used later at line 12: entry -> fill
      calls that lead to a collection:
        strings.ir:8: concat calls allocate
        heap.ir:11: allocate calls collect_garbage, the collector

    1 hazard in 3 functions, of which 3 may collect

    """
  with_tool(() => {
    expect run_command("strings.ir heap.ir") == CommandResult { exit_code: 1, stdout }
    expect run_command("heap.ir strings.ir") == CommandResult { exit_code: 1, stdout }
  })
}

test "hazards come by file name before line" with scenarios {
  rest = "(ptr p) \{\ntop:\ncall gc()\nreturn p\n}"
  with_tool(() => {
    write_file("a.ir", "\n\nfunction g{rest}")
    write_file("b.ir", "function f{rest}\ncollector gc")
    report = run_command("b.ir a.ir").stdout
    expect report.starts_with("a.ir:5: hazard in g") and report.contains("\nb.ir:3: hazard in f")
  })
}

test "an export with no hazard passes, from a file or standard input" with scenarios {
  passed = CommandResult { stdout: "0 hazards in 1 function, of which 1 may collect\n" }
  with_tool(() => {
    expect run_command("heap.ir") == passed
    expect run_command("", input: heap.utf8_lossy()) == passed
  })
}

test "the command's report and exit code agree with the model" (seed: u64) with scenarios {
  plain = random_export(seed)
  export = (if each(false, true) { plain.with_noreturn(seed) } else { plain }).completed()
  with_tool(() => {
    for file in export.files { write_file(file.name, file.text()) }
    run = run_command(export.files.map(file => file.name).join(" "))
    counts = model.expect_report(export, run.stdout)
    expect run.exit_code == (if counts.hazards + counts.errors > 0 { 1 } else { 0 })
      and run.stderr == ""
  })
}

test "standard input is left alone when files are named" with scenarios {
  with_tool(() => {
    names = each("heap.ir", "heap.ir strings.ir")
    expect run_command(names, input: "not an export") == run_command(names)
  })
}

test "a file's name can't put control characters in the report" with scenarios {
  with_tool(() => {
    write_file("a\u{1b}.ir", strings)
    run = run_command("a\u{1b}.ir heap.ir")
    expect run.exit_code == 1 and not run.stdout.contains("\u{1b}")
  })
}

test "the command line has help" with scenarios {
  with_tool(() => {
    expect run_command("--help").stdout.contains("usage: gchazards")
    expect run_command("--quiet").exit_code == 2
  })
}
