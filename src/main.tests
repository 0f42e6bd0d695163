// These tests run the real main on a simulated machine. So do those in src/command/, which has a
// file for each subject, and uses the helpers here.
import server/scenarios { CommandResult, run_command, write_file }
import ./model
import ./random_exports { random_export }

with scenarios

const strings_export: [u8] = embed "../examples/strings.ir"
const heap_export: [u8] = embed "../examples/heap.ir"

pub const strings = File { name: "strings.ir", contents: strings_export }
pub const heap = File { name: "heap.ir", contents: heap_export }

pub data File { name: Text, contents: List<u8> }

// An export marks each line that its test names, as in `# line 7`. The marks are checked here.
pub fn File.new(name: Str, contents: [u8]) -> File {
  expect_right_marks(contents)
  File { name, contents }
}

fn expect_right_marks(export: [u8]) {
  for index, line in export.utf8_lossy().lines() {
    if line.cut_text("# line ").1 is some(mark) { expect mark.to_int() == index + 1 }
  }
}

// Runs the command on a machine that has just these files.
pub fn run_tool(arguments: Str, files: [File] = [], input: [u8] = []) -> CommandResult {
  var run = CommandResult {}
  scenarios.run(main, autostart: false, () => {
    for file in files { write_file(file.name, file.contents) }
    run = run_command(arguments, input: input)
  })

  run
}

// Names the files on the command line, in this order.
pub fn run_on(files: [File]) -> CommandResult {
  run_tool(files.map(file => file.name).join(" "), files)
}

pub fn run_on_input(input: [u8]) -> CommandResult {
  expect_right_marks(input)
  run_tool("", input: input)
}

test "a hazard is followed across files, in either order" {
  stdout = """
    strings.ir:8: hazard in concat: `right` is held across a call to allocate
      unprotected since entry: entry
      used later at line 12: entry -> fill
      calls that lead to a collection:
        strings.ir:8: concat calls allocate
        heap.ir:11: allocate calls collect_garbage, the collector

    1 hazard in 3 functions, of which 3 may collect

    """
  expect run_on([strings, heap]) == CommandResult { exit_code: 1, stdout }
  expect run_on([heap, strings]) == CommandResult { exit_code: 1, stdout }
}

test "an export with no hazard passes, from a file or standard input" {
  passed = CommandResult { stdout: "0 hazards in 1 function, of which 1 may collect\n" }
  expect run_on([heap]) == passed
  expect run_on_input(heap.contents) == passed
}

test "the command's report and exit code agree with the model" (seed: u64) {
  plain = random_export(seed)
  export = (if each(false, true) { plain.with_noreturn(seed) } else { plain }).completed()
  run = run_on(export.files.map(file => File(file.name, file.text())))
  counts = model.expect_report(export, run.stdout)
  expect run.exit_code == (if counts.hazards + counts.errors > 0 { 1 } else { 0 })
    and run.stderr == ""
}

test "standard input is left alone when files are named" {
  names = each("heap.ir", "heap.ir strings.ir")
  files = [heap, strings]
  expect run_tool(names, files, input: "not an export") == run_tool(names, files)
}

test "a file's name can't put control characters in the report" {
  run = run_on([File("a\u{1b}.ir", strings.contents), heap])
  expect run.exit_code == 1 and not run.stdout.contains("\u{1b}")
}

test "the command line has help" {
  expect run_tool("--help").stdout.contains("usage: gchazards")
  expect run_tool("--quiet").exit_code == 2
}
