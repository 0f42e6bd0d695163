// These tests run the real main on a simulated machine.
import random
import server/scenarios { CommandResult, run_command, write_file }
import ./exports { expand }
import ./model
import ./random_exports { random_export }
import ./sketches { expected_refusal, expected_warnings, random_sketches }

pub const strings: [u8] = embed "../examples/strings.ir"
pub const heap: [u8] = embed "../examples/heap.ir"

fn with_tool(scene: fn()) {
  scenarios.run(main, autostart: false, () => {
    write_file("strings.ir", strings)
    write_file("heap.ir", heap)
    scene()
  })
}

pub data File { name: Text, contents: List<u8> }

// An export marks each line that its test names, as in `# line 7`. The marks are checked here.
pub fn File.new(name: Str, contents: [u8]) -> File {
  expect_right_marks(contents)
  File { name, contents }
}

fn expect_right_marks(export: [u8]) {
  for index, line in export.utf8_lossy().lines() {
    if line.cut_text("# line ").1 is some(mark) { expect mark.to_int() == index + 1 }
  }
}

// Runs the command on a machine that has just these files.
pub fn run_tool(arguments: Str, files: [File] = [], input: [u8] = []) -> CommandResult {
  var run = CommandResult {}
  scenarios.run(main, autostart: false, () => {
    for file in files { write_file(file.name, file.contents) }
    run = run_command(arguments, input: input)
  })

  run
}

// Names the files on the command line, in this order.
pub fn run_on(files: [File]) -> CommandResult {
  run_tool(files.map(file => file.name).join(" "), files)
}

pub fn run_on_input(input: [u8]) -> CommandResult {
  expect_right_marks(input)
  run_tool("", input: input)
}

pub fn refusal(message: Str) -> CommandResult {
  CommandResult { exit_code: 2, stderr: "gchazards: {message}\n" }
}

test "a hazard is followed across files, in either order" with scenarios {
  stdout = """
    strings.ir:8: hazard in concat: `right` is held across a call to allocate
      unprotected since entry: entry
      used later at line 12: entry -> fill
      calls that lead to a collection:
        strings.ir:8: concat calls allocate
        heap.ir:11: allocate calls collect_garbage, the collector

    1 hazard in 3 functions, of which 3 may collect

    """
  with_tool(() => {
    expect run_command("strings.ir heap.ir") == CommandResult { exit_code: 1, stdout }
    expect run_command("heap.ir strings.ir") == CommandResult { exit_code: 1, stdout }
  })
}

test "hazards come by file name before line" with scenarios {
  rest = "(ptr p) \{\ntop:\ncall gc()\nreturn p\n}"
  with_tool(() => {
    write_file("a.ir", "\n\nfunction g{rest}")
    write_file("b.ir", "function f{rest}\ncollector gc")
    report = run_command("b.ir a.ir").stdout
    expect report.starts_with("a.ir:5: hazard in g") and report.contains("\nb.ir:3: hazard in f")
  })
}

test "an export with no hazard passes, from a file or standard input" with scenarios {
  passed = CommandResult { stdout: "0 hazards in 1 function, of which 1 may collect\n" }
  with_tool(() => {
    expect run_command("heap.ir") == passed
    expect run_command("", input: heap.utf8_lossy()) == passed
  })
}

test "the command's report and exit code agree with the model" (seed: u64) with scenarios {
  plain = random_export(seed)
  export = (if each(false, true) { plain.with_noreturn(seed) } else { plain }).completed()
  with_tool(() => {
    for file in export.files { write_file(file.name, file.text()) }
    run = run_command(export.files.map(file => file.name).join(" "))
    counts = model.expect_report(export, run.stdout)
    expect run.exit_code == (if counts.hazards + counts.errors > 0 { 1 } else { 0 })
      and run.stderr == ""
  })
}

test "input that can't be checked never passes" with scenarios {
  with_tool(() => {
    expect run_command("heap.ir gone.ir") == refusal("\"gone.ir\": no such file or folder")
    expect run_command("", input: "") == refusal("the input defines no function")
    expect run_command("", input: "nogc f\n") == refusal("the input defines no function")
    expect run_command("", input: "\nreturn")
      == refusal("<stdin>:2: this line belongs inside a function")
    expect run_command("heap.ir heap.ir")
      == refusal("heap.ir:4: `allocate` is already defined at heap.ir:4")
  })
}

const concat_export =
  "function concat(ptr left, ptr right) [; ptr result; entry:; result = call allocate(); "
    + "use right; return result; ]"

const heap_bodies = "function allocate() [; entry:; call collect(); return 1; ]; "
  + "function collect() [; entry:; return; ]"

test "a collector that's misspelled or undeclared doesn't hide a hazard" with scenarios {
  stdout = """
    strings.ir:4: hazard in concat: `right` is held across a call to allocate
      unprotected since entry: entry
      used later at line 5: entry
      calls that lead to a collection:
        strings.ir:4: concat calls allocate
        heap.ir:4: allocate calls collect, the collector

    1 hazard in 3 functions, of which 3 may collect

    """
  with_tool(() => {
    write_file("strings.ir", expand(concat_export))
    write_file("heap.ir", expand("collector colect; {heap_bodies}"))
    expect run_command("strings.ir heap.ir")
      == refusal("heap.ir:1: the collector `colect` is neither defined nor called")
    write_file("heap.ir", expand(heap_bodies))
    expect run_command("strings.ir heap.ir") == refusal("the input declares no collector")
    write_file("heap.ir", expand("collector collect; {heap_bodies}"))
    expect run_command("strings.ir heap.ir") == CommandResult { exit_code: 1, stdout }
  })
}

test "input with no collector is refused even if it has a hazard" with scenarios {
  with_tool(() => {
    expect run_command("strings.ir") == refusal("the input declares no collector")
  })
}

test "a variable doesn't stand for the collector of that name" with scenarios {
  input = expand(
    "collector minor; collector major, full; "
      + "function step(int major) [; entry:; call minor(); call *major(); return; ]"
  )
  with_tool(() => {
    expect run_command("", input: input)
      == refusal("<stdin>:2: the collector `major` is neither defined nor called")
  })
}

test "the first missing collector that was read is given, at its first declaration" with scenarios {
  with_tool(() => {
    write_file("z.ir", expand("collector collect_garbage; collector young, old; collector young"))
    write_file("a.ir", "collector old, young")
    expect run_command("z.ir heap.ir a.ir")
      == refusal("z.ir:2: the collector `young` is neither defined nor called")
    expect run_command("a.ir heap.ir z.ir")
      == refusal("a.ir:1: the collector `old` is neither defined nor called")
  })
}

test "a collector may be just defined, or just called where no run gets to" with scenarios {
  with_tool(() => {
    write_file("names.ir", expand("collector minor, major; nogc never_mentioned"))
    write_file(
      "a.ir",
      expand(
        "function minor() [; entry:; return; ]; "
          + "function step(ptr p) [; entry:; return p; dead:; call major(); return p; ]"
      ),
    )
    expect run_command("names.ir a.ir")
      == CommandResult { stdout: "0 hazards in 2 functions, of which 1 may collect\n" }
  })
}

test "an empty file among others is refused, before any later mistake" with scenarios {
  with_tool(() => {
    write_file("heap.ir", expand("collector collect; {heap_bodies}"))
    write_file("strings.ir", "")
    write_file("blank.ir", "\u{feff} \t\r\n\n")
    write_file("bad.ir", "not an export\n")
    expect run_command("strings.ir heap.ir") == refusal("strings.ir: the file is empty")
    expect run_command("strings.ir") == refusal("strings.ir: the file is empty")
    expect run_command("heap.ir blank.ir bad.ir") == refusal("blank.ir: the file is empty")
    write_file("odd.ir", each("\r", "\u{feff}", "\u{feff}\u{feff}", "\n\u{feff}"))
    expect run_command("heap.ir odd.ir") == refusal("odd.ir: the file is empty")
    expect run_command("blank.ir gone.ir") == refusal("blank.ir: the file is empty")
    expect run_command("bad.ir blank.ir")
      == refusal("bad.ir:1: `not` doesn't begin any statement or declaration, at column 1")
  })
}

test "a comment is enough to make a file count" with scenarios {
  with_tool(() => {
    write_file("heap.ir", expand("collector collect; {heap_bodies}"))
    write_file("tables.ir", each("# tables.c has no functions\n", "\u{feff}\n #"))
    expect run_command("tables.ir heap.ir")
      == CommandResult { stdout: "0 hazards in 2 functions, of which 2 may collect\n" }
  })
}

test "input is refused just when it's wrong or incomplete" (seed: u64) with scenarios {
  var rng = random.new(seed)
  with_tool(() => {
    for _ in 0..20 {
      files = random_sketches(edit rng)
      for file in files { write_file(file.name, file.text()) }
      run = run_command(files.map(file => file.name).join(" "))
      if expected_refusal(files) is some(message) {
        expect run == refusal(message)
      } else {
        expect run.exit_code == 0 and run.stderr == ""
        expect run.stdout.starts_with("{expected_warnings(files)}0 hazards")
      }
    }
  })
}

test "a file whose lines end with CR alone isn't taken for one long comment" with scenarios {
  with_tool(() => {
    write_file("old.ir", strings.replace("\n", "\r"))
    expect run_command("old.ir heap.ir")
      == refusal("old.ir:1: a line has to end with LF or CR LF, at column 90")
  })
}

test "only a comment may have bytes that aren't UTF-8" with scenarios {
  with_tool(() => {
    write_file("comment.ir", concat(["# caf", [0xe9]]))
    write_file("name.ir", concat(["nogc caf", [0xe9]]))
    expect run_command("heap.ir comment.ir").exit_code == 0
    expect run_command("heap.ir name.ir")
      == refusal("name.ir:1: expected the end of the line, at column 9")
  })
}

test "standard input is left alone when files are named" with scenarios {
  with_tool(() => {
    names = each("heap.ir", "heap.ir strings.ir")
    expect run_command(names, input: "not an export") == run_command(names)
  })
}

test "a file's name can't put control characters in the report" with scenarios {
  with_tool(() => {
    write_file("a\u{1b}.ir", strings)
    run = run_command("a\u{1b}.ir heap.ir")
    expect run.exit_code == 1 and not run.stdout.contains("\u{1b}")
  })
}

test "the command line has help" with scenarios {
  with_tool(() => {
    expect run_command("--help").stdout.contains("usage: gchazards")
    expect run_command("--quiet").exit_code == 2
  })
}

test "a function can't resume its caller's pause" with scenarios {
  with_tool(() => {
    write_file(
      "stray.ir",
      expand(
        "collector gc; needs_pause unlock; function unlock() [; top:; resume; call gc(); "
          + "pause; return; ]"
      ),
    )
    expect run_command("stray.ir") == refusal("stray.ir:5: there's no pause to resume")
  })
}

test "a name can't be declared both nogc and needs_pause" with scenarios {
  with_tool(() => {
    write_file(
      "clash.ir",
      expand(
        "collector gc; needs_pause link; nogc link; function f() [; top:; call gc(); return; " + "]"
      ),
    )
    expect run_command("clash.ir")
      == refusal("clash.ir:3: `link` is declared both `nogc` and `needs_pause`")
  })
}

test "a resume after a noreturn call still needs a pause" with scenarios {
  with_tool(() => {
    write_file(
      "stray.ir",
      expand(
        "collector gc; noreturn abort; function f() [; top:; call gc(); call abort(); "
          + "resume; return; ]"
      ),
    )
    expect run_command("stray.ir") == refusal("stray.ir:7: there's no pause to resume")
  })
}

test "a noreturn declaration doesn't change which missing collector is given" with scenarios {
  input = expand("noreturn old; collector young, old; function f() [; top:; return; ]")
  with_tool(() => {
    expect run_command("", input: input)
      == refusal("<stdin>:2: the collector `young` is neither defined nor called")
  })
}

test "a collector that's called only after a noreturn call counts as called" with scenarios {
  input = expand(
    "collector gc; nogc die; noreturn die; function f() [; top:; call die(); call gc(); return; ]"
  )
  with_tool(() => {
    expect run_command("", input: input)
      == CommandResult { stdout: "0 hazards in 1 function, of which 0 may collect\n" }
  })
}
