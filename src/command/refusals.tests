// Which input the command refuses, and with what message.
import random
import server/scenarios { CommandResult }
import ../main { File, heap, run_on, run_on_input, run_tool, strings }
import ../sketches { expected_refusal, expected_warnings, random_sketches }

with scenarios

fn refusal(message: Str) -> CommandResult {
  CommandResult { exit_code: 2, stderr: "gchazards: {message}\n" }
}

test "input that can't be checked never passes" {
  expect run_tool("heap.ir gone.ir", [heap]) == refusal("\"gone.ir\": no such file or folder")
  expect run_on_input("") == refusal("the input defines no function")
  expect run_on_input("nogc f\n") == refusal("the input defines no function")
  expect run_on_input("\nreturn") == refusal("<stdin>:2: this line belongs inside a function")
  expect run_on([heap, heap]) == refusal("heap.ir:4: `allocate` is already defined at heap.ir:4")
}

test "input is refused just when it's wrong or incomplete" (seed: u64) {
  var rng = random.new(seed)
  for _ in 0..20 {
    sketches = random_sketches(edit rng)
    run = run_on(sketches.map(sketch => File(sketch.name, sketch.text())))
    if expected_refusal(sketches) is some(message) {
      expect run == refusal(message)
    } else {
      expect run.exit_code == 0 and run.stderr == ""
      expect run.stdout.starts_with("{expected_warnings(sketches)}0 hazards")
    }
  }
}

// Mistakes in a file

test "a file whose lines end with CR alone isn't taken for one long comment" {
  expect run_on([File("old.ir", strings.contents.replace("\n", "\r")), heap])
    == refusal("old.ir:1: a line has to end with LF or CR LF, at column 90")
}

test "only a comment may have bytes that aren't UTF-8" {
  comment = File("comment.ir", concat(["# caf", [0xe9]]))
  name = File("name.ir", concat(["nogc caf", [0xe9]]))
  expect run_on([heap, comment]).exit_code == 0
  expect run_on([heap, name]) == refusal("name.ir:1: expected the end of the line, at column 9")
}

test "null can't name a field" {
  field = `
    collector gc
    function f(ptr vm, int n) {
    top:
      n = vm.null  # line 4
      call gc()
      return
    }
    `
  expect run_on([File("field.ir", field)]) == refusal("field.ir:4: expected a name, at column 10")
}

test "a name can't be declared both nogc and needs_pause" {
  clash = `
    collector gc
    needs_pause link
    nogc link  # line 3
    function f() {
    top:
      call gc()
      return
    }
    `
  expect run_on([File("clash.ir", clash)])
    == refusal("clash.ir:3: `link` is declared both `nogc` and `needs_pause`")
}

test "a clash of declarations is given at the later one, even in another file" {
  a = `
    needs_pause gc
    function f() {
    top:
      call gc()
      return
    }
    `
  b = `
    noreturn gc
    collector gc  # line 2
    `
  expect run_on([File("a.ir", a), File("b.ir", b)])
    == refusal("b.ir:2: `gc` is declared both `collector` and `needs_pause`")
}

test "a function can't resume its caller's pause" {
  stray = `
    collector gc
    needs_pause unlock
    function unlock() {
    top:
      resume  # line 5
      call gc()
      pause
      return
    }
    `
  expect run_on([File("stray.ir", stray)]) == refusal("stray.ir:5: there's no pause to resume")
}

test "a resume after a noreturn call still needs a pause" {
  stray = `
    collector gc
    noreturn abort
    function f() {
    top:
      call gc()
      call abort()
      resume  # line 7
      return
    }
    `
  expect run_on([File("stray.ir", stray)]) == refusal("stray.ir:7: there's no pause to resume")
}

// Empty files

fn heap_beginning_with(first_line: Str) -> File {
  rest = `
    function allocate() {
    entry:
      call collect()  # line 4
      return 1
    }
    function collect() {
    entry:
      return
    }
    `
  File("heap.ir", "{first_line}\n{rest}")
}

test "an empty file among others is refused, before any later mistake" {
  good = heap_beginning_with("collector collect")
  empty = File("strings.ir", "")
  blank = File("blank.ir", "\u{feff} \t\r\n\n")
  odd = File("odd.ir", each("\r", "\u{feff}", "\u{feff}\u{feff}", "\n\u{feff}"))
  bad = File("bad.ir", "not an export\n")
  expect run_on([empty, good]) == refusal("strings.ir: the file is empty")
  expect run_on([empty]) == refusal("strings.ir: the file is empty")
  expect run_on([good, blank, bad]) == refusal("blank.ir: the file is empty")
  expect run_on([good, odd]) == refusal("odd.ir: the file is empty")
  expect run_tool("blank.ir gone.ir", [blank]) == refusal("blank.ir: the file is empty")
  expect run_on([bad, blank])
    == refusal("bad.ir:1: `not` doesn't begin any statement or declaration, at column 1")
}

test "a comment is enough to make a file count" {
  tables = File("tables.ir", each("# tables.c has no functions\n", "\u{feff}\n #"))
  expect run_on([tables, heap_beginning_with("collector collect")])
    == CommandResult { stdout: "0 hazards in 2 functions, of which 2 may collect\n" }
}

// Missing collectors

test "a collector that's misspelled or undeclared doesn't hide a hazard" {
  caller = `
    function concat(ptr left, ptr right) {
      ptr result
    entry:
      result = call allocate()  # line 4
      use right  # line 5
      return result
    }
    `
  stdout = """
    strings.ir:4: hazard in concat: `right` is held across a call to allocate
      unprotected since entry: entry
      used later at line 5: entry
      calls that lead to a collection:
        strings.ir:4: concat calls allocate
        heap.ir:4: allocate calls collect, the collector

    1 hazard in 3 functions, of which 3 may collect

    """
  file = File("strings.ir", caller)
  expect run_on([file, heap_beginning_with("collector colect")])
    == refusal("heap.ir:1: the collector `colect` is neither defined nor called")
  expect run_on([file, heap_beginning_with("")]) == refusal("the input declares no collector")
  expect run_on([file, heap_beginning_with("collector collect")])
    == CommandResult { exit_code: 1, stdout }
}

test "input with no collector is refused even if it has a hazard" {
  expect run_on([strings]) == refusal("the input declares no collector")
}

test "a variable doesn't stand for the collector of that name" {
  input = `
    collector minor
    collector major, full  # line 2
    function step(int major) {
    entry:
      call minor()
      call *major()
      return
    }
    `
  expect run_on_input(input)
    == refusal("<stdin>:2: the collector `major` is neither defined nor called")
}

test "the first missing collector that was read is given, at its first declaration" {
  declarations = `
    collector collect_garbage
    collector young, old  # line 2
    collector young
    `
  z = File("z.ir", declarations)
  a = File("a.ir", "collector old, young")
  expect run_on([z, heap, a])
    == refusal("z.ir:2: the collector `young` is neither defined nor called")
  expect run_on([a, heap, z])
    == refusal("a.ir:1: the collector `old` is neither defined nor called")
}

test "a noreturn declaration doesn't change which missing collector is given" {
  input = `
    noreturn old
    collector young, old  # line 2
    function f() {
    top:
      return
    }
    `
  expect run_on_input(input)
    == refusal("<stdin>:2: the collector `young` is neither defined nor called")
}

test "a collector may be just defined, or just called where no run gets to" {
  names = `
    collector minor, major
    nogc never_mentioned
    `
  a = `
    function minor() {
    entry:
      return
    }
    function step(ptr p) {
    entry:
      return p
    dead:
      call major()
      return p
    }
    `
  stdout = "0 hazards in 2 functions, of which 1 may collect\n"
  expect run_on([File("names.ir", names), File("a.ir", a)]) == CommandResult { stdout }
}

test "a collector that's called only after a noreturn call counts as called" {
  input = `
    collector gc
    nogc die
    noreturn die
    function f() {
    top:
      call die()
      call gc()
      return
    }
    `
  stdout = "0 hazards in 1 function, of which 0 may collect\n"
  expect run_on_input(input) == CommandResult { stdout }
}
