// Compares what the loader refuses with a slow statement of the format, on exports that are nearly
// right. The loader keeps track as it reads, while this looks at whole files.
import random
import ./grammar { meaning_of }
import ./loader { Loader }
import ./random_exports { random_export }
import ./syntax { Action, Line, Statement, Variable }

fn are_distinct(names: [Str]) -> Bool { names.all(name => names.count(each => each == name) == 1) }

fn is_jump(line: Line) -> Bool {
  line is :statement(statement) and statement.action is :jump(_)
}

fn variables_in(lines: [Line]) -> List<Variable> {
  var all = List<Variable>()
  for line in lines {
    if line is :function(_, variables) | :variables(variables) { all.extend(variables) }
  }

  all
}

fn fits(statement: Statement, declared: [Variable], labels: [Str]) -> Bool {
  names = declared.map(variable => variable.name)
  statement.reads.all(name => names.has(name)) and match statement.action {
    :nothing | :pause | :resume => true
    :assign(name) | :assign_null(name) => names.has(name)
    :register(name) | :unregister(name) => declared.has(Variable { kind: :ptr, name })
    :jump(targets) => targets.all(target => labels.has(target))
  }
}

// Whether each `resume` that a run gets to is one that some run gets to paused.
fn resumes_have_pauses(code: [Line]) -> Bool {
  var states: List<(Int, Bool)> = [(0, false)], resumes = List<Int>(), done = 0
  while done < states.size {
    (at, is_paused) = states[done]
    action: Action = if code[at] is :statement(statement) { statement.action } else { :nothing }
    if action is :resume { resumes.push(at) }
    if action is :jump(targets) {
      for next, line in code {
        if line is :label(label) and targets.has(label) { states.push_unique((next, is_paused)) }
      }
    } else {
      states.push_unique((at + 1, action is :pause or (is_paused and action is not :resume)))
    }

    done += 1
  }

  resumes.all(at => states.has((at, true)))
}

// The lines go from a header up to its `}`.
fn is_function(lines: [Line]) -> Bool {
  if lines is not [:function(_, _), ..] { return false }
  code = lines[1..].filter(line => line is not :variables(_))
  labels = code.filter_map(line => if line is :label(label) { label } else { none })
  code.last() is some(last)
    and is_jump(last)
    and code.all(line => line is :label(_) | :statement(_))
    and every at, line in code { (line is :label(_)) == (at == 0 or is_jump(code[at - 1])) }
    and are_distinct(labels)
    and are_distinct(variables_in(lines).map(variable => variable.name))
    and every at, line in lines {
      if line is :statement(statement) { fits(statement, variables_in(lines[..at]), labels) }
    }
    and resumes_have_pauses(code)
}

fn is_declaration(line: Line) -> Bool { line is :declaration(_, _) | :noreturn(_) }

fn is_file(lines: [Line]) -> Bool {
  start = lines.find_where(line => not is_declaration(line)) else return true
  rest = lines[start..]
  end = rest.find_where(line => line is :end) else return false
  is_function(rest[..end]) and is_file(rest[end + 1..])
}

fn is_export(files: [List<Text>]) -> Bool {
  var defined = List<Str>(), collectors = List<Str>(), nogc = List<Str>()
  var needs_pause = List<Str>()
  for file in files {
    lines = file.filter_map(line => meaning_of(line))
    if lines.size < file.size or not is_file(lines.filter(line => line is not :blank)) {
      return false
    }

    for line in lines {
      if line is :function(name, _) { defined.push(name) }
      if line is :declaration(:collector, names) { collectors.extend(names) }
      if line is :declaration(:nogc, names) { nogc.extend(names) }
      if line is :declaration(:needs_pause, names) { needs_pause.extend(names) }
    }
  }

  are_distinct(defined)
    and not collectors.any(name => nogc.has(name))
    and not needs_pause.any(name => collectors.has(name) or nogc.has(name))
}

fn is_loaded(files: [List<Text>]) -> Bool {
  var loader = Loader.new()
  for file in files {
    loader.add_file("x.ir", file.join("\n")) catch _ { return false }
  }

  _ = loader.finish()
  true
}

// There's a line of each kind, and for each name that it has, one that names something else.
const strays = """
  collector f
  collector z, g
  nogc z, f
  needs_pause h
  needs_pause z, g
  needs_pause gc
  noreturn z
  noreturn f, g, gc
  function f() \{
  function z(ptr p, int p) \{
  function z() \{
  }
  ptr z, p
  int z
  b0:
  z:
  p = z
  z = p
  n = null
  z = null
  z.next = p
  z = call g()
  call g(p, n, z)
  call *z()
  use p, n, z
  register p
  register n
  unregister n
  unregister z
  pause
  resume
  goto z
  branch p to b0, b1, z
  return
  return p + n + z
  p p
  """

const sample = """
  nogc g
  function f(ptr p, int n) \{
  b0:
  ptr q
  q = call g(p)
  branch n to b0, b1
  b1:
  return q
  }
  collector gc
  function h() \{
  b0:
  pause
  resume
  return
  }
  """

// Each way to add, change, drop or move a line, or to cut the lines short.
fn edits_of(lines: [Text]) -> List<List<Text>> {
  var edits = List<List<Text>>()
  for at in 0..=lines.size {
    edits.push(copy lines[..at])
    for stray in strays.lines() { edits.push(lines[..at] + [copy stray] + lines[at..]) }
  }

  for at, line in lines {
    rest = lines[..at] + lines[at + 1..]
    edits.push(rest)
    for stray in strays.lines() { edits.push(rest[..at] + [copy stray] + rest[at..]) }
    for to in 0..=rest.size { edits.push(rest[..to] + [line] + rest[to..]) }
  }

  edits
}

test "a sample with one line wrong is refused just when it breaks the format" {
  edits = edits_of(sample.lines().map(line => copy line))
  expect edits.filter(lines => is_loaded([lines]) != is_export([lines])) == []
  expect edits.count(lines => is_loaded([lines])) >= 50  // Some edits do no harm.
}

test "a function can't go on in the next file" {
  lines = sample.lines().map(line => copy line)
  cuts = List.filled_by(lines.size + 1, at => at)
  expect cuts.filter(at => is_loaded([copy lines[..at], copy lines[at..]])) == [0, 1, 9, 10, 16]
}

test "a damaged random export is refused just when it breaks the format" (seed: u64) {
  var rng = random.new(seed)
  whole = random_export(seed).with_noreturn(seed).files.map(file => file.lines)
  expect is_export(whole)
  spares = whole.flat_map(lines => lines) + strays.lines().map(line => copy line)
  for _ in 0..10 {
    var files = copy whole
    for _ in 0..=rng.below(2) {
      edit lines = files[rng.below(files.size)]
      at = rng.below(lines.size + 1)
      if at < lines.size and rng.below(2) == 0 { _ = lines.remove(at) }
      if rng.below(3) > 0 { lines.insert(at, spares[rng.below(spares.size)]) }
    }

    expect is_loaded(files) == is_export(files)
  }
}
