// Makes small exports that are often incomplete, and says which message each should be refused
// with, or else which warnings it should get. They have few names, so that the same one turns up in
// several roles, and they have no hazards.
import random { Rng }
import ./random_exports { pick }

// The ways that a function can have another name in it.
table Mention | lines: Str                        | is_call: Bool {
  call        | "call NAME()"                     | true
  assignment  | "int x; x = call NAME(1)"         | true
  dead_call   | "return; dead:; call NAME()"      | true
  variable    | "int NAME; use NAME"              | false
  indirect    | "int NAME; call *NAME()"          | false
  argument    | "ptr NAME; call other(NAME.NAME)" | false
  label       | "goto NAME; NAME:"                | false
  comment     | "# call NAME()"                   | false
}

type Item =
  | blank(Text)
  | comment
  | mistake
  | nogc
  | noreturn(Text)
  | collectors(List<Text>)
  | function(name: Text, how: Mention, mentioned: Text)

fn lines_of(item: Item) -> List<Text> {
  text: Text = match item {
    :blank(spaces) => spaces
    :comment => "# collector gc"
    :mistake => "return"
    :nogc => "nogc never_mentioned"
    :noreturn(name) => "noreturn {name}"
    :collectors(declared) => "collector {declared.join(", ")}"
    :function(name, how, mentioned) => {
      "function {name}() \{; top:; {how.lines.replace("NAME", mentioned)}; return; }"
    }
  }

  text.split_text("; ").map(line => copy line)
}

pub type Sketch { pub readonly name: Text, start: Text, items: List<Item>, line_ending: Text }

pub fn Sketch.text(self) -> Text {
  @start + @items.flat_map(item => lines_of(item)).join(@line_ending)
}

fn Sketch.line_of(self, at: Int) -> Int { 1 + @items[..at].sum(item => lines_of(item).size) }

fn Sketch.place_of(self, at: Int) -> Text { "{@name}:{@line_of(at)}" }

const names: List<Text> = ["gc", "GC", "gc2"]

// The files are in the order that they're read in.
pub fn random_sketches(edit rng: Rng) -> List<Sketch> {
  var file_names: List<Text> = ["a.ir", "b.ir", "c.ir"], files = List<Sketch>()
  var undefined = names + List.filled_by(12, i => "f{i}")
  rng.shuffle(edit file_names)
  rng.shuffle(edit undefined)
  for name in file_names[..1 + rng.below(3)] {
    var items = List<Item>()
    is_empty = rng.below(10) == 0
    for _ in 0..rng.below(5) {
      items.push(:blank(pick(edit rng, ["", "", " ", "\t", " \t "])))
    }

    for _ in 0..(if is_empty { 0 } else { 1 + rng.below(4) }) {
      items.push(match rng.below(27) {
        0 => :mistake
        1 | 2 => :comment
        3 | 4 => :nogc
        5..=10 => :collectors(List.filled_by(1 + rng.below(2), _ => pick(edit rng, names)))
        11..=13 => :noreturn(pick(edit rng, names))
        else => {
          how = Mention.all[rng.below(Mention.all.size)]
          :function(undefined.remove(0), how, pick(edit rng, names))
        }
      })
    }

    rng.shuffle(edit items)
    start = pick(edit rng, ["", "\u{feff}"])
    files.push(Sketch { name, start, items, line_ending: pick(edit rng, ["\n", "\r\n"]) })
  }

  files
}

fn defines_or_calls(item: Item, name: Str) -> Bool {
  item is :function(defined, how, mentioned)
    and (defined == name or (how.is_call and mentioned == name))
}

// Returns none if the files should be accepted.
pub fn expected_refusal(files: [Sketch]) -> Text? {
  for file in files {
    if file.items.all(item => item is :blank(_)) { return "{file.name}: the file is empty" }
    if file.items.find(:mistake) is some(at) {
      return "{file.place_of(at)}: this line belongs inside a function"
    }
  }

  items = files.flat_map(file => file.items)
  if not items.any(item => item is :function(_, _, _)) { return "the input defines no function" }
  if not items.any(item => item is :collectors(_)) { return "the input declares no collector" }
  for file in files {
    for at, declaration in file.items {
      :collectors(declared) = declaration else continue
      for name in declared {
        if not items.any(item => defines_or_calls(item, name)) {
          return "{file.place_of(at)}: the collector `{name}` is neither defined nor called"
        }
      }
    }
  }

  none
}

// Whether a call of this name can return. `callers` are waiting for it to.
fn comes_back(items: [Item], name: Text, callers: [Text]) -> Bool {
  if not items.has(:noreturn(name)) { return true }
  if callers.has(name) { return false }
  items.any(item => {
    item is :function(defined, how, mentioned)
      and defined == name
      and (how is not :call | :assignment or comes_back(items, mentioned, callers + [name]))
  })
}

// What the report has before its summary, if the files are accepted.
pub fn expected_warnings(files: [Sketch]) -> Text {
  items = files.flat_map(file => file.items)
  var text = ""
  for file in files.sorted_by(each => each.name[..]) {
    for at, item in file.items {
      :function(name, how, mentioned) = item else continue
      if items.has(:noreturn(name)) and comes_back(items, name, []) {
        line = file.line_of(at) + (lines_of(item).find("return") else panic("each has a return"))
        text.add("{file.place_of(at)}: warning: {name} is declared `noreturn`, ")
        text.add("but can return at line {line}\n\n")
      }

      if how is :argument {
        text.add("{file.name}:{file.line_of(at) + 3}: warning: {name} uses `{mentioned}`, ")
        text.add("which is never given an object\n\n")
      }
    }
  }

  text
}

test "sketches lead to every kind of answer" {
  var rng = random.new(1)
  answers = List.filled_by(300, _ => expected_refusal(random_sketches(edit rng)) else "accepted")
  phrases: List<Text> = [
    "accepted", "is empty", "belongs inside", "no function", "no collector", "neither",
  ]
  expect phrases.filter(phrase => answers.count(answer => answer.contains(phrase)) < 10) == []
}
