// Helpers for tests that start from the text of an export.
import ./loader { Loader }
import ./program { Program }

// A `;` stands for a line break, and `[` and `]` for braces, so that a case fits on a line.
pub fn expand(text: Str) -> Text {
  text.replace("; ", "\n").replace("[", "\{").replace("]", "}")
}

pub fn load(text: Str) -> Program {
  var loader = Loader.new()
  loader.add_file("x.ir", expand(text))
  loader.finish()
}
