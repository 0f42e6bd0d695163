// gchazards [FILE...]
//
// Loads the exports, and prints their hazards, errors and warnings. This is the only module that
// uses ports.
import cli
import io
import printf
import system
import ./completeness { defines_a_function, has_its_collectors, holds_nothing }
import ./hazard_rules { is_hazard_free }
import ./loader { Loader }
import ./missing_pauses
import ./moved_pointers
import ./pause_rules { has_its_pauses }
import ./program { Program }
import ./real_runs { ends_paths_safely }
import ./report
import ./wording { Counts }

// Finds unprotected pointers that are used after a call that may collect, and calls that need a
// pause and have none. Reads the files as one program, or standard input if there are none. Exits
// with 0 if it finds neither, 1 if it finds either, and 2 if it can't check the input.
data Options { files: List<cli.File> }

Options is cli.Cli { files as "FILE" }

data BadInput { message: Text }

fn load(files: [cli.File]) -> Program {
  claim if succeeds { defines_a_function(result) and has_its_collectors(result) }
  claim if succeeds { ends_paths_safely(result) }

  // The program is as the loader finished it, with its paths ended at `noreturn` calls.
  claim if succeeds {
    any Loader.finish returned program { identical(program, result) }
  }

  // No file is skipped or empty, and no mistake in one is passed over.
  claim if succeeds {
    every file in files {
      any io.read(path) returned bytes {
        path == file.path() and not holds_nothing(bytes) and add_export(contents: bytes) returned _
      }
    }
  }

  claim if succeeds and files.is_empty() {
    any io.read_stdin returned bytes { add_export(contents: bytes) returned _ }
  }

  // Input that can be read and is well formed is refused only if it's incomplete.
  claim if fails {
    io.read failed _
      or io.read_stdin failed _
      or Loader.add_file failed _
      or (any io.read(_) returned bytes { holds_nothing(bytes) })
      or any Loader.finish returned program {
        not (defines_a_function(program) and has_its_collectors(program))
      }
  }

  var loader = Loader.new()
  if files.is_empty() { add_export(edit loader, "<stdin>", io.read_stdin()) }
  for file in files {
    name = printf.replace_control_chars(file.text())
    contents = io.read(file.path())
    if completeness.is_empty_file(contents) {
      fail BadInput { message: "{name}: the file is empty" }
    }

    add_export(edit loader, name, contents)
  }

  program = loader.finish()
  completeness.check(program) catch e { fail BadInput { message: e.message } }
  program
}

// Bytes that aren't UTF-8 do no harm in a comment, and are a syntax error anywhere else.
fn add_export(edit loader: Loader, name: Str, contents: [u8]) {
  claim if succeeds { Loader.add_file(text: contents.utf8_lossy()) returned _ }

  loader.add_file(name, contents.utf8_lossy()) catch problem {
    fail BadInput { message: "{name}:{problem.line}: {problem.message}" }
  }
}

fn main() -> u8 {
  // It passes only a program that was loaded, and in which no real run uses a moved pointer.
  claim if result == 0 {
    any load(_) returned program { is_hazard_free(program) and moved_pointers.is_safe(program) }
  }

  // Nor does it pass while a function that needs a pause can be called by name with collection on.
  claim if result == 0 {
    any load(_) returned program { has_its_pauses(program) and missing_pauses.is_safe(program) }
  }

  claim if result == 1 {
    any load(_) returned program { not (is_hazard_free(program) and has_its_pauses(program)) }
  }

  // There's no verdict unless a collector is declared, and each one is defined or called.
  claim if result <= 1 {
    any load(_) returned program { has_its_collectors(program) }
  }

  claim (result == 2) == (load never returned _)
  claim (result <= 1) == (io.with_stdout returned _)

  claim before load(files) {
    any cli.read<Options>(_, _, _, _, _) returned options { files == options.files }
  }

  options = cli.read<Options>("gchazards") catch e { return cli.report(e) }
  program = load(options.files) catch e {
    return match e {
      BadInput(bad) => io.report(2, "gchazards: {system.unquoted_line(bad.message)}")
      io.Error(reason) => io.report(2, "gchazards: {reason}")
    }
  }

  var counts = Counts {}
  io.with_stdout(add => counts = report.write_report(program, piece => add(piece))) catch e {
    return io.report(3, "gchazards: the report is incomplete: {e}")
  }

  proof moved_pointers.hazard_free_is_safe(program)
  proof missing_pauses.error_free_is_safe(program)
  if counts.hazards == 0 and counts.errors == 0 { 0 } else { 1 }
}
