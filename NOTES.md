# Notes

## Open questions about the spec
There are none.

## Rules that must always hold
1. If some run of a function could use a pointer that the collector has moved, I'm told. A
   `noreturn` can't hide that, or an error, unless the function that it names has no body.
2. A pointer that's overwritten before its next use is never reported.
3. A registration protects a pointer when it holds on every path to the call, loops included, and
   only then.
4. A call counts as paused exactly when a pause is in force on every path to it, or it's in a
   `needs_pause` function.
5. A function may collect exactly when calls that aren't paused can lead from it to the collector,
   or to an unknown function that nobody declared safe.
6. A check never passes while a `needs_pause` function can be called by name with collection on.
7. Each path and chain of calls that a report shows is really in my code. No chain goes through a
   paused call, and a path ends if it gets to a call by name of a function whose `noreturn` stands.
8. Input is refused, and so never passes, exactly when it breaks the format or is incomplete: a file
   that I named is empty, no function is defined, no collector is declared, or a declared collector
   is neither defined nor called.
9. Each warning appears exactly when its rule in README.md says, and changes neither the exit code
   nor the summary.

## Other rules
What an export means:
- A parameter begins unregistered and holding an object, whatever its caller has registered. So a
  callee has to protect its own copy of a pointer that it's passed.
- A local begins with no object, and any assignment but a plain `x = null` may give it one. That
  includes `q = call fatal()` if it can run, even though the call never returns. A variable that
  holds no object on any path to a call is no hazard there.
- `ptr q` in a loop doesn't make a new variable: q keeps its last value unless the exporter writes
  `q = null`.
- Registrations don't nest: one `unregister` ends the protection, however many `register`s came
  before it.
- Code that can't be reached from a function's first block is ignored, calls included. So a `pause`
  there excuses no `resume`.
- `nogc` can't overrule an exported body: if the body may collect, so may the function.
- `noreturn` only ends paths. It doesn't make a function known or safe, and its place in the input
  changes neither which chain is shown nor which missing collector is named.

What the report shows:
- There's one hazard for each pointer and call. It shows a nearest use, though there may be others.
- The report goes by file name and function. After a function's warnings come its errors by line,
  and then its hazards, by pointer as declared and then by line.
- An "unprotected" or "not paused" path has the fewest statements, and one from the entry counts the
  function's header and each `ptr` parameter too. In a tie, the first `unregister` or `resume` wins,
  and the entry comes last.
- The chain of calls is the shortest to a collector. Only if there's none is it to an unknown
  function. Below the hazard's own call, it shows each function's first call of the next that can
  run and isn't paused.
- Control characters in a file's name are replaced when it's shown.

How input is read:
- A function may be defined only once, and declared as only one of `collector`, `nogc` and
  `needs_pause`. A clash is given at the later declaration, with the words in that order.
- Only the first mistake that's found in the input is reported. A jump to a missing block is found
  at its function's `}`, and after that, the first `resume` that has no pause to end.
- A file may begin with a byte-order mark, and only a comment may have bytes that aren't UTF-8.
- In an empty file, a lone CR counts as a line end, and byte-order marks may be anywhere. Any other
  character, even a form feed, means that it isn't empty.
- Empty standard input gets "the input defines no function", since it isn't a named file.

A function with tens of thousands of pointers may take minutes, which is acceptable.
