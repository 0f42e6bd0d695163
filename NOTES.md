# Notes

## Open questions about the spec
There are none.

## Rules that must always hold
1. If some run of a function could use a pointer that the collector has moved, I'm told.
2. A pointer that's overwritten before its next use is never reported.
3. A registration protects a pointer when it holds on every path to the call, loops included, and
   only then.
4. A function may collect exactly when calls that aren't paused can lead from it to the collector,
   or to an unknown function that nobody declared safe.
5. The path to the use and the calls to the collector that a report shows are really in my code.
6. Input that breaks the format or defines no function is refused, and never passes as hazard-free.
7. A check never passes unless a collector is declared, and every declared collector is defined or
   called.
8. A check never passes if one of the files that I named is empty.
9. Input that's well formed, and that rules 6 to 8 don't rule out, is never refused.
10. A call counts as paused exactly when a pause is in force on every path to it, or it's in a
    `needs_pause` function.
11. A check never passes while a `needs_pause` function can be called by name with collection on.
12. No chain goes through a paused call, and each "not paused" path is really in my code.
13. A path ends at a call by name of a function whose `noreturn` stands. No path that a report shows
    goes on past one.
14. An export with no `noreturn` declaration gets the report that it would if every call returned,
    and pays no time for the feature.
15. A `noreturn` never hides a hazard or an error if the function's exported body can return. So
    rules 1 and 11 trust it only of a function that has no body.
16. Each warning appears exactly when its rule in README.md says, and changes neither the exit code
    nor the summary.

## Other rules
- The export format is the one in README.md, so a number with a suffix, such as `10u`, is refused.
- Registering a pointer is a use of it. One that has already moved would hand the collector a bad
  address, so it's reported even if an assignment comes next.
- Registrations don't nest: one `unregister` ends the protection, however many `register`s came
  before it.
- A variable that's null or unassigned on every path to a call holds no object, and is no hazard.
- `nogc` can't overrule an exported body. If the body may collect, it gets a warning, which doesn't
  change the exit code.
- A callee can't assign its caller's variable. The exporter spells that out, as README.md shows.
- `ptr q` in a loop doesn't make a new variable: q keeps its last value unless the exporter writes
  `q = null`.
- A function with tens of thousands of pointers may take minutes, which is acceptable.
- There's one hazard for each pointer and call. It shows a nearest use, though there may be others.
- The report goes by file name and function. A function's warnings come first, then its errors by
  line, and then its hazards, by pointer as declared and then by line.
- An "unprotected" or "not paused" path has the fewest statements, and one from the entry counts the
  function's header and each `ptr` parameter too. In a tie, the first `unregister` or `resume` wins,
  and the entry comes last.
- The chain of calls is the shortest to a collector. Only if there's none is it to an unknown
  function. Below the hazard's own call, it shows each function's first call of the next that can
  run and isn't paused.
- Code that can't be reached from a function's first block is ignored, calls included. So a `pause`
  there excuses no `resume`.
- A `resume` is accepted if even one path gets to it paused. On the others it does nothing. For this
  alone, every call is taken to return.
- A `needs_pause` function that has a body never counts as one that may collect. So an unpaused call
  of it is an error, but no hazard.
- A parameter begins unregistered and holding an object, whatever its caller has registered. A local
  begins with no object. Any assignment but a plain `x = null` may give it one.
- `q = call fatal()` counts as giving q an object if it can run, even though the call never returns.
- Passing a pointer to a call isn't a use after that call. The callee has to protect its own copy.
- `noreturn` is never inferred, so a function that only calls `abort` is assumed to return unless
  it's declared too. That holds in judging a declaration as well.
- `noreturn` only ends paths. It doesn't make a function known or safe, and its place in the input
  changes neither which chain is shown nor which missing collector is named.
- A function may be defined only once, and declared as only one of `collector`, `nogc` and
  `needs_pause`. A clash is given at the later declaration, with the words in that order.
  `noreturn` goes with any of them.
- Only the first mistake that's found in the input is reported. A jump to a missing block is found
  at its function's `}`, and after that, the first `resume` that has no pause to end.
- A file may begin with a byte-order mark, and only a comment may have bytes that aren't UTF-8.
- In an empty file, a lone CR counts as a line end, and byte-order marks may be anywhere. Any other
  character, even a form feed, means that it isn't empty.
- Empty standard input gets "the input defines no function", since it isn't a named file.
- Control characters in a file's name are replaced when it's shown.
- Standard input isn't read if a file is named.
