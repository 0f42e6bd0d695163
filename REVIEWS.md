# Reviews

## 2027-01-09, of 3024d42

**No bug was found.** README.md understated one time, and some known gaps need the owner's decision.

### What was tried
- 40,000 random exports against a new model, written for this review. They have up to three files,
  every kind of line, keywords as names, CR LF and byte-order marks. Every verdict, hazard, error,
  warning and count agreed, as did the order. Each path and chain shown was real and a shortest one,
  and none went on past a `noreturn` call.
- An export cut at every byte, and 20,000 copies with bytes changed. None caused a panic.
- Links, a folder, named pipes, odd file names, UTF-16, the same file twice, and the tool's own
  report as input. Also closed streams, a full disk, and a writer and a reader that stall for 70 s.
- Large input: a million functions (7 s, 1.6 GB), 30,000 files, a ring of 300,000 calls, a branch
  to 200,000 blocks, a million jump targets in one function, and a 12 MB line (about 1 s or less).

One function of 120,000 lines, with 20,000 pointers that are each a hazard, took 104 s. README.md
said "up to 25 seconds". NOTES.md allows minutes here, so it's README.md that needs correcting.

### For the owner to decide
Each of these was run, and each looks deliberate. `;` stands for a line end, and each export also
declares and defines the collector `gc`.

These exit with 0 and no warning, though the engine could be unsafe. The likeliest come first.
1. **A misspelled `needs_pause` switches its check off.** With `needs_pause lnik`, an unpaused
   `call link()` of an exported `link` passes. A misspelled collector is refused. Should a
   `needs_pause` name that's never mentioned get a warning?
2. **A local that's used but never assigned is never a hazard.**
   `ptr q; t:; call fill(q); call gc(); return q` passes. README.md says not to export `fill(&q)`
   this way, but it's the obvious way to. Should such a use get a warning?
3. **A `noreturn` that the export contradicts hides hazards.** With `noreturn check` and
   `function check() {; t:; return; }`, `call check(); call gc(); return p` passes. A `nogc` that
   its body contradicts gets a warning. Should this?
4. **Lost input can pass.** examples/strings.ir cut after its first line, a comment, passes with
   examples/heap.ir. So does a file that's just a form feed. And `cat *.ir | gchazards` can't see
   that a file was empty. Should an export end with a closing line?
5. **A callee's `resume` never ends its caller's pause.** `pause; call g(); resume; return p` passes
   when g is `pause; resume; call gc(); return`. So does `pause; resume; call gc(); return p` in a
   `needs_pause` function. If the engine's switch is a flag and not a count, p moves in both.
6. **A `needs_pause` function that's called through a variable isn't checked.** Its body
   `call gc(); return p` passes, whatever its callers do. This is an exception to rule 1 in NOTES.md.
7. **The rest is taken on trust:** an object kept in an `int` (`n = p; call gc(); p = n`), a wrong
   `nogc` on a function with no body, and a second collector that's exported but not declared.

These stop the check, or report what can't happen:

8. **`null` can't name a field, a function or a label.** `n = vm.null` is refused with "expected a
   name", and an engine may well have such a field. The tests mean to reserve the word, but neither
   README.md nor NOTES.md says so. `n = !!p` is refused too. Allow them, or say so?
9. **Two files can't each have a `static` function of the same name.** The second `helper` is
   refused as "already defined", so the exporter has to rename them.
10. **A function that collects only on its way to a `noreturn` call still makes hazards in its
    callers.** If `check` calls only `fatal`, which is `noreturn` and unknown, then
    `call check(1); return p` is reported, though no run both collects and uses p. The ticket asks
    for this, but every assertion helper will set it off.

## 2027-01-09, of 64adcbf

**One bug was found, and it's about time:** a very large interpreter loop takes minutes, where
README.md promises seconds. No wrong report was found.

### Bug: an interpreter that dispatches by computed `goto` takes minutes
**Input.** Such an interpreter ends each handler with a jump to any handler, which is exported as a
`branch` to all of them. This script writes one, with a pointer for each of its `n` handlers:

    import sys
    n = int(sys.argv[1])
    jump = "branch frame.op to " + ", ".join(f"op{i}" for i in range(n))
    print("collector gc\nfunction run(ptr frame) {")
    print("ptr " + ", ".join(f"t{i}" for i in range(n)))
    print(f"top:\nregister frame\ngoto next\nnext:\n{jump}")
    for i in range(n):
        print(f"op{i}:\nt{i} = frame.top\nregister t{i}\ncall gc()\nframe.top = t{i}\n{jump}")
    print("}")

**The right answer** is "0 hazards", in seconds. README.md says that time "grows as pointers times
lines", and that "30,000 lines with 5,000 pointers take up to about 5 seconds". NOTES.md allows
minutes only for tens of thousands of pointers.

**The program** gives that report, but takes 147 s at that size, and a release build is no faster.
Twice the handlers take eight times as long, where README.md's rule gives four.

| Handlers, and pointers | Lines | Size | Time |
|-|-|-|-|
| 256 | 1,545 | 0.5 MB | 0.02 s |
| 1,000 | 6,009 | 7 MB | 0.9 s |
| 2,500 | 15,009 | 47 MB | 19 s |
| 5,000 | 30,009 | 195 MB | 147 s |

The largest takes 1 s if each handler ends with `goto next`, and 4 s if the handlers share one
pointer, so it isn't just the file's size. Few engines have thousands of handlers, and one with 256
won't notice. But test/large.py takes 5,000 to be "as large as a real engine's".

### What else was tried
- `noreturn` against the build from before it (bf25c7d), on 3,000 random exports with up to 40
  blocks in a function. Each report was, byte for byte, the old build's report on the same export
  with a `return` after each such call. With no `noreturn`, the two builds agree and are as fast.
  A release build gave the same reports.
- How time grows in 22 other shapes, at sizes of 50,000 and 200,000, such as many warnings, errors,
  collectors, `resume`s, variables and long names. All kept in step but one that no user would have:
  a call with 400,000 pointer arguments took 3 s.
- A 4.4 GB export, from a file and a pipe. A file that's replaced or rewritten during the check.
- Odd arguments, a 3,800-byte path, `..` after a link, `<(…)`, a terminal, sockets, non-blocking
  pipes, a limit on the report's size, and signals while reading and writing.
- Comments that end in broken UTF-8, NUL, a backslash or a Unicode line break. None hid a line.

### For the owner to decide
These go on from the list above, and are written in the same way. Each exits with 0 and no warning.

11. **A hazard where `longjmp` lands is missed even without `noreturn`.** README.md warns only
    against the declaration, so leaving it out can seem to be enough. With `nogc setjmp, longjmp`
    and a `throw` that collects and then calls `longjmp`, this passes:
    `n = call setjmp(); branch n to try, caught; try:; call throw(); return; caught:; return p`.
    Should README.md say to export a `branch` to the handler after each call that can throw?
12. **A call through a variable that lacks its `*` isn't a use of the variable.** With `ptr cb`,
    `call gc(); call cb(); return` passes, though `call *cb()` there is a hazard. C writes both
    kinds of call alike, so it's an easy slip. Should a callee that's named like a variable get a
    warning?
13. **Two more ways to lose input, as in 4.** A file that ends with `needs_pause link` passes when
    it's cut to `needs_pause li`, and README.md names only a cut between functions. And while an
    export with a hazard was being rewritten in place, 14 checks of 300 passed. One of its 4 KB
    writes ended between two functions. A file that was replaced by renaming never passed.

## What the owner decided
Points 1, 2, 3 and 12 now get warnings, and the interpreter takes seconds. The other points stay as
they are, and README.md gives each as a limit.
