# Reviews

## 2027-01-09, of 3024d42

**No bug was found.** README.md understated one time, and some known gaps need the owner's decision.

### What was tried
- 40,000 random exports against a new model, written for this review. They have up to three files,
  every kind of line, keywords as names, CR LF and byte-order marks. Every verdict, hazard, error,
  warning and count agreed, as did the order. Each path and chain shown was real and a shortest one,
  and none went on past a `noreturn` call.
- An export cut at every byte, and 20,000 copies with bytes changed. None caused a panic.
- Links, a folder, named pipes, odd file names, UTF-16, the same file twice, and the tool's own
  report as input. Also closed streams, a full disk, and a writer and a reader that stall for 70 s.
- Large input: a million functions (7 s, 1.6 GB), 30,000 files, a ring of 300,000 calls, a branch
  to 200,000 blocks, a million jump targets in one function, and a 12 MB line (about 1 s or less).

One function of 120,000 lines, with 20,000 pointers that are each a hazard, took 104 s. README.md
said "up to 25 seconds". NOTES.md allows minutes here, so it's README.md that needs correcting.

### For the owner to decide
Each of these was run, and each looks deliberate. `;` stands for a line end, and each export also
declares and defines the collector `gc`.

These exit with 0 and no warning, though the engine could be unsafe. The likeliest come first.
1. **A misspelled `needs_pause` switches its check off.** With `needs_pause lnik`, an unpaused
   `call link()` of an exported `link` passes. A misspelled collector is refused. Should a
   `needs_pause` name that's never mentioned get a warning?
2. **A local that's used but never assigned is never a hazard.**
   `ptr q; t:; call fill(q); call gc(); return q` passes. README.md says not to export `fill(&q)`
   this way, but it's the obvious way to. Should such a use get a warning?
3. **A `noreturn` that the export contradicts hides hazards.** With `noreturn check` and
   `function check() {; t:; return; }`, `call check(); call gc(); return p` passes. A `nogc` that
   its body contradicts gets a warning. Should this?
4. **Lost input can pass.** examples/strings.ir cut after its first line, a comment, passes with
   examples/heap.ir. So does a file that's just a form feed. And `cat *.ir | gchazards` can't see
   that a file was empty. Should an export end with a closing line?
5. **A callee's `resume` never ends its caller's pause.** `pause; call g(); resume; return p` passes
   when g is `pause; resume; call gc(); return`. So does `pause; resume; call gc(); return p` in a
   `needs_pause` function. If the engine's switch is a flag and not a count, p moves in both.
6. **A `needs_pause` function that's called through a variable isn't checked.** Its body
   `call gc(); return p` passes, whatever its callers do. This is an exception to rule 1 in NOTES.md.
7. **The rest is taken on trust:** an object kept in an `int` (`n = p; call gc(); p = n`), a wrong
   `nogc` on a function with no body, and a second collector that's exported but not declared.

These stop the check, or report what can't happen:

8. **`null` can't name a field, a function or a label.** `n = vm.null` is refused with "expected a
   name", and an engine may well have such a field. The tests mean to reserve the word, but neither
   README.md nor NOTES.md says so. `n = !!p` is refused too. Allow them, or say so?
9. **Two files can't each have a `static` function of the same name.** The second `helper` is
   refused as "already defined", so the exporter has to rename them.
10. **A function that collects only on its way to a `noreturn` call still makes hazards in its
    callers.** If `check` calls only `fatal`, which is `noreturn` and unknown, then
    `call check(1); return p` is reported, though no run both collects and uses p. The ticket asks
    for this, but every assertion helper will set it off.
