# gchazards

`gchazards` is for people who work on a scripting engine whose garbage collector moves objects. Such
a collector updates only the pointers that are registered with it, so any other pointer is unsafe to
use after a collection. You export the engine's functions in a small text format, and `gchazards`
finds each call that may collect while an unregistered pointer is still needed. It calls that a
*hazard*.

## Running it

From the project's top folder, build the command and name the files of an export. They're read as
one program, and standard input is read if none is named.

    $ stet build -o tmp/gchazards
    $ tmp/gchazards examples/strings.ir examples/heap.ir
    examples/strings.ir:8: hazard in concat: `right` is held across a call to allocate
      unprotected since entry: entry
      used later at line 12: entry -> fill
      calls that lead to a collection:
        examples/strings.ir:8: concat calls allocate
        examples/heap.ir:11: allocate calls collect_garbage, the collector

    1 hazard in 3 functions, of which 3 may collect

Here `concat` calls `allocate` at line 8, which may collect, and then uses `right` at line 12. Each
hazard shows the blocks by which the pointer gets to the call unprotected, the blocks from the call
to the use, and the calls down to the collector. To mend this one, register `right` before the call.

A function *may collect* if it's a collector or an unknown function, or leads to one by calls that
can run and aren't paused (see Pauses). An unpaused call of such a function is a hazard for a
pointer when all of these hold:
- Some path gets to the call with the pointer unregistered.
- Some path gets to the call with an object in the pointer.
- Some path goes on from the call to use the pointer before overwriting it.

The report can also have errors (see Pauses) and warnings (see Warnings). The exit code gives the
verdict:

| Exit code | Meaning |
|-|-|
| 0 | There's no hazard or error. |
| 1 | There's a hazard, or an error: an unpaused call of a function that needs a pause. |
| 2 | The command line is wrong, or the input is wrong or plainly incomplete. |
| 3 | The report couldn't be written. |
| 141 | The report's reader stopped early, as `head` does. |

## The export format

There's one item on each line, and `#` begins a comment. Lines end with LF or CR LF.

    collector gc                    # Calling these is a collection.
    nogc length, copy_bytes         # These aren't exported, but never collect.
    needs_pause link                # These may be called only while collection is paused.
    noreturn abort, fatal           # A path ends at a call of one of these.

    function last(ptr list, int n) {
      ptr item                      # Each variable is declared before it's used.
    top:                            # A block begins with a label. The first block runs first.
      item = list.first
      branch n > 0 to slow, done    # A block ends with `goto`, `branch` or `return`.
    slow:
      register item
      call gc()
      unregister item
      goto done
    done:
      return item
    }

A `ptr` is a pointer to an object that the collector may move. Anything else is an `int`, and isn't
checked, so export every variable that can hold an object as a `ptr`. A function that's neither
defined nor declared is assumed to collect.

| Statement | Meaning |
|-|-|
| `x = VALUE` | Uses the value's variables, and then overwrites `x`. |
| `x.field = VALUE` | Uses `x` and the value's variables. |
| `call f(VALUE, …)`, `x = call f(VALUE, …)` | Uses the arguments before the call, and overwrites `x` after it. |
| `call *x(VALUE, …)`, `y = call *x(VALUE, …)` | Calls through a variable, which is assumed to collect. |
| `use x, …` | Stands for any other use. |
| `register x` | Uses `x`, and protects it, whatever it's assigned later. A copy isn't protected. |
| `unregister x` | Ends the protection. |
| `pause` | Switches collection off, until a `resume` or until the function returns. |
| `resume` | Ends this function's pause, however many `pause`s came before it. |
| `goto LABEL` | Goes to that block. |
| `branch VALUE to LABEL, …` | May go to any of those blocks, whatever the value. |
| `return`, `return VALUE` | Leaves the function. |

A VALUE is made of variables, fields such as `a.b.c`, whole numbers and `null`. Each may have one
`-`, `!` or `~` before it, and they may have C's binary operators between them, but no parentheses.
A name has ASCII letters, digits, `_` and `$`, doesn't begin with a digit, and isn't `null`. A
number is decimal, or hexadecimal after `0x`, and has no suffix.

A callee can't assign its caller's variable, so C's `fill(&q, &r)` has to be spelled out. Export it
as one call, and then an assignment to each variable:

    call fill()
    q = 1                           # Any value but `null` stands for an object.
    r = 1

Don't write just `call fill(q, r)`. A local would still hold no object, and its hazards would go
unreported, with a warning only if nothing else assigns it. Nor `q = call fill()` and then
`r = call fill()`, which reports q across a second call that isn't there.

That form is for a `fill` that always overwrites both, never reads them, and doesn't collect once it
has stored one. For any other, or if you can't tell, use this one. It errs toward reporting: if
`fill` may collect, both have to be registered.

    q = q                           # Keeps the old value in use, and may give q an object.
    r = r
    call fill()
    use q, r

## Pauses

A call is *paused* if every path to it, loops included, passes a `pause` with no `resume` after it.
A paused call can't collect, whatever it calls. So it's no hazard, and doesn't make its function one
that may collect. It still uses its arguments and overwrites its result. A pause doesn't mend a
pointer that has already moved, or change what's registered. Pausing on one path and registering on
the other protects nothing.

If one path gets to a hazard's call paused, the hazard has a line that shows a path that doesn't,
from the entry or from a `resume`:

      not paused since line 25: more -> body

Pauses don't nest, so **export only the outermost of nested pauses.** A `resume` that can run, but
that no path gets to with a pause of its own function in force, is refused with exit code 2. If
even one path gets to it paused, it's accepted, and does nothing on the others.

A callee's body is checked as beginning unpaused. If a helper only ever runs with collection off,
declare it `needs_pause`, in any file. Every call in its body is then paused, even after a `resume`.
In return, each unpaused call of it that can run is an error, whatever pointers are held:

    list.ir:22: error: bad calls link, which needs a pause
      not paused since entry: top

    0 hazards in 3 functions, of which 0 may collect; 1 unpaused call

If such a function has no body, it's still unknown, so that call can be a hazard too. Its name can't
also be declared `collector` or `nogc`, and gets a warning if it's neither defined nor called.

## Functions that never return

Every block ends with a jump, even after a call of `abort`. Declare such a function `noreturn`, in
any file, and a path ends at each call of it by name:

    noreturn fatal

    bad:
      unregister list
      call fatal(i)                 # The path ends here, so `list` stays protected at `ok`.
      goto ok                       # The block still needs its jump.

What could run only after the call is ignored, like any code that can't be reached. The ended path
doesn't count against a registration or a pause further on, and leads to no later use. But whether a
`resume` is refused is decided as if every call returned.

The call itself still uses its arguments, may need a pause, and can make its function one that may
collect. If the callee's body is exported, it's checked as usual. The name may also be declared
`collector`, `nogc` or `needs_pause`, may be repeated, and needn't be mentioned again. A call
through a variable, or of any other function, is assumed to return.

A body outranks its declaration. If a path through it gets to a `return`, the declaration is ignored
everywhere, and a warning names the first `return` by line that can run:

    report.ir:5: warning: report is declared `noreturn`, but can return at line 12

Paths end only at declarations that stand, so ignoring one can expose another. No more are ignored
than that forces, so two functions that always call each other both stand. A function that has no
body is taken on trust.

**Don't declare a function `noreturn` if it leaves by `longjmp` or an exception.** That would end
the path before the `branch` to its handler (see Limits), so hazards there could go unreported.

## Warnings

A warning points to a likely slip in the export. It changes neither the exit code nor the summary.

The report opens with one for each `needs_pause` name that's neither defined nor called, judged as
for a collector (below). They come in the order that they were read, each at its first declaration:

    rules.ir:2: warning: lnik is declared `needs_pause`, but is neither defined nor called

The rest are about a function, and only its statements that can run count. They come before its
errors, in this order:
1. It's declared `nogc`, but its body may collect.
2. It's declared `noreturn`, but can return.
3. It uses a `ptr` local that's never assigned anything but a plain `null`, as when only a callee
   fills it. Such a local is never a hazard. Each gets one warning, at its first use by line, and
   they come as they were declared.

       fill.ir:8: warning: f uses `q`, which is never given an object

4. It calls a function by name, but a parameter or a local that's declared above the call has that
   name, so the call may lack its `*`. It's still checked as a call by name. These come by line.

       each.ir:6: warning: f calls cb by name, but has a variable `cb`

## Incomplete exports

What an export leaves out can hide a hazard. So these are refused, with exit code 2, one message and
no report. The message is for the first that applies:
1. A file has a mistake, or a named file is empty. Files are taken in the order that they're named.
   One is empty if it has nothing but spaces, tabs, line ends and a byte-order mark. A comment is
   enough to make it count, so export a source that has no functions as one comment.
2. The input defines no function.
3. The input declares no collector.
4. A name that's declared `collector` is neither defined nor called by name in any file, as when
   it's misspelled. A call counts even if it can't be reached, but a variable of that name, or a
   call through one, doesn't. Of several such names, the message gives the first that was read, at
   its first declaration. A `nogc` name needn't be mentioned again.

So to check part of an engine, include a file that declares the collector, and one that defines or
calls it.

## Limits

The checker sees only the export, and not the engine. So these can let an unsafe engine pass, with
no warning:
- **Lost input.** An export has no closing line. So a file can pass if it's cut between two
  functions, in a comment or inside a declaration, if it's just a form feed, or if it's being
  rewritten in place during the check. Replace it by renaming instead. An empty file isn't noticed
  in `cat *.ir | gchazards`, so name the files.
- **A call that can throw needs a `branch` to its handler.** Nothing else shows where an exception
  or a `longjmp` lands, so a hazard there is missed, even with no `noreturn`. Follow each such call
  with a line such as `branch 1 to next, caught`, and assign its result only in `next`.
- **A callee's `resume` never ends its caller's pause,** nor the one that a `needs_pause` function
  runs in. So a function that switches collection on for its caller can't be exported, and if the
  engine's switch is a flag and not a count, even a callee's own `pause` and `resume` are unsafe.
- **A call of a `needs_pause` function isn't checked** if it's through a variable, or from outside
  the export. The body still counts as paused.
- **The rest of the export is taken on trust.** No object may be kept in an `int`, and no callee may
  assign its caller's variable unless that's spelled out. Every collector has to be declared, and
  every `needs_pause` function by its right name. A `nogc` or `noreturn` on a function that has no
  body is believed.

These stop the check, or report what can't happen:
- `null` can't be a name, even of a field, a function or a label, so `vm.null` is refused.
- A term takes only one of `-`, `!` and `~`, so `!!p` is refused.
- All of the files share one set of names, so the exporter has to rename `static` functions that
  have the same name.
- A function that collects only on its way to a `noreturn` call, as an assertion's helper may, still
  makes hazards in its callers.

## What's proved, and what's tested

In short, the checker's findings are proved, while parsing the export and wording the report are
only tested. The proofs are about the export, so they can't see past the limits above. They also
don't show that a check finishes, or rule out a panic, which exits with 101. That a loaded program's
indexes are in range is checked at run time.

These are proved of any export once it's loaded, however many times its paths loop:
- **A pass is safe.** A check exits with 0 only if no run uses a pointer that has moved, and no
  calls by name lead from an ordinary function into a `needs_pause` one with collection on. That
  counts the runs that go on past a `noreturn` call whose body can return.
- **The findings are exact.** A finished report names every hazard and every error, with its file,
  line and function, and no other call. Which calls are paused, which functions may collect and
  which `noreturn` declarations stand are just as this page says.
- **The exit code agrees with them.** It's 0 only if there's no hazard or error, and 1 only if there
  is one. It's neither if the input was refused or output was lost.
- **The paths and chains that are found are really in the export.** No chain has a paused call, and
  no path goes on past a `noreturn` that stands.

Loading is proved to skip no file or line, and to keep each line as it was parsed. It never accepts
an incomplete export, and refuses a complete one only if it can't be read or has a mistake.

These are only tested:
- Which lines the parser accepts and what it makes of them are compared with a separate grammar.
- What counts as a mistake, which message an incomplete export gets, and that the lines add up to
  the right program are compared with slow models, on random and damaged exports.
- The report's wording, order, warnings and summary are compared with a slow model on random
  exports. So is that each finding comes once, and that its paths and chain are the shortest. Parts
  of this have proofs, such as the sorting of functions and most searches behind the warnings.
- How ties are broken, the other messages, writing to standard output, large exports and how time
  grows are tried on examples and random cases, and by the scripts in test/.

## Time

Time grows in step with the export and the report, and 100,000 small functions take under a second.
The report itself can be large, since each hazard lists all of its blocks and calls.

The exception is a function with thousands of pointers, since each pointer has searches of its own.
There time grows as pointers times lines: 30,000 lines with 5,000 pointers take up to about 5
seconds, and four times as many of each can take nearly two minutes. Its branches add to that:
- Each label of a branch is paid for again with each pointer. If 5,000 of those lines are branches
  to 60 blocks each, the check takes up to about 10 seconds.
- Labels that wide branches share, in any order, cost about a 64th as much. So an interpreter whose
  5,000 handlers each have a pointer and branch to all 5,000 (195 MB) takes 5 to 8 seconds and
  1.6 GB, or up to 12 seconds if each has a hazard. Twice the handlers take about 40 seconds.
- That saves nothing on a branch that leads to a shared block that the branches before it didn't.
  If thousands do, as when each of those handlers branches to the next and to all before it, the
  check can still take several minutes.

## Working on it

`stet prove` checks the proofs, `stet prove --list-claims` lists just what they say, and
`stet test --scripts` runs the tests. NOTES.md has the rules that must always hold.

In src/, main.stet reads the files, and syntax.stet and loader.stet make a program of them. Then
report.stet drives the check, and wording.stet words what it finds. The claims judge that code by
the definitions in hazard_rules.stet and pause_rules.stet, and by the harms in moved_pointers.stet
and missing_pauses.stet. The tests of the whole command are in main.tests and command/, and the slow
model of the report is in model.tests.
