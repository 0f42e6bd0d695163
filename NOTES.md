# Notes

## Open questions about the spec
- **What does the team's export look like?** SPEC.md gives no format, so README.md defines one.
- **Is registering a pointer a use of it?** We say yes. Registering a pointer that has already
  moved hands the collector a bad address, so it's reported even if an assignment comes next.
- **Do registrations nest?** We say no, which errs toward reporting: one `unregister` ends the
  protection, however many `register`s came before it.
- **Is a variable that holds no object a hazard?** We say no. If it's null or unassigned on every
  path to a call, the collector has nothing to move.
- **Can a declaration overrule an exported body?** We say no. `nogc` speaks only for unknown
  functions, so a wrong one can't hide a collection that the export shows.

## Rules that must always hold
1. If some run of a function could use a pointer that the collector has moved, I'm told.
2. A pointer that's overwritten before its next use is never reported.
3. A registration protects a pointer when it holds on every path to the call, loops included, and
   only then.
4. A function may collect exactly when its calls can lead to the collector, or to an unknown
   function that nobody declared safe.
5. The path to the use and the calls to the collector that a report shows are really in my code.
6. An export that's damaged or misspelled is refused, and never passes as free of hazards.
