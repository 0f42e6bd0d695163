// Which hazards the command reports, in what order, and with which paths and chains.
import server/scenarios { CommandResult }
import ../main { File, run_on }

with scenarios

test "hazards come by file name before line" {
  a = `


    function g(ptr p) {
    top:
      call gc()  # line 5
      return p
    }
    `
  b = `
    function f(ptr p) {
    top:
      call gc()  # line 3
      return p
    }
    collector gc
    `
  report = run_on([File("b.ir", b), File("a.ir", a)]).stdout
  expect report.starts_with("a.ir:5: hazard in g") and report.contains("\nb.ir:3: hazard in f")
}

test "registering is a use, and a copy of a registered pointer isn't protected" {
  uses = `
    collector gc
    function fresh(ptr p, ptr empty) {
    top:
      empty = null
      call gc()
      p = call gc()
      use p, empty
      return
    }
    function late(ptr p) {
    top:
      call gc()  # line 12
      register p  # line 13
      p = null
      return
    }
    function copied(ptr p) {
      ptr q
    top:
      register p
      q = p
      call gc()  # line 22
      use p, q  # line 23
      return
    }
    `
  stdout = """
    uses.ir:12: hazard in late: `p` is held across a call to gc
      unprotected since entry: top
      used later at line 13: top
      calls that lead to a collection:
        uses.ir:12: late calls gc, the collector

    uses.ir:22: hazard in copied: `q` is held across a call to gc
      unprotected since entry: top
      used later at line 23: top
      calls that lead to a collection:
        uses.ir:22: copied calls gc, the collector

    2 hazards in 3 functions, of which 3 may collect

    """
  expect run_on([File("uses.ir", uses)]) == CommandResult { exit_code: 1, stdout }
}

test "any value but null gives a local an object, which any later block may use" {
  guarded = `
    collector gc
    nogc fill
    function guarded() {
      ptr q
    top:
      call fill()
      q = 1
      call gc()  # line 8
      branch 1 to next, caught
    next:
      q = null
      return q
    caught:
      return q  # line 14
    }
    `
  stdout = """
    throw.ir:8: hazard in guarded: `q` is held across a call to gc
      unprotected since entry: top
      used later at line 14: top -> caught
      calls that lead to a collection:
        throw.ir:8: guarded calls gc, the collector

    1 hazard in 1 function, of which 1 may collect

    """
  expect run_on([File("throw.ir", guarded)]) == CommandResult { exit_code: 1, stdout }
}

test "one unregister ends the protection of two registers, even around a loop" {
  walk = `
    collector gc
    function walk(ptr list, int n) {
    top:
      register list
      register list
      goto body
    body:
      call gc()  # line 8
      n = list.size  # line 9
      branch n to more, done
    more:
      unregister list  # line 12
      goto body
    done:
      return
    }
    `
  stdout = """
    loop.ir:8: hazard in walk: `list` is held across a call to gc
      unprotected since line 12: more -> body
      used later at line 9: body
      calls that lead to a collection:
        loop.ir:8: walk calls gc, the collector

    1 hazard in 1 function, of which 1 may collect

    """
  expect run_on([File("loop.ir", walk)]) == CommandResult { exit_code: 1, stdout }
}

test "of two unprotected paths that are as short, the first unregister's is shown" {
  tie = `
    collector gc
    function tie(ptr p, int n) {
    top:
      branch n to second, first, work
    first:
      unregister p  # line 6
      n = 1
      goto work
    second:
      unregister p
      n = 2
      goto work
    work:
      call gc()  # line 14
      return p  # line 15
    }
    `
  stdout = """
    tie.ir:14: hazard in tie: `p` is held across a call to gc
      unprotected since line 6: first -> work
      used later at line 15: work
      calls that lead to a collection:
        tie.ir:14: tie calls gc, the collector

    1 hazard in 1 function, of which 1 may collect

    """
  expect run_on([File("tie.ir", tie)]) == CommandResult { exit_code: 1, stdout }
}

test "a chain prefers the collector, and shows the first call that can run" {
  z = `
    function grow(ptr table) {
    top:
      call mystery()
      goto live
    dead:
      call alloc(null)
      return
    live:
      call alloc(null)  # line 9
      call alloc(null)
      return
    }
    function alloc(ptr hint) {
    top:
      call gc()  # line 15
      return hint  # line 16
    }
    `
  a = `
    collector gc
    function put(ptr key) {
    top:
      call grow(null)  # line 4
      return key  # line 5
    }
    `
  stdout = """
    a.ir:4: hazard in put: `key` is held across a call to grow
      unprotected since entry: top
      used later at line 5: top
      calls that lead to a collection:
        a.ir:4: put calls grow
        z.ir:9: grow calls alloc
        z.ir:15: alloc calls gc, the collector

    z.ir:15: hazard in alloc: `hint` is held across a call to gc
      unprotected since entry: top
      used later at line 16: top
      calls that lead to a collection:
        z.ir:15: alloc calls gc, the collector

    2 hazards in 3 functions, of which 3 may collect

    """
  expect run_on([File("z.ir", z), File("a.ir", a)]) == CommandResult { exit_code: 1, stdout }
}
