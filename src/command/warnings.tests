// The command's warnings, and where they come in the report.
import server/scenarios { CommandResult }
import ../main { File, heap, run_on, strings }

with scenarios

test "a warning doesn't change the exit code" {
  wrong = File("wrong.ir", "nogc allocate")
  warned = run_on([heap, wrong])
  expect warned.exit_code == 0 and warned.stdout.starts_with("heap.ir:4: warning: allocate is")
  expect run_on([heap, wrong, strings]).exit_code == 1
}

test "a needs_pause name that's neither defined nor called gets a warning" {
  rules = `
    collector gc
    needs_pause lnik, mark, hook  # line 2
    nogc never_mentioned
    `
  list = `
    needs_pause alos, lnik  # line 1
    function link(ptr a) {
    top:
      a.next = null
      return
    }
    function f(ptr a, int hook) {
    top:
      call link(a)
      call *hook()
      call gc()
      return
    dead:
      call mark()
      return
    }
    `
  stdout = """
    rules.ir:2: warning: lnik is declared `needs_pause`, but is neither defined nor called

    rules.ir:2: warning: hook is declared `needs_pause`, but is neither defined nor called

    list.ir:1: warning: alos is declared `needs_pause`, but is neither defined nor called

    0 hazards in 2 functions, of which 1 may collect

    """
  expect run_on([File("rules.ir", rules), File("list.ir", list)]) == CommandResult { stdout }
}

test "a local that's used but never given an object gets a warning" {
  fill = `
    collector gc
    nogc fill
    function f() {
      ptr q, r
    top:
      r = null
      call fill(r)  # line 7
      call fill(q)  # line 8
      call gc()
      use q, r
      return
    dead:
      q = 1
      return
    }
    function fine(ptr given) {
      ptr kept, idle, late
    top:
      kept = kept
      call fill(kept, given)
      idle = null
      unregister idle
      return kept
    dead:
      return late
    }
    `
  stdout = """
    fill.ir:8: warning: f uses `q`, which is never given an object

    fill.ir:7: warning: f uses `r`, which is never given an object

    0 hazards in 2 functions, of which 1 may collect

    """
  expect run_on([File("fill.ir", fill)]) == CommandResult { stdout }
}

test "a call by name gets a warning if a variable has that name" {
  visits = `
    collector gc
    nogc visit, size
    function f(ptr cb) {
    top:
      call gc()
      call cb()  # line 6
      return
    }
    function each(ptr list, int visit) {
    top:
      call size(list)
      int size
      call visit(list)  # line 13
      size = call visit(list)  # line 14
      return list
    dead:
      call visit(list)
      return
    }
    `
  stdout = """
    each.ir:6: warning: f calls cb by name, but has a variable `cb`

    each.ir:13: warning: each calls visit by name, but has a variable `visit`

    each.ir:14: warning: each calls visit by name, but has a variable `visit`

    0 hazards in 2 functions, of which 1 may collect

    """
  expect run_on([File("each.ir", visits)]) == CommandResult { stdout }
}

test "a function's errors come between its warning and its hazards" {
  order = `
    collector gc
    needs_pause mark
    nogc f
    function f(ptr p, int n) {  # line 4
    top:
      call mark()  # line 6
      use p  # line 7
      pause
      call gc()
      branch n to on, last
    on:
      resume  # line 12
      goto last
    last:
      call mark()  # line 15
      return
    }
    `
  stdout = """
    order.ir:4: warning: f is declared `nogc`, but its body may collect
      calls that lead to a collection:
        order.ir:6: f calls mark, which is unknown and assumed to collect

    order.ir:6: error: f calls mark, which needs a pause
      not paused since entry: top

    order.ir:15: error: f calls mark, which needs a pause
      not paused since line 12: on -> last

    order.ir:6: hazard in f: `p` is held across a call to mark
      unprotected since entry: top
      used later at line 7: top
      calls that lead to a collection:
        order.ir:6: f calls mark, which is unknown and assumed to collect

    1 hazard in 1 function, of which 1 may collect; 2 unpaused calls

    """
  expect run_on([File("order.ir", order)]) == CommandResult { exit_code: 1, stdout }
}

test "warnings come in order, before the errors and hazards" {
  all = `
    collector gc
    nogc f, log
    noreturn f
    function f(ptr p, int log) {  # line 4
      ptr q
    top:
      call gc()  # line 7
      call link(p)  # line 8
      call log()  # line 9
      return q  # line 10
    }
    needs_pause link, unlink  # line 12
    `
  stdout = """
    all.ir:12: warning: unlink is declared `needs_pause`, but is neither defined nor called

    all.ir:4: warning: f is declared `nogc`, but its body may collect
      calls that lead to a collection:
        all.ir:7: f calls gc, the collector

    all.ir:4: warning: f is declared `noreturn`, but can return at line 10

    all.ir:10: warning: f uses `q`, which is never given an object

    all.ir:9: warning: f calls log by name, but has a variable `log`

    all.ir:8: error: f calls link, which needs a pause
      not paused since entry: top

    all.ir:7: hazard in f: `p` is held across a call to gc
      unprotected since entry: top
      used later at line 8: top
      calls that lead to a collection:
        all.ir:7: f calls gc, the collector

    1 hazard in 1 function, of which 1 may collect; 1 unpaused call

    """
  expect run_on([File("all.ir", all)]) == CommandResult { exit_code: 1, stdout }
}
