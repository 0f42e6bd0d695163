// What the command reports when functions are declared `noreturn`, rightly or not.
import server/scenarios { CommandResult }
import ../main { File, run_on, run_on_input }

with scenarios

test "a path that has ended doesn't count against a registration" {
  input = `
    collector gc
    noreturn fatal, never_mentioned
    function item_at(ptr list, int i) {
    top:
      register list
      branch i < list.size to ok, bad
    bad:
      unregister list
      call fatal(i)
      goto ok
    ok:
      call gc()
      unregister list
      return list.first
    }
    `
  stdout = "0 hazards in 1 function, of which 1 may collect\n"
  expect run_on_input(input) == CommandResult { stdout }
}

test "an ended path doesn't count against a pause, but its call may need one" {
  build = `
    collector gc
    needs_pause dump_and_exit
    noreturn dump_and_exit
    function build(ptr p, int n) {
    top:
      pause
      branch n to fill, bad
    bad:
      resume  # line 9
      call dump_and_exit(p)  # line 10
      goto fill
    fill:
      call gc()
      resume
      return p
    }
    `
  stdout = """
    build.ir:10: error: build calls dump_and_exit, which needs a pause
      not paused since line 9: bad

    0 hazards in 1 function, of which 1 may collect; 1 unpaused call

    """
  expect run_on([File("build.ir", build)]) == CommandResult { exit_code: 1, stdout }
}

test "a noreturn call uses its arguments, and its callee's body is checked" {
  vm = `
    function check(ptr v) {
    top:
      branch v.tag to ok, bad
    bad:
      call gc()  # line 5
      call fatal(v)  # line 6
      goto ok
    ok:
      return v
    }
    function fatal(ptr what) {
      ptr text
    top:
      text = call format()  # line 14
      call print(text, what)  # line 15
      call abort()
      return
    }
    function format() {
    top:
      call gc()  # line 21
      return 1
    }
    `
  decls = `
    collector gc
    nogc print, abort
    noreturn abort, fatal
    noreturn fatal
    `
  stdout = """
    vm.ir:5: hazard in check: `v` is held across a call to gc
      unprotected since entry: top -> bad
      used later at line 6: bad
      calls that lead to a collection:
        vm.ir:5: check calls gc, the collector

    vm.ir:14: hazard in fatal: `what` is held across a call to format
      unprotected since entry: top
      used later at line 15: top
      calls that lead to a collection:
        vm.ir:14: fatal calls format
        vm.ir:21: format calls gc, the collector

    2 hazards in 3 functions, of which 3 may collect

    """
  expect run_on([File("vm.ir", vm), File("decls.ir", decls)])
    == CommandResult { exit_code: 1, stdout }
}

test "code after a noreturn call is ignored" {
  dead = `
    collector gc
    nogc abort, unsupported
    needs_pause link
    noreturn abort
    function unsupported(ptr p) {
    top:
      call abort()
      call gc()
      call link(p)
      return p
    }
    function caller(ptr p) {
    top:
      call unsupported(p)
      return p
    }
    `
  stdout = "0 hazards in 2 functions, of which 0 may collect\n"
  expect run_on([File("dead.ir", dead)]) == CommandResult { stdout }
}

test "the paths that are shown go around noreturn calls" {
  paths = `
    collector gc
    nogc abort
    noreturn abort
    function f(ptr p, int n) {
    top:
      branch n to bad, one
    bad:
      call abort()
      goto grow
    one:
      goto two
    two:
      n = n + 1
      goto grow
    grow:
      call gc()  # line 16
      branch n to worse, three
    worse:
      call abort()
      return p
    three:
      n = n + 1
      goto done
    done:
      return p  # line 25
    }
    `
  stdout = """
    paths.ir:16: hazard in f: `p` is held across a call to gc
      unprotected since entry: top -> one -> two -> grow
      used later at line 25: grow -> three -> done
      calls that lead to a collection:
        paths.ir:16: f calls gc, the collector

    1 hazard in 1 function, of which 1 may collect

    """
  expect run_on([File("paths.ir", paths)]) == CommandResult { exit_code: 1, stdout }
}

test "any other call is assumed to return, and noreturn is still a name" {
  names = `
    collector panic
    noreturn panic
    function noreturn() {
    noreturn:
      call panic()  # line 5
      return
    }
    function f(ptr noreturn, int panic) {
    top:
      call noreturn()  # line 10
      use noreturn  # line 11
      noreturn = 1
      call *panic()  # line 13
      return noreturn  # line 14
    }
    `
  stdout = """
    names.ir:10: warning: f calls noreturn by name, but has a variable `noreturn`

    names.ir:10: hazard in f: `noreturn` is held across a call to noreturn
      unprotected since entry: top
      used later at line 11: top
      calls that lead to a collection:
        names.ir:10: f calls noreturn
        names.ir:5: noreturn calls panic, the collector

    names.ir:13: hazard in f: `noreturn` is held across a call to *panic
      unprotected since entry: top
      used later at line 14: top
      calls that lead to a collection:
        names.ir:13: f calls *panic, which is unknown and assumed to collect

    2 hazards in 2 functions, of which 2 may collect

    """
  expect run_on([File("names.ir", names)]) == CommandResult { exit_code: 1, stdout }
}

test "a noreturn stands unless a path gets to a return" {
  right = `
    collector gc
    nogc abort
    noreturn ping, pong, spin, die, abort
    function ping() {
    top:
      call pong()
      return
    }
    function pong() {
    top:
      call ping()
      return
    }
    function spin() {
    top:
      goto top
    dead:
      return
    }
    function die() {
    top:
      call abort()
      return
    }
    function f(ptr p, int n) {
    top:
      call gc()
      branch n to a, b, c
    a:
      call ping()
      return p
    b:
      call spin()
      return p
    c:
      call die()
      return p
    }
    `
  stdout = "0 hazards in 5 functions, of which 1 may collect\n"
  expect run_on([File("true.ir", right)]) == CommandResult { stdout }
}

test "a noreturn that the body contradicts hides no hazard or error" {
  report = `
    collector gc
    nogc abort
    needs_pause link
    noreturn abort, report
    function report(int fatal) {  # line 5
    top:
      branch fatal to die, ok
    die:
      call abort()
      return
    ok:
      return  # line 12
    }
    function f(ptr p) {
    top:
      call report(0)
      call gc()  # line 17
      use p  # line 18
      call link()  # line 19
      return
    }
    `
  stdout = """
    report.ir:5: warning: report is declared `noreturn`, but can return at line 12

    report.ir:19: error: f calls link, which needs a pause
      not paused since entry: top

    report.ir:17: hazard in f: `p` is held across a call to gc
      unprotected since entry: top
      used later at line 18: top
      calls that lead to a collection:
        report.ir:17: f calls gc, the collector

    1 hazard in 2 functions, of which 1 may collect; 1 unpaused call

    """
  expect run_on([File("report.ir", report)]) == CommandResult { exit_code: 1, stdout }
}

test "ignoring one noreturn can expose another" {
  vm = `
    function outer() {  # line 1
    top:
      call inner()
      call gc()  # line 4
      return  # line 5
    }
    function inner(int n) {  # line 7
    top:
      branch n to again, done
    again:
      call outer()
      return  # line 12
    done:
      return
    }
    function f(ptr p) {
    top:
      call outer()  # line 18
      return p  # line 19
    }
    `
  decls = `
    collector gc
    noreturn outer, inner
    `
  stdout = """
    vm.ir:1: warning: outer is declared `noreturn`, but can return at line 5

    vm.ir:7: warning: inner is declared `noreturn`, but can return at line 12

    vm.ir:18: hazard in f: `p` is held across a call to outer
      unprotected since entry: top
      used later at line 19: top
      calls that lead to a collection:
        vm.ir:18: f calls outer
        vm.ir:4: outer calls gc, the collector

    1 hazard in 3 functions, of which 3 may collect

    """
  expect run_on([File("vm.ir", vm), File("decls.ir", decls)])
    == CommandResult { exit_code: 1, stdout }
}
