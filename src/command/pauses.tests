// What the command reports about `pause`, `resume` and `needs_pause`.
import server/scenarios { CommandResult }
import ../main { File, run_on, run_on_input }

with scenarios

test "a constructor that pauses has no hazard, and causes none in its callers" {
  pair = `
    collector gc
    nogc make_pair
    function alloc() {
    top:
      call gc()
      return 1
    }
    function make_pair(ptr a, ptr b, int hook) {
      ptr c
    top:
      pause
      c = call alloc()
      call *hook(c)
      call mystery()
      call gc()
      c.head = a
      c.tail = b
      resume
      return c
    }
    function user(ptr env) {
      ptr r
    top:
      r = call make_pair(env, env, 0)
      env.last = r
      return
    }
    `
  stdout = "0 hazards in 3 functions, of which 1 may collect\n"
  expect run_on([File("pair.ir", pair)]) == CommandResult { stdout }
}

test "no chain goes through a paused call" {
  chain = `
    collector gc
    function slow() {
    top:
      call gc()  # line 4
      return
    }
    function grow() {
    top:
      pause
      call gc()
      call slow()
      resume
      call slow()  # line 13
      return
    }
    function log() {
    top:
      pause
      call gc()
      resume
      call write()  # line 21
      return
    }
    function f(ptr p) {
    top:
      call grow()  # line 26
      call log()  # line 27
      return p  # line 28
    }
    `
  stdout = """
    chain.ir:26: hazard in f: `p` is held across a call to grow
      unprotected since entry: top
      used later at line 28: top
      calls that lead to a collection:
        chain.ir:26: f calls grow
        chain.ir:13: grow calls slow
        chain.ir:4: slow calls gc, the collector

    chain.ir:27: hazard in f: `p` is held across a call to log
      unprotected since entry: top
      used later at line 28: top
      calls that lead to a collection:
        chain.ir:27: f calls log
        chain.ir:21: log calls write, which is unknown and assumed to collect

    2 hazards in 4 functions, of which 4 may collect

    """
  expect run_on([File("chain.ir", chain)]) == CommandResult { exit_code: 1, stdout }
}

test "a pause belongs to its function, and its words are still names" {
  input = `
    collector gc
    function off() {
    top:
      pause
      return
    }
    function helper(ptr resume) {
    pause:
      call gc()  # line 9
      return resume  # line 10
    }
    function f(ptr pause) {
    top:
      call off()
      call gc()  # line 15
      pause
      pause
      pause = call helper(pause)  # line 18
      resume
      call gc()  # line 20
      return pause  # line 21
    }
    `
  stdout = """
    <stdin>:9: hazard in helper: `resume` is held across a call to gc
      unprotected since entry: pause
      used later at line 10: pause
      calls that lead to a collection:
        <stdin>:9: helper calls gc, the collector

    <stdin>:15: hazard in f: `pause` is held across a call to gc
      unprotected since entry: top
      used later at line 18: top
      calls that lead to a collection:
        <stdin>:15: f calls gc, the collector

    <stdin>:20: hazard in f: `pause` is held across a call to gc
      unprotected since entry: top
      used later at line 21: top
      calls that lead to a collection:
        <stdin>:20: f calls gc, the collector

    3 hazards in 3 functions, of which 2 may collect

    """
  expect run_on_input(input) == CommandResult { exit_code: 1, stdout }
}

test "a hazard that some path gets to paused shows the path that doesn't" {
  paths = `
    collector gc
    function either(ptr p, int n) {
    top:
      branch n to off, root
    off:
      pause
      goto fill
    root:
      register p
      goto fill
    fill:
      call gc()  # line 12
      resume
      return p  # line 14
    }
    function again(ptr p, int n) {
    top:
      pause
      goto body
    body:
      call gc()  # line 21
      use p  # line 22
      branch n to more, done
    more:
      resume  # line 25
      goto body
    done:
      return
    }
    `
  stdout = """
    paths.ir:12: hazard in either: `p` is held across a call to gc
      unprotected since entry: top -> off -> fill
      not paused since entry: top -> root -> fill
      used later at line 14: fill
      calls that lead to a collection:
        paths.ir:12: either calls gc, the collector

    paths.ir:21: hazard in again: `p` is held across a call to gc
      unprotected since entry: top -> body
      not paused since line 25: more -> body
      used later at line 22: body
      calls that lead to a collection:
        paths.ir:21: again calls gc, the collector

    2 hazards in 2 functions, of which 2 may collect

    """
  expect run_on([File("paths.ir", paths)]) == CommandResult { exit_code: 1, stdout }
}

test "only an unpaused call of a needs_pause function is an error" {
  list = `
    function link(ptr a) {
    top:
      pause
      resume
      call gc()
      call link(a)
      return a
    }
    function good(ptr a) {
    top:
      pause
      call link(a)
      resume
      return a
    dead:
      resume
      call link(a)
      return
    }
    function bad(ptr a) {
    top:
      call link(a)  # line 22
      return a
    }
    `
  rules = `
    collector gc
    needs_pause link, never_seen  # line 2
    `
  stdout = """
    rules.ir:2: warning: never_seen is declared `needs_pause`, but is neither defined nor called

    list.ir:22: error: bad calls link, which needs a pause
      not paused since entry: top

    0 hazards in 3 functions, of which 0 may collect; 1 unpaused call

    """
  expect run_on([File("list.ir", list), File("rules.ir", rules)])
    == CommandResult { exit_code: 1, stdout }
}
