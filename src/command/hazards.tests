// Which hazards the command reports, in what order, and with which paths and chains.
import server/scenarios
import ../main { File, run_on }

with scenarios

test "hazards come by file name before line" {
  a = `


    function g(ptr p) {
    top:
      call gc()  # line 5
      return p
    }
    `
  b = `
    function f(ptr p) {
    top:
      call gc()  # line 3
      return p
    }
    collector gc
    `
  report = run_on([File("b.ir", b), File("a.ir", a)]).stdout
  expect report.starts_with("a.ir:5: hazard in g") and report.contains("\nb.ir:3: hazard in f")
}
