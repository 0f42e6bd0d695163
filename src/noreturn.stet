// Works out which `noreturn` declarations stand. Its functions are as they were written, with no
// path ended yet.
import ./program { Body, Function }
import ./search { Path }

part proofs/noreturn

// A choice of the declarations that stand, with a flag for each function. Paths end at the calls of
// those that are flagged.
pub spec data Standing { flags: List<Bool> }

// Whether just declared functions are flagged, and none of them has a path to a `return` that's
// left once the paths are ended at them all.
pub spec fn can_all_stand(functions: [Function], declared: Set<Text>, standing: [Bool]) -> Bool {
  standing.size == functions.size and every id, function in functions {
    if standing[id] {
      declared.has(function.name)
        and if function.body is some(body) {
          every at in 0..body.steps.size {
            not (body.is_return(at) and gets_to(body, standing, at))
          }
        }
    }
  }
}

// A declaration is ignored only if no choice of the others would let it stand.
pub spec fn stands(functions: [Function], declared: Set<Text>, id: Size) -> Bool {
  id < functions.size and any standing: Standing {
    can_all_stand(functions, declared, standing.flags) and standing.flags[id]
  }
}

// Whether some run gets to this step without going on past a call of a flagged function.
pub spec fn gets_to(body: Body, standing: [Bool], at: Int) -> Bool {
  any run: Path { avoids(body, standing, run.nodes, at) }
}

pub spec fn avoids(body: Body, standing: [Bool], run: [Int], at: Int) -> Bool {
  body.is_run(run, at) and every i in 0..run.size - 1 { not ends_at(body, standing, run[i]) }
}

pub spec fn ends_at(body: Body, standing: [Bool], at: Int) -> Bool {
  body.steps.get(at) is some(step)
    and step.action is :call(callee, _)
    and standing.get(callee) == true
}

// A step of a function.
data Point { function: Size, at: Size }

// A flag for each function, which says whether it has a declaration that stands.
//
// This searches all of the declared bodies at once, and waits at each call whose declaration still
// stands. Getting to a `return` lets that function's callers go on from where they waited, so no
// body is searched twice, however long a chain of wrong declarations is.
pub fn find_standing(functions: [Function], declared: Set<Text>) -> List<Bool> {
  claim can_all_stand(functions, declared, result)
  claim every id in 0..functions.size { result[id] == stands(functions, declared, id) }

  var standing = functions.map(function => declared.has(function.name))
  var reached = List.filled(functions.size, List<Bool>())
  var waiting = List.filled(functions.size, List<Point>()), to_do = List<Point>()
  for id, function in functions {
    invariant covers(functions, declared, reached, id)
    invariant every each in to_do { is_reached(reached, each) }
    invariant are_justified(functions, standing, reached)
    invariant are_handled(functions, standing, reached, waiting, to_do, none)

    if standing[id] and function.body is some(body) {
      proof gets_to_entry(body, standing)
      reached[id] = List.filled_by(body.steps.size, at => at == 0)
      to_do.push(Point { function: id, at: 0 })
    }
  }

  while to_do.pop() is some(point) {
    invariant covers(functions, declared, reached, functions.size)
    invariant every each in to_do { is_reached(reached, each) }
    invariant waiting.size == functions.size and every points in waiting {
      every each in points { is_reached(reached, each) }
    }

    invariant keeps_enough(functions, declared, standing)
    invariant are_justified(functions, standing, reached)
    invariant are_handled(functions, standing, reached, waiting, to_do, none)

    id = point.function
    body = functions[id].body else panic("only a body is searched")
    if body.steps[point.at].action is :call(callee, _) and standing[callee] {
      waiting[callee].push(point)
      continue
    }

    if body.returns_at(point.at) {
      proof returning_one_falls(functions, declared, standing, id, point.at)
      spec before = standing
      standing[id] = false
      proof still_justified(functions, standing, before, reached)
      to_do.append(replace(edit waiting[id], []))
    }

    for done, at in body.flow.successors[point.at] {
      invariant covers(functions, declared, reached, functions.size)
      invariant every each in to_do { is_reached(reached, each) }
      invariant waiting.size == functions.size and every points in waiting {
        every each in points { is_reached(reached, each) }
      }

      invariant keeps_enough(functions, declared, standing)
      invariant are_justified(functions, standing, reached)
      invariant are_handled(functions, standing, reached, waiting, to_do, point)
      invariant every i in 0..done {
        is_reached(reached, Point { function: id, at: body.flow.successors[point.at][i] })
      }

      invariant gets_to(body, standing, point.at)

      if not reached[id][at] {
        proof gets_to_next(body, standing, point.at, at)
        reached[id][at] = true
        to_do.push(Point { function: id, at })
      }
    }
  }

  proof the_rest_stand(functions, declared, standing, reached, waiting)
  prove can_all_stand(functions, declared, Standing { flags: standing }.flags)
  standing
}
