// Just where an endless run stops, and how it says that it ended.
import planning { Solver }
import ./worlds { certain, readme_machine }

test "with no sweeps, nothing is known, and each state takes its first action" {
  expect readme_machine().solve(0.9, 0.001, 0, each(0.0, 1e-9)) is :out_of_sweeps(plan)
    and plan.sweeps == 0
    and plan.bound == F64.infinity()
    and plan.action(:working) == :run
    and plan.action(:worn) == :repair
}

test "after one sweep, each state takes its best reward" {
  expect readme_machine().solve(0.9, 0.001, 1, each(0.0, 1e-9)) is :out_of_sweeps(plan)
    and plan.action(:working) == :sell
    and plan.action(:worn) == :sell
}

test "precision is blamed when it runs out together with the sweeps" {
  expect readme_machine().solve(0.9, 0.0, 294) is :out_of_precision(plan) and plan.sweeps == 294
  expect readme_machine().solve(0.9, 0.0, 293) is :out_of_sweeps(_)
}

test "a solver that has stalled does no more sweeps, whatever its tolerance" {
  var solver = Solver.new(certain([[(1.0, 1)], [(-1.0, 0)]]), 0.999)
  :out_of_precision(stalled) = solver.run(0.0) else panic("precision didn't run out")
  expect stalled.sweeps == 31_141
  expect solver.run(0.9 * stalled.bound) is :out_of_precision(plan) and plan.sweeps == 31_141
  expect solver.run(1e-9) is :solved(loose) and loose.sweeps == 31_141
}
