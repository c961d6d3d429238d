import ./samples { stack_of }

fn lap(over: Int, under: Int) -> Leak {
  Leak { cause: :wrong_lap(over, under), spots: [Spot { run: 0, step: 5 }] }
}

fn patch(steps: [cone.Step]) -> Leak {
  Leak { cause: :bare_spot, spots: steps.map(step => Spot { run: 0, step }) }
}

test "a wrong lap stays with its covers, whatever their layers, but not the other way round" {
  fault = Fault.of(lap(2, 0), stack_of([7, 8, 9]))
  leaks = [patch([5]), lap(2, 0), lap(2, 1)]
  expect fault.find(leaks, stack_of([8, 7, 9])) == 2
  expect fault.find(leaks, stack_of([9, 8, 7])) is none
}

test "a bare patch stays with the one that has most of its spots" {
  fault = Fault.of(patch([3, 4, 5, 6]), Layout())
  expect fault.find([patch([0, 1, 2, 3]), patch([5, 6]), patch([9])], Layout()) == 1
  expect fault.find([patch([7, 8]), lap(1, 0)], stack_of([7, 8])) is none
}
