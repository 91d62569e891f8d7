import random
import ./notation { read_history }
import ./samples { small_history }

test "a second press lets go of an event, and a third event starts a new pair" {
  var rng = random.new(1)
  var scene = Scene.typed(edit rng, read_history(small_history))
  presses: List<(Int, List<Int>)> = [(2, [2]), (0, [2, 0]), (2, [0]), (1, [0, 1]), (3, [3])]
  for (event, picked) in presses {
    scene.pick(event)
    expect scene.picked == picked
  }
}

test "a linked picture that was dragged into a mess is kept, with no notice" {
  var rng = random.new(1)
  shared = Drawing(read_history("A: 1, B: 1, C: 1, A1 -> C1"), [200, 500, 800])
  scene = Scene.linked(edit rng, shared)
  expect not is_clear(shared) and scene.drawing == shared
  expect scene.lacking == Shortfall {} and is_clear(scene.best())
}
