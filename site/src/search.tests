import random
import ./notation { read_history }
import ./samples { dragged_at_random, long_chain, tangle, textbook, typed_at_random }

test "the textbook history always has a clear picture, and a clear stretch that can be seen" {
  var rng = random.new(each(0..5))
  known = best_picture(edit rng, read_history(textbook))
  expect is_clear(known)
  var from = copy known
  for _ in 0..200 {
    after = best_stretch(edit rng, from, known)
    expect shortfall(from, after) == Shortfall {}
    from = after
  }
}

test "a chain that fills the paper is drawn clearly, and can't be stretched" {
  var rng = random.new(each(0..5))
  known = best_picture(edit rng, read_history(long_chain))
  expect shortfall(known, best_stretch(edit rng, known, known)) == Shortfall { is_unchanged: true }
}

test "a history with no clear picture is stretched all the same" {
  var rng = random.new(each(0..5))
  known = best_picture(edit rng, read_history(tangle))
  expect shortfall(known, best_stretch(edit rng, known, known)) == Shortfall { is_cluttered: true }
}

test "nearly every history that could be typed gets a clear picture" {
  var rng = random.new(1)
  pictures = List.filled_by(300, _ => best_picture(edit rng, typed_at_random(edit rng)))
  expect pictures.count(it => is_clear(it)) >= 290
}

test "however a picture has been dragged, its stretch is as clear as the first picture was" (
  seed: u32,
  moves: List<(u8, u16)>,
) {
  var rng = random.new(seed)
  known = best_picture(edit rng, typed_at_random(edit rng))
  from = dragged_at_random(known, moves)
  after = best_stretch(edit rng, from, known)
  expect after.history == known.history and (is_clear(after) or not is_clear(known))
  expect shortfall(from, after).is_unchanged != differs(from, after, 100)
}
