test "an easing is flat outside its span" {
  expect [-5.0, 1.0, 2.0, 3.0, 9.0].map(x => ease(x, 1.0, 3.0)) == [0.0, 0.0, 0.5, 1.0, 1.0]
}

test "a glide sets off gently, and arrives without overshooting" {
  var glide = Glide.new(0.0, 0.1)
  path = List.filled_by(frame_rate, _ => glide.next(1.0))
  expect path[0] < 0.01 and path[frame_at(0.4)] > 0.99
  for at in 1..path.size { expect path[at - 1] <= path[at] <= 1.0 }
}

test "a wander roams its range in small steps" (seed: Int) {
  var rng = random.new(seed), wander = Wander.new(10.0)
  path = List.filled_by(20 * frame_rate, _ => wander.next(edit rng))
  expect path.any(x => x > 0.5) and path.any(x => x < -0.5) and path.all(x => x.abs() <= 1.0)
  expect (List.filled_by(path.size - 1, at => path[at + 1] - path[at])).all(x => x.abs() < 0.1)
}
