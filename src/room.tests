import ./listening { level }

fn clap() -> List<Stereo> {
  var sound = List.filled(3 * sample_rate, Stereo {})
  sound[0] = Stereo { left: 1.0, right: 1.0 }
  add_echoes(edit sound)
  sound
}

test "the direct sound is untouched, and stronger than all of its echoes" {
  left = clap().map(pair => pair.left)
  expect left[0] == 1.0
  expect 0.03 < left[1..].sum(x => x * x) < 0.5
}

test "echoes die away steadily" {
  left = clap().map(pair => pair.left)
  half_second = sample_rate / 2
  levels = List.filled_by(5, at => level(left[(at + 1) * half_second..][..half_second]))
  for at in 1..levels.size { expect 0.03 < levels[at] / levels[at - 1] < 0.12 }
}

test "the two ears hear different echoes" {
  echoes = clap()[1..]
  alike = echoes.sum(pair => pair.left * pair.right) / echoes.sum(pair => pair.left * pair.left)
  expect alike.abs() < 0.2
}
