test "names follow scientific pitch notation" {
  expect parse("C4") == 60
  expect parse("a4") == 69
  expect parse("F#3") == 54
  expect parse("bb4") == 70
  expect parse("Cb4") == 59
  expect parse("B#3") == 60
  expect name(70) == "Bb4"
}

test "each black key is printed in one way" {
  expect ["Db4", "D#4", "Gb4", "G#4", "A#4"].filter_map(text => parse(text)).map(key => name(key))
    == ["C#4", "Eb4", "F#4", "Ab4", "Bb4"]
}

test "every name from C0 up reads back" {
  pitch = each(12..128)
  expect parse(name(pitch)) == pitch
}

test "anything else isn't a note" {
  expect parse(each("", "C", "4", "H4", "C#", "C##4", "C44", "C-1", " C4", "é4", "B9")) is none
}

test "A4 is 440 Hz, and an octave doubles it" {
  expect hertz(69.0).is_near(440.0, 1e-9)
  expect hertz(81.0).is_near(880.0, 1e-9)
  expect hertz(60.0).is_near(261.626, 1e-3)
}
