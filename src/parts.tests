import ./pitch

fn ann(ceiling: pitch.Ceiling) -> Guest { Guest { name: "Ann", ceiling, voice: :alto } }

fn smooth_part(opening: Opening, ceiling: pitch.Ceiling) -> Part {
  sing(ann(ceiling), opening, choice => (choice.pitch - choice.previous).abs())
}

test "from C4, each ceiling gives up where the tune first passes it" {
  expect find_escape(60, ann(59)) == 0
  expect find_escape(60, ann(each(60, 61))) == 2
  expect find_escape(60, ann(each(62..65))) == 4
  expect find_escape(60, ann(each(65, 66))) == 10
  expect find_escape(60, ann(each(67..72))) == song.leap
  expect find_escape(60, ann(72)) is none
}

test "a guest who gives up at the leap doesn't go back to the tune" {
  part = smooth_part(60, 69)
  expect part.is_on_tune(13) and not part.is_on_tune(14) and not part.is_on_tune(24)
  expect part.pitches[12..].map(sung => pitch.name(sung)).join(" ")
    == "C4 C4 C4 C4 C4 C4 C4 Bb3 Bb3 A3 A3 Bb3 A3"
}

test "a guest whose floor is just under the tune still has a note, though it's only the ninth" {
  part = smooth_part(54, 65)
  expect part.guest.floor() == 53 and song.tune(54, 18) == 56
  expect part.pitches[18] == 54 and song.role(54, 18, 54) == :color
}

test "the highest start leaves the lowest ceiling something to sing" {
  expect smooth_part(96, 48).pitches.all(sung => 36 <= sung <= 44)
}

// From B3, the leap's chord is E major, and Ann may land on Ab3, B3 or E4.
test "of notes that cost the same, the plainest is sung, or else the lowest" {
  expect pitch.name(sing(ann(69), 59, _ => 0).pitches[song.leap]) == "E4"
  expect pitch.name(sing(ann(69), 59, choice => choice.role is :root).pitches[song.leap]) == "Ab3"
}
