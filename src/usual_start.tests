import ./harmony { arrange }

test "the usual start leaves at most one of any party on the tune" (party: List<Guest>) {
  if party.is_empty() { return }
  opening = too_high_for(party)
  if not guests.lowest_opening(party) <= opening <= 96 { return }  // The command refuses these.
  holdouts = arrange(party, opening).count(part => part.escape is none)
  expect holdouts <= min(party.size - 1, 1)
}
