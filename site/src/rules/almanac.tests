import ./ventures { ventures_of }

test "a day opens with a bold venture to start and two hands to shake" (number: u32) {
  almanac = almanac_for(number)
  here = almanac.usual_place(almanac.first_holder, 0)
  expect ventures_of(almanac.first_holder).any(it => it.risk == :bold and it.place == here)
  expect Person.all.count(person => almanac.usual_place(person, 0) == here) >= 3
}

test "everyone wakes up lucky once in the first eight days" {
  expect List.filled_by(8, i => almanac_for(i + 1).first_holder) == Person.all
}

test "the dice are fair over many days" {
  rolls = List.filled_by(250, i => almanac_for(i + 1).rolls).flatten()
  for face in 1..=6 { expect 900 < rolls.count(roll => roll == face) < 1100 }
}
