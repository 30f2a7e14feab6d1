import ./ventures { ventures_of }

test "a day opens with a bold venture to start and two hands to shake" (number: u32) {
  almanac = almanac_for(number)
  here = almanac.usual_place(almanac.first_holder, 0)
  expect ventures_of(almanac.first_holder).any(it => it.risk == :bold and it.place == here)
  expect Person.all.count(person => almanac.usual_place(person, 0) == here) >= 3
}

test "everyone wakes up lucky once in the first eight days" {
  expect List.filled_by(8, i => almanac_for(i + 1).first_holder) == Person.all
}

test "the dice are fair over many days" {
  rolls = List.filled_by(250, i => almanac_for(i + 1).rolls).flatten()
  for face in 1..=6 { expect 900 < rolls.count(roll => roll == face) < 1100 }
}

// Saves and shared links have only a day's number, so these two record what was first published. If
// one fails, the change would rewrite days that people have already played.
test "a day's number always draws the same dice" {
  almanac = almanac_for(7)
  expect Venture.all.map(it => "{it.name} {almanac.roll(it)}").join(", ")
    == "bun 5, souffle 2, gingerbread 6, letter 6, tango 6, proposal 6, busking 1, audition 1, "
      + "tightrope 3, raffle 1, swim 4, republic 5, quiz 6, pumpkin 6, poker 3, cat 4, comedy 2, "
      + "pies 3, fishing 1, wrestling 1, galleon 2, clockwork 4, kneader 5, goose 2"
  expect almanac_for(999_999).rolls.map(it => "{it}").join("") == "215524542552311456266246"
}

test "a day's number always draws the same errands" {
  initials = almanac_for(7).routine.map(places => places.map(it => "{it.name[..1]}").join(""))
  expect initials.join(" ")
    == "bipggiip bbpggihg bbhpgihg bipgpibp hipiphbp gigipggg bigipghp bbgipbhp "
      + "bbigghhp ipbggghp ibbggghp pbpggbhp pbpibbhi phpibgii iiiibigi"
}
