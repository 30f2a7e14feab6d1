test "everyone owns one venture of each risk, and is the friend of one of each" (person: Person) {
  expect ventures_of(person).map(venture => venture.risk) == Risk.all
  for risk in Risk.all {
    expect Venture.all.count(venture => venture.friend == person and venture.risk == risk) == 1
  }
}

test "the odds that are quoted are the odds of the die" {
  faces: List<Roll> = [1, 2, 3, 4, 5, 6]
  expect faces.filter(roll => Risk.modest.is_won_by(roll)) == [3, 4, 5, 6]
  expect faces.filter(roll => Risk.bold.is_won_by(roll)) == [5, 6]
  expect faces.filter(roll => Risk.wild.is_won_by(roll)) == [6]
  expect Risk.all.map(risk => risk.chances) == [4, 2, 1]
}
