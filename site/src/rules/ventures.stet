// The ventures that people can start, and what is at stake in each.
import ./town { Person, Place }

pub type Roll = Int where 1 <= it <= 6

// `chances` is out of six. A success adds `lesson` to its owner's nerve and `prize` to their joy,
// and a flop costs them `cost`. The venture's friend gains or loses `share` along with them.
pub table Risk | hours: Int | chances: Int | nerve_needed: Int | lesson: Int | prize: Int
    | cost: Int | share: Int {
  modest | 2 | 4 | 0 | 1 | 2 | 1 | 1
  bold   | 3 | 2 | 1 | 2 | 4 | 3 | 2
  wild   | 4 | 1 | 2 | 3 | 8 | 6 | 3
}

// These are the ordinary odds, which apply to anyone who doesn't hold the luck.
pub fn Risk.is_won_by(self, roll: Roll) -> Bool { roll >= @roll_needed() }

pub fn Risk.roll_needed(self) -> Int { 7 - @chances }

// Everyone has one venture at each level of risk. Its friend is whoever else it matters to.
pub table Venture | owner: Person | risk: Risk | place: Place | friend: Person {
  bun             | :odile        | :modest    | :bakery      | :barnaby
  souffle         | :odile        | :bold      | :bakery      | :prudence
  gingerbread     | :odile        | :wild      | :harbor      | :idris
  letter          | :barnaby      | :modest    | :inn         | :winnie
  tango           | :barnaby      | :bold      | :playhouse   | :kit
  proposal        | :barnaby      | :wild      | :harbor      | :marisol
  busking         | :kit          | :modest    | :bakery      | :odile
  audition        | :kit          | :bold      | :playhouse   | :gus
  tightrope       | :kit          | :wild      | :green       | :winnie
  raffle          | :prudence     | :modest    | :playhouse   | :kit
  swim            | :prudence     | :bold      | :harbor      | :marisol
  republic        | :prudence     | :wild      | :green       | :barnaby
  quiz            | :winnie       | :modest    | :inn         | :idris
  pumpkin         | :winnie       | :bold      | :green       | :barnaby
  poker           | :winnie       | :wild      | :inn         | :gus
  cat             | :gus          | :modest    | :green       | :marisol
  comedy          | :gus          | :bold      | :playhouse   | :idris
  pies            | :gus          | :wild      | :bakery      | :odile
  fishing         | :marisol      | :modest    | :harbor      | :gus
  wrestling       | :marisol      | :bold      | :inn         | :winnie
  galleon         | :marisol      | :wild      | :harbor      | :prudence
  clockwork       | :idris        | :modest    | :green       | :prudence
  kneader         | :idris        | :bold      | :bakery      | :odile
  goose           | :idris        | :wild      | :playhouse   | :kit
}

claim every venture: Venture { venture.friend != venture.owner }

// Returns when it would resolve, if its owner set out for it from `place` at `hour`.
pub fn Venture.soonest_end(self, place: Place, hour: Int) -> Int {
  walk = if place == @place { 0 } else { 1 }
  hour + walk + @risk.hours
}

// Returns them from the safest to the wildest.
pub fn ventures_of(person: Person) -> List<Venture> {
  Venture.all.filter(venture => venture.owner == person)
}
