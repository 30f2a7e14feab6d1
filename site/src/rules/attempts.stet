// Ventures that have been started, how they turn out, and what their owners remember of them.
import ./clock { Hour }
import ./town { Person }
import ./ventures { Risk, Roll, Venture }

pub table Fate   | is_success: Bool {
  underway       | false
  guaranteed     | true
  won_on_the_die | true
  flopped        | false
}

// `is_own_idea` marks one that a former holder started, with no say from the player.
// `is_friend_sheltered` marks a flop whose friend held the luck, and so lost nothing by it.
pub data Attempt {
  key venture: Venture,
  started: Hour,
  is_own_idea: Bool = false,
  fate: Fate = :underway,
  is_friend_sheltered: Bool = false,
}

pub fn Attempt.owner(self) -> Person { @venture.owner }

pub fn Attempt.people(self) -> List<Person> { [@owner(), @venture.friend] }

pub fn Attempt.shelters(self, person: Person) -> Bool {
  @is_friend_sheltered and person == @venture.friend
}

pub fn Attempt.due(self) -> Int {
  // It takes the hours that its card gives, and that's always several.
  claim result - @started == @venture.risk.hours and result - @started >= 2

  @started + @venture.risk.hours
}

pub fn fate_of(risk: Risk, roll: Roll, is_lucky: Bool) -> Fate {
  if is_lucky { :guaranteed } else if risk.is_won_by(roll) { :won_on_the_die } else { :flopped }
}

// People can't tell luck from talent, so every success counts. They forget their flops.
pub fn Attempt.lesson_for(self, person: Person) -> Int {
  if @owner() == person and @fate.is_success { @venture.risk.lesson } else { 0 }
}
