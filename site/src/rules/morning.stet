// What the town wakes with. A single day or a Friday has nothing behind it, and the rest of a
// weekend follows from the night before.
import ./clock { Weekday }
import ./town { Person, population }
import ./ventures { Venture }

// What one person brings from the days before.
pub data Memory { joy: Int = 0, nerve: Int = 0, has_held: Bool = false }

// A wild venture that has succeeded, and so is done for the weekend.
pub data Feat { venture: Venture, weekday: Weekday }

// `memories` is in the order of `Person.all`.
pub data Morning { holder: Person, memories: List<Memory>, feats: List<Feat> }
  where memories.size == population

pub fn first_morning(holder: Person) -> Morning {
  claim result.holder == holder and result.feats.is_empty()
  claim every memory in result.memories {
    memory.joy == 0 and memory.nerve == 0 and not memory.has_held
  }

  Morning { holder, memories: List.filled(population, Memory {}), feats: [] }
}

pub fn Morning.memory_of(self, person: Person) -> Memory {
  claim every index, memory in @memories {
    if Person.all[index] == person { result == memory }
  }

  @memories[Int(person)]
}

pub fn Morning.is_done(self, venture: Venture) -> Bool {
  claim result == any feat in @feats { feat.venture == venture }

  @feats.any(feat => feat.venture == venture)
}
