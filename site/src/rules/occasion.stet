// What there is to play: single days and long weekends, each with a number.
import json { Json }
import ./town { population }

const last_day_number = 999_999

pub type DayNumber = Int where 1 <= it <= last_day_number

pub table Mode | title: Str | days: Int {
  day          | "Day"      | 1
  weekend      | "Weekend"  | 3
}

pub Mode is Json

pub fn Mode.bedtimes(self) -> Int { @days * population }

pub data Occasion { mode: Mode, number: DayNumber }

pub fn single_day(number: DayNumber) -> Occasion { Occasion { mode: :day, number } }

pub fn weekend(number: DayNumber) -> Occasion { Occasion { mode: :weekend, number } }

pub fn days_after(number: DayNumber, days: Int) -> DayNumber {
  require 0 <= days <= last_day_number

  // Day 1 follows the last.
  claim result == if number + days <= 999_999 { number + days } else { number + days - 999_999 }

  (number - 1 + days) % last_day_number + 1
}
