// Time is counted in whole hours since the day began, at 8 am. It ends at 10 pm.

const first_clock_hour = 8
pub const last_hour = 14

pub type Hour = Int where 0 <= it <= last_hour

pub table Weekday | title: Str {
  friday          | "Friday"
  saturday        | "Saturday"
  sunday          | "Sunday"
}

pub fn time_of(hour: Int) -> Text {
  on_the_clock = first_clock_hour + hour
  if on_the_clock == 12 { return "noon" }
  if on_the_clock < 12 { "{on_the_clock} am" } else { "{on_the_clock - 12} pm" }
}

expect [0, 3, 4, 5, last_hour].map(time_of) == ["8 am", "11 am", "noon", "1 pm", "10 pm"]
