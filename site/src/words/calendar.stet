// What each morning is called, and what the clerk is told about it.
import ../rules/days { Address, Day }

pub table day_name(day: Day) -> Text {
  1    => "Monday"
  2    => "Tuesday"
  3    => "Wednesday"
  4    => "Thursday"
  5    => "Friday"
  else => "Morning No. {day}"
}

table day_heading(day: Day) -> Str {
  1    => "The bus is late"
  2    => "The bus is late again"
  3    => "Two rumours, and no bus"
  4    => "The till is low today"
  5    => "Pay day, and three rumours"
  else => "The bus is late, as ever"
}

pub fn morning_name(address: Address) -> Text {
  match address {
    :day(day) => day_name(day)
    :market(market) => "Market day No. {market}"
  }
}

pub fn morning_heading(address: Address) -> Str {
  match address {
    :day(day) => day_heading(day)
    :market(_) => "Market day, and a fright that nobody can explain"
  }
}
