// Small pieces of English that the page and the paper share.
import ../rules/cast { Who }
import ../rules/morning { noon }

pub fn clock_time(minute: Int) -> Text {
  if minute == noon { "Noon" } else { "11.{minute.zero_pad(2)}" }
}

pub fn signed(weight: Int) -> Text {
  if weight > 0 { "+{weight}" } else if weight < 0 { "−{-weight}" } else { "0" }
}

// As in "bread, butter and jam".
pub fn listed(items: [Text]) -> Text {
  if items.size < 2 { return items.join("") }
  "{items[..items.size - 1].join(", ")} and {items[items.size - 1]}"
}

pub fn names(people: [Who]) -> Text { listed(people.map(who => "{who.title}")) }

expect [5, 35, 60].map(clock_time) == ["11.05", "11.35", "Noon"]
expect [-2, 0, 4].map(signed) == ["−2", "0", "+4"]
expect names([]) == "" and names([:posy]) == "Posy"
expect names([:posy, :tom, :alfie]) == "Posy, Old Tom and Alfie"
