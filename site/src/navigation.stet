// Which morning the page's address names, and the choice of another.
import router
import ./rules/days { Address, Day, Market, last_day, last_market, last_weekday }

// The address says which day it is, so that a morning can be sent to a friend.
pub live address: Address = address_in(router.query("day"), router.query("market")) else :day(1)

// An address that has a day goes by it, even if it's a bad one.
fn address_in(day: Text?, market: Text?) -> Address? {
  if day is some(number) { return Address.day(try Day.of(try number.to_int())) }
  Address.market(try Market.of(try (try market).to_int()))
}

pub fn go_to_any_morning() {
  router.push("?day={last_weekday + 1 + Random.below(last_day - last_weekday)}")
}

// It's never the one that's showing, since to go to the same address would do nothing.
pub fn go_to_any_market() {
  market = if @address is :market(showing) {
    (showing + Random.below(last_market - 1)) % last_market + 1
  } else {
    1 + Random.below(last_market)
  }

  router.push("?market={market}")
}

pub fn go_to_next_morning() {
  match @address {
    :day(day) if day < last_weekday => router.push("?day={day + 1}")
    :day(_) => go_to_any_morning()
    :market(_) => go_to_any_market()
  }
}
