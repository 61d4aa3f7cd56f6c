// The mornings that can be played. The first five are the working week, and they go on from there.
import random
import ./cast { Who }
import ./deal { Recipe, deal, deal_market, onlooker_count }
import ./hindsight { after_explaining, with_hindsight, witnessed_frights }
import ./monday
import ./morning { Morning, Outcome, Setup }
import ./players {
  announce, follow_advice_until_noon, have_a_word, opening, wait_a_turn, wait_until_noon,
}

pub const last_weekday = 5
pub const last_day = 9999
pub const last_market = 999

pub type Day = Int where 1 <= it <= last_day
pub type Market = Int where 1 <= it <= last_market

pub type Address = day(Day) | market(Market)

pub fn setup_at(address: Address) -> Setup {
  match address {
    :day(day) => setup_for(day)
    :market(market) => setup_for_market(market)
  }
}

table recipe_for(day: Day) -> Recipe {
  2    => Recipe { people: 14, rumours: 1, turns: 5, till: 2 }
  3    => Recipe { people: 16, rumours: 2, turns: 6, till: 3 }
  4    => Recipe { people: 18, rumours: 2, turns: 6, till: 2 }
  else => Recipe { people: 20, rumours: 3, turns: 7, till: 3 }
}

fn market_recipe(rumours: Int) -> Recipe { Recipe { people: 20, rumours, turns: 7, till: 3 } }

// A day's number is its seed, so everyone who plays it meets the same town.
pub fn setup_for(day: Day) -> Setup {
  if day == 1 { return monday.setup() }
  var rng = random.new(day)
  loop {
    setup = deal(recipe_for(day), edit rng)
    if is_harder_than_monday(setup) and is_good_puzzle(setup) { return setup }
  }
}

// The seeds go on from those of the days.
pub fn setup_for_market(market: Market) -> Setup {
  var rng = random.new(last_day + market)

  // This is drawn once, or the deals that are kept would favour whoever is easier to deal.
  neighbour = if rng.chance(0.5) {
    Who.maud
  } else {
    rng.sample(Who.all.filter(who => who.respect is 2..=3), 1)[0]
  }

  loop {
    recipe = market_recipe(rumours: rng.between(2, 3))
    setup = deal_market(recipe, neighbour, edit rng)
    if is_good_market(setup) and is_good_puzzle(setup) { return setup }
  }
}

// To stay out of the queue is no sign of being a witness, finding the witnesses isn't enough, and
// the hints lead to a speaker.
fn is_good_market(setup: Setup) -> Bool {
  var morning = opening(setup)
  outside = morning.square.present().filter(who => not morning.square.queue.has(who))
  if outside.count(who => morning.scrap_of(who) is :hunch(_)) < onlooker_count { return false }

  // With no more than two to explain, these are the only orders.
  frights = witnessed_frights(setup.parts)
  for order in [frights, frights.reversed()] {
    if by_doing_nothing(after_explaining(copy morning, order)) != :run { return false }
  }

  follow_advice_until_noon(edit morning)
  not morning.square.speeches.is_empty()
}

fn is_good_puzzle(setup: Setup) -> Bool {
  morning = opening(setup)
  is_crowded = morning.square.depositors().size * 2 >= setup.parts.size
  is_crowded
    and with_hindsight(morning).outcome() == :calm
    and by_advice(morning) != :run
    and by_doing_nothing(morning) == :run
    and not can_announcement_win(morning)
}

// The queue mustn't be all there in the first few minutes, or all gone after one word to the aunt.
fn is_harder_than_monday(setup: Setup) -> Bool {
  var morning = Morning(setup)
  for _ in 0..8 { morning.pass_minute() }
  if morning.square.depositors().size > 4 { return false }

  morning.pass_time()
  for who in [morning.square.queue.people[0], :maud] { have_a_word(edit morning, who) }
  by_doing_nothing(morning) == :run
}

fn by_doing_nothing(take morning: Morning) -> Outcome {
  wait_until_noon(edit morning)
  morning.outcome()
}

// It's tried on every turn, since a latecomer who misses it on the first may hear it on the second.
fn can_announcement_win(take morning: Morning) -> Bool {
  while morning.is_clerk_free() {
    if by_announcement(copy morning) != :run { return true }
    wait_a_turn(edit morning)
  }

  false
}

fn by_announcement(take morning: Morning) -> Outcome {
  announce(edit morning)
  by_doing_nothing(morning)
}

fn by_advice(take morning: Morning) -> Outcome {
  follow_advice_until_noon(edit morning)
  morning.outcome()
}
