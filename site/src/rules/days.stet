// The mornings that can be played. The first five are the working week, and they go on from there.
import random
import ./advice { follow_advice_until_noon, have_a_word }
import ./deal { Recipe, deal }
import ./monday
import ./morning { Morning, Outcome, Setup }

pub const last_weekday = 5
pub const last_day = 9999

pub type Day = Int where 1 <= it <= last_day

table recipe_for(day: Day) -> Recipe {
  2    => Recipe { people: 14, rumours: 1, turns: 5, till: 2 }
  3    => Recipe { people: 16, rumours: 2, turns: 6, till: 3 }
  4    => Recipe { people: 18, rumours: 2, turns: 6, till: 2 }
  else => Recipe { people: 20, rumours: 3, turns: 7, till: 3 }
}

// A day's number is its seed, so everyone who plays it meets the same town.
pub fn setup_for(day: Day) -> Setup {
  if day == 1 { return monday.setup() }
  var rng = random.new(day)
  loop {
    setup = deal(recipe_for(day), edit rng)
    if is_harder_than_monday(setup) and is_good_puzzle(setup) { return setup }
  }
}

fn is_good_puzzle(setup: Setup) -> Bool {
  var opening = Morning(setup)
  opening.pass_time()
  is_crowded = opening.square.depositors().size * 2 >= setup.parts.size
  is_crowded
    and with_hindsight(opening) == :calm
    and by_advice(opening) != :run
    and by_doing_nothing(opening) == :run
    and not can_announcement_win(opening)
}

// The queue mustn't be all there in the first few minutes, or all gone after one word to the aunt.
fn is_harder_than_monday(setup: Setup) -> Bool {
  var morning = Morning(setup)
  for _ in 0..8 { morning.pass_minute() }
  if morning.square.depositors().size > 4 { return false }

  morning.pass_time()
  for who in [morning.square.queue.people[0], :maud] { have_a_word(edit morning, who) }
  by_doing_nothing(morning) == :run
}

fn by_doing_nothing(take morning: Morning) -> Outcome {
  morning.wait_until_noon()
  morning.pass_time()
  morning.outcome()
}

// It's tried on every turn, since a latecomer who misses it on the first may hear it on the second.
fn can_announcement_win(take morning: Morning) -> Bool {
  while morning.is_clerk_free() {
    if by_announcement(copy morning) != :run { return true }
    morning.wait()
    morning.pass_time()
  }

  false
}

fn by_announcement(take morning: Morning) -> Outcome {
  morning.announce()
  morning.pass_time()
  by_doing_nothing(morning)
}

fn by_advice(take morning: Morning) -> Outcome {
  follow_advice_until_noon(edit morning)
  morning.outcome()
}

// Plays as someone who has read the paper already: straight to each witness, and on to whoever had
// the fright.
fn with_hindsight(take morning: Morning) -> Outcome {
  parts = copy morning.square.parts
  for frightened, part in parts {
    :scare(rumour) = part.scrap else continue
    for witness, _ in parts.filter((_, other) => other.scrap == :explanation(rumour)) {
      have_a_word(edit morning, witness)
    }

    have_a_word(edit morning, frightened)
  }

  by_advice(morning)
}
