// Deals out a morning at random. Most deals make a poor puzzle, and days.stet throws those away.
//
// An address's town rests on every number here, on the order of the draws from `rng`, and on the
// order in which the parts are dealt. addresses.tests fails if any of those changes.
import random { Rng }
import ./cast { Who }
import ./evidence { Hunch, Rumour }
import ./morning { Setup, Turns, minutes_a_turn, noon }
import ./square { Part, Parts }

pub data Recipe { people: Int, rumours: Int, turns: Turns, till: Size }

// The passengers come first and start the queue, so that there is something to misread.
const passenger_count = 2
const minutes_between_passengers = 2
const first_latecomer_at = 3
const first_fright_at = 5

// The other copiers are in the square from the start.
const chance_of_coming_late = 0.4

// On an ordinary day, each fright has its own stretch of the chain, so nobody has two.
const places_for_each_fright = 3

// The frights leave at least this many minutes for the queue to form before the clerk comes out.
const minutes_to_spread = 7

// So many people stay out of a market day's queue on no more than a hunch.
pub const onlooker_count = 3

// A market day's frights are all near the start of the chain, and all early, so that the panic has
// run its length when the clerk comes out.
const places_for_market_frights = 5
const last_market_fright_at = 14

// A town that's being dealt. The panic runs along `chain`, and `parts` has those dealt so far.
type Town {
  passengers: List<Who>,
  witnesses: List<Who>,
  chain: List<Who>,
  onlookers: List<Who> = [],
  parts: Parts,
}

// Every fright has a witness, and they come one after another, each further down the chain.
pub fn deal(recipe: Recipe, edit rng: Rng) -> Setup {
  crowd = rng.sample(Who.all.filter(who => who != :maud), recipe.people - 1)
  var town = Town(crowd, witness_count: recipe.rumours)

  // The aunt is near the start, so that most of the chain can follow her, but she's never first.
  town.chain.insert(rng.between(1, 4), :maud)

  clerk_comes_out = noon - recipe.turns * minutes_a_turn
  minutes_for_frights = clerk_comes_out - minutes_to_spread - first_fright_at
  for i, rumour in rng.sample(Rumour.all, recipe.rumours) {
    frightened = town.chain[i * places_for_each_fright + rng.below(places_for_each_fright)]

    // They're evenly spaced, but each may be up to three minutes late.
    arrives_at = first_fright_at + i * minutes_for_frights / recipe.rumours + rng.below(4)
    town.add_fright(rumour, frightened, arrives_at, edit rng)
  }

  town.add_copiers(over_minutes: clerk_comes_out, edit rng)
  Setup { parts: town.parts, turns: recipe.turns, till: recipe.till }
}

// The last fright has no witness. Whoever had it is wary and watches only `neighbour`, so that it
// takes the neighbour's speaking up to move them.
pub fn deal_market(recipe: Recipe, neighbour: Who, edit rng: Rng) -> Setup {
  var crowd = Who.all.filter(who => who != neighbour)
  rng.shuffle(edit crowd)
  crowd.truncate(recipe.people - 1)
  loner = crowd.first_where(who => who.is_wary) else panic("several people are wary")
  crowd.retain(who => who != loner)
  var town = Town(crowd, witness_count: recipe.rumours - 1)

  // The first few only look on. The neighbour is the last of those in one deal out of four, and is
  // otherwise near the start of the chain, and usually has to be got out of the queue first.
  town.chain.insert(rng.between(onlooker_count - 1, onlooker_count + 2), neighbour)
  town.onlookers = town.chain[..onlooker_count].list()
  town.chain.remove_range(0, onlooker_count)

  candidates = town.chain[..places_for_market_frights].filter(who => who != neighbour)
  frightened = rng.sample(candidates, recipe.rumours - 1) + [loner]

  // The loner is first or second, so that most of the chain can follow them.
  town.chain.insert(rng.below(2), loner)

  for i, rumour in rng.sample(Rumour.all, recipe.rumours) {
    arrives_at = rng.between(first_fright_at, last_market_fright_at)
    town.add_fright(rumour, frightened[i], arrives_at, edit rng)
  }

  town.parts[loner].can_see = [neighbour]

  // With a minute for each place, they have all arrived when the clerk comes out.
  town.add_copiers(over_minutes: town.chain.size, edit rng)
  town.add_onlookers(edit rng)
  Setup { parts: town.parts, turns: recipe.turns, till: recipe.till, is_market_day: true }
}

// Those who are least respected make the best passengers and witnesses, since they can't be the
// ones who lead the queue. The rest of the crowd is the chain.
fn Town.new(crowd: [Who], witness_count: Int) -> Town {
  bystanders = crowd.filter(who => who.respect == 1)[..passenger_count + witness_count].list()
  passengers = bystanders[..passenger_count].list()
  var parts = Parts()
  for i, who in passengers {
    parts[who] = Part { scrap: :ticket, arrives_at: i * minutes_between_passengers }
  }

  Town {
    passengers,
    witnesses: bystanders[passenger_count..].list(),
    chain: crowd.filter(who => not bystanders.has(who)),
    parts,
  }
}

// The next witness can explain it, if there's one left.
fn Town.add_fright(edit self, rumour: Rumour, frightened: Who, arrives_at: Int, edit rng: Rng) {
  @parts[frightened] = Part { scrap: :scare(rumour), arrives_at }
  witness = @witnesses.first_where(who => not @parts.has(who)) else return
  @parts[witness] = Part { scrap: :explanation(rumour), can_see: rng.sample(@chain, 1) }
}

// Fills the rest of the chain. Its latecomers arrive in its order, spread `over_minutes`.
fn Town.add_copiers(edit self, over_minutes: Int, edit rng: Rng) {
  people = @passengers + @chain + @onlookers
  for place, who in @chain {
    if @parts.has(who) { continue }
    at = passenger_count + place
    @parts[who] = copier(people[..at], people[at + 1..], @parts, edit rng)
    if rng.chance(chance_of_coming_late) {
      @parts[who].arrives_at = first_latecomer_at + place * over_minutes / @chain.size
    }
  }
}

// Each has a middling doubt, and watches nobody in the chain who could outweigh it.
fn Town.add_onlookers(edit self, edit rng: Rng) {
  for who in @onlookers {
    hunch = hunch_near(-2, @parts, edit rng)
    var harmless = @chain.filter(other => other.respect + hunch.weight <= 0)
    harmless.extend(@witnesses)
    @parts[who] = Part { scrap: :hunch(hunch), can_see: rng.sample(harmless, 1) }
  }
}

// Someone who will just about follow the people they watch. Now and then they also watch someone
// further down the chain, and then two people can hold each other in the queue.
fn copier(upstream: [Who], downstream: [Who], dealt: Parts, edit rng: Rng) -> Part {
  var can_see = pick_by_respect(upstream, rng.between(1, 3), edit rng)
  pull: Int = can_see.sum(who => Int(who.respect))

  // This leaves them 1 or 2 in favour of queuing, if there's a hunch that weighs so much.
  doubt = (rng.between(1, 2) - pull).clamp(-3, 0)
  if rng.chance(0.25) { can_see.extend(pick_by_respect(downstream, 1, edit rng)) }
  Part { scrap: :hunch(hunch_near(doubt, dealt, edit rng)), can_see }
}

// The odds go by the square of respect, so that the aunt is watched far more than the paper boy.
fn pick_by_respect(people: [Who], count: Int, edit rng: Rng) -> List<Who> {
  var left = people.list(), picked = List<Who>()
  for _ in 0..count {
    at = rng.weighted(left.map(who => F64(Int(who.respect).pow(2)))) else break
    picked.push(left.remove(at))
  }

  picked
}

// The nearest hunch that nobody has yet, so that no two people say the same thing.
fn hunch_near(doubt: Int, dealt: Parts, edit rng: Rng) -> Hunch {
  var unused = Hunch.all.filter(hunch => not dealt.any((_, part) => part.scrap == :hunch(hunch)))
  rng.shuffle(edit unused)
  unused.min_by(hunch => (hunch.weight - doubt).abs()) else panic("there's a hunch for each copier")
}
