// Deals out a morning at random. Most deals make a poor puzzle, and days.stet throws those away.
import random { Rng }
import ./cast { Who }
import ./evidence { Hunch, Rumour }
import ./morning { Setup, Turns, minutes_a_turn, noon }
import ./square { Part, Parts }

pub data Recipe { people: Int, rumours: Int, turns: Turns, till: Size }

const passenger_count = 2

// So many people stay out of a market day's queue on no more than a hunch.
pub const onlooker_count = 3

pub fn deal(recipe: Recipe, edit rng: Rng) -> Setup {
  // Those who are least respected make the best passengers and witnesses, since they can't be the
  // ones who lead the queue.
  crowd = rng.sample(Who.all.filter(who => who != :maud), recipe.people - 1)
  bystanders = crowd.filter(who => who.respect == 1)[..passenger_count + recipe.rumours].list()
  (passengers, witnesses) = (bystanders[..passenger_count], bystanders[passenger_count..])

  // The panic runs along this chain, with the aunt near its start.
  var chain = crowd.filter(who => not bystanders.has(who))
  chain.insert(rng.between(1, 4), :maud)

  clerk_comes_out = noon - recipe.turns * minutes_a_turn
  var parts = Parts()
  for i, who in passengers { parts[who] = Part { scrap: :ticket, arrives_at: 2 * i } }
  for i, rumour in rng.sample(Rumour.all, recipe.rumours) {
    frightened = chain[i * 3 + rng.below(3)]
    arrives_at = 5 + i * (clerk_comes_out - 12) / recipe.rumours + rng.below(4)
    parts[frightened] = Part { scrap: :scare(rumour), arrives_at }
    parts[witnesses[i]] = Part { scrap: :explanation(rumour), can_see: rng.sample(chain, 1) }
  }

  for place, who in chain {
    if parts.has(who) { continue }
    parts[who] = copier(passengers + chain[..place], chain[place + 1..], parts, edit rng)
    if rng.chance(0.4) {
      parts[who].arrives_at = 3 + place * clerk_comes_out / chain.size
    }
  }

  Setup { parts, turns: recipe.turns, till: recipe.till }
}

// The last fright has no witness. Whoever had it is wary and watches only `neighbour`, so that it
// takes the neighbour's speaking up to move them.
pub fn deal_market(neighbour: Who, edit rng: Rng) -> Setup {
  rumours = rng.between(2, 3)
  var crowd = Who.all.filter(who => who != neighbour)
  rng.shuffle(edit crowd)
  loner = crowd.first_where(who => who.is_wary) else panic("several people are wary")
  crowd.retain(who => who != loner)
  bystanders = crowd.filter(who => who.respect == 1)[..passenger_count + rumours - 1].list()
  (passengers, witnesses) = (bystanders[..passenger_count], bystanders[passenger_count..])

  // The neighbour usually has to be got out of the queue first.
  crowd.retain(who => not bystanders.has(who))
  crowd.insert(rng.between(onlooker_count - 1, onlooker_count + 2), neighbour)
  onlookers = crowd[..onlooker_count].list()
  var chain = crowd[onlooker_count..].list()
  frightened = rng.sample(chain[..5].filter(who => who != neighbour), rumours - 1) + [loner]
  chain.insert(rng.below(2), loner)

  var parts = Parts()
  for i, who in passengers { parts[who] = Part { scrap: :ticket, arrives_at: 2 * i } }
  for i, rumour in rng.sample(Rumour.all, rumours) {
    parts[frightened[i]] = Part { scrap: :scare(rumour), arrives_at: rng.between(5, 14) }
    witness = witnesses.get(i) else continue
    parts[witness] = Part { scrap: :explanation(rumour), can_see: rng.sample(chain, 1) }
  }

  parts[loner].can_see = [neighbour]
  downstream = chain + onlookers
  for place, who in chain {
    if parts.has(who) { continue }
    parts[who] = copier(passengers + chain[..place], downstream[place + 1..], parts, edit rng)
    if rng.chance(0.4) { parts[who].arrives_at = 3 + place }
  }

  for who in onlookers { parts[who] = onlooker(chain, witnesses, parts, edit rng) }
  Setup { parts, turns: 7, till: 3, is_market_day: true }
}

// Someone who watches nobody in the `chain` who could outweigh their doubt.
fn onlooker(chain: [Who], witnesses: [Who], dealt: Parts, edit rng: Rng) -> Part {
  hunch = hunch_near(-2, dealt, edit rng)
  harmless = chain.filter(who => who.respect + hunch.weight <= 0) + witnesses
  Part { scrap: :hunch(hunch), can_see: rng.sample(harmless, 1) }
}

// Someone who will just about follow the people they watch. Now and then they also watch someone
// further down the chain, and then two people can hold each other in the queue.
fn copier(upstream: [Who], downstream: [Who], dealt: Parts, edit rng: Rng) -> Part {
  var can_see = pick_by_respect(upstream, rng.between(1, 3), edit rng)
  pull: Int = can_see.sum(who => Int(who.respect))
  doubt = (rng.between(1, 2) - pull).clamp(-3, 0)
  if rng.chance(0.25) { can_see.extend(pick_by_respect(downstream, 1, edit rng)) }
  Part { scrap: :hunch(hunch_near(doubt, dealt, edit rng)), can_see }
}

fn pick_by_respect(people: [Who], count: Int, edit rng: Rng) -> List<Who> {
  var left = people.list(), picked = List<Who>()
  for _ in 0..count {
    at = rng.weighted(left.map(who => F64(Int(who.respect).pow(2)))) else break
    picked.push(left.remove(at))
  }

  picked
}

// The nearest hunch that nobody has yet, so that no two people say the same thing.
fn hunch_near(doubt: Int, dealt: Parts, edit rng: Rng) -> Hunch {
  var unused = Hunch.all.filter(hunch => not dealt.any((_, part) => part.scrap == :hunch(hunch)))
  rng.shuffle(edit unused)
  unused.min_by(hunch => (hunch.weight - doubt).abs()) else panic("there's a hunch for each copier")
}
