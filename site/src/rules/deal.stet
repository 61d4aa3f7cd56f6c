// Deals out a morning at random. Most deals make a poor puzzle, and days.stet throws those away.
import random { Rng }
import ./cast { Who }
import ./evidence { Hunch, Rumour }
import ./morning { Setup, Turns, minutes_a_turn, noon }
import ./square { Part, Parts }

pub data Recipe { people: Int, rumours: Int, turns: Turns, till: Size }

const passenger_count = 2

pub fn deal(recipe: Recipe, edit rng: Rng) -> Setup {
  // Those who are least respected make the best passengers and witnesses, since they can't be the
  // ones who lead the queue.
  crowd = rng.sample(Who.all.filter(who => who != :maud), recipe.people - 1)
  bystanders = crowd.filter(who => who.respect == 1)[..passenger_count + recipe.rumours].list()
  (passengers, witnesses) = (bystanders[..passenger_count], bystanders[passenger_count..])

  // The panic runs along this chain, with the aunt near its start.
  var chain = crowd.filter(who => not bystanders.has(who))
  chain.insert(rng.between(1, 4), :maud)

  clerk_comes_out = noon - recipe.turns * minutes_a_turn
  var parts = Parts()
  for i, who in passengers { parts[who] = Part { scrap: :ticket, arrives_at: 2 * i } }
  for i, rumour in rng.sample(Rumour.all, recipe.rumours) {
    frightened = chain[i * 3 + rng.below(3)]
    arrives_at = 5 + i * (clerk_comes_out - 12) / recipe.rumours + rng.below(4)
    parts[frightened] = Part { scrap: :scare(rumour), arrives_at }
    parts[witnesses[i]] = Part { scrap: :explanation(rumour), can_see: rng.sample(chain, 1) }
  }

  for place, who in chain {
    if parts.has(who) { continue }
    parts[who] = copier(passengers + chain[..place], chain[place + 1..], parts, edit rng)
    if rng.chance(0.4) {
      parts[who].arrives_at = 3 + place * clerk_comes_out / chain.size
    }
  }

  Setup { parts, turns: recipe.turns, till: recipe.till }
}

// Someone who will just about follow the people they watch. Now and then they also watch someone
// further down the chain, and then two people can hold each other in the queue.
fn copier(upstream: [Who], downstream: [Who], dealt: Parts, edit rng: Rng) -> Part {
  var can_see = pick_by_respect(upstream, rng.between(1, 3), edit rng)
  pull: Int = can_see.sum(who => Int(who.respect))
  doubt = (rng.between(1, 2) - pull).clamp(-3, 0)
  if rng.chance(0.25) { can_see.extend(pick_by_respect(downstream, 1, edit rng)) }
  Part { scrap: :hunch(hunch_near(doubt, dealt, edit rng)), can_see }
}

fn pick_by_respect(people: [Who], count: Int, edit rng: Rng) -> List<Who> {
  var left = people.list(), picked = List<Who>()
  for _ in 0..count {
    at = rng.weighted(left.map(who => F64(Int(who.respect).pow(2)))) else break
    picked.push(left.remove(at))
  }

  picked
}

// The nearest hunch that nobody has yet, so that no two people say the same thing.
fn hunch_near(doubt: Int, dealt: Parts, edit rng: Rng) -> Hunch {
  var unused = Hunch.all.filter(hunch => not dealt.any((_, part) => part.scrap == :hunch(hunch)))
  rng.shuffle(edit unused)
  unused.min_by(hunch => (hunch.weight - doubt).abs()) else panic("there's a hunch for each copier")
}
