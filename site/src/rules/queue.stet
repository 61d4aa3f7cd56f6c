// The line outside the bank.
import ./cast { Who }

// The first of `people` is at the front. Nobody stands in two places.
pub type Queue { pub readonly people: List<Who> }
  claim every behind in 0..@people.size {
    every ahead in 0..behind { @people[ahead] != @people[behind] }
  }

pub fn Queue.new() -> Queue { Queue { people: [] } }

pub fn Queue.has(self, who: Who) -> Bool { @people.has(who) }

pub fn Queue.join(edit self, who: Who) {
  require not @has(who)
  claim @people == old @people + [who]
  claim keeps_order(old @people, @people)

  @people.push(who)
}

pub fn Queue.leave(edit self, who: Who) {
  claim every other: Who { @has(other) == (other != who and old @has(other)) }
  claim keeps_order(old @people, @people)

  place = @people.find(who) else return
  @people.remove(place)
}

pub spec fn is_ahead(people: [Who], first: Who, second: Who) -> Bool {
  people.find(first) is some(ahead) and people.find(second) is some(behind) and ahead < behind
}

// Nobody has pushed in or been overtaken. Whoever is now ahead of someone who was already waiting
// was ahead of them before.
pub spec fn keeps_order(before: [Who], after: [Who]) -> Bool {
  every first: Who {
    every second: Who {
      if is_ahead(after, first, second) and before.has(second) { is_ahead(before, first, second) }
    }
  }
}
