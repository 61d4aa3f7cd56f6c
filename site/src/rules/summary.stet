// The figures that the evening paper prints, all worked out from the record.
import ./cast { Who }
import ./influence { influences }
import ./square { Square }

pub data Peak { depositors: Int, minute: Int }

// The most depositors that there were at once, and when that was first so.
pub fn peak(square: Square) -> Peak {
  var highest = Peak { depositors: 0, minute: 0 }, depositors = 0
  for decision in square.record {
    step = decision.step else continue
    if decision.grounds.scrap == :ticket { continue }
    depositors += if step == :joined { 1 } else { -1 }
    if depositors > highest.depositors { highest = Peak { depositors, minute: decision.seen_at() } }
  }

  highest
}

// Everyone who joined at some time with no more than a hunch of their own.
pub fn copiers(square: Square) -> Set<Who> {
  copied = square.record.filter(
    decision => decision.step == :joined and decision.grounds.scrap is :hunch(_)
  )
  Set.of(copied.map(decision => decision.who()))
}

pub data Following { leader: Who, followers: List<Who> }

// Whoever was directly copied by the most people. A tie goes to the more respected.
pub fn largest_following(square: Square) -> Following? {
  var followers = Map<Who, Set<Who>>()
  for influence in influences(square, :joined) {
    :move(seen) = influence.cause else continue
    followers.get_or_insert(square.record[seen].who(), Set())
      .add(square.record[influence.move].who())
  }

  followings = followers.map((leader, people) => Following { leader, followers: people.keys() })
  followings.max_by(following => (following.followers.size, following.leader.respect))
}
