// The figures that the evening paper prints, all worked out from the record.
import ./cast { Who }
import ./influence { influences }
import ./square { Square }

pub data Peak { depositors: Int, minute: Int }

// The most depositors that there were at the end of any minute, and when that was first so.
pub fn peak(square: Square) -> Peak {
  var highest = Peak { depositors: 0, minute: 0 }, depositors = 0
  for at, decision in square.record {
    if decision.step is some(step) and decision.grounds.scrap != :ticket {
      depositors += if step == :joined { 1 } else { -1 }
    }

    ends_minute = square.record.get(at + 1)?.minute != decision.minute
    if ends_minute and depositors > highest.depositors {
      highest = Peak { depositors, minute: decision.seen_at() }
    }
  }

  highest
}

// Everyone who joined at some time with no more than a hunch of their own.
pub fn copiers(square: Square) -> Set<Who> {
  copied = square.record.filter(
    decision => decision.step == :joined and decision.grounds.scrap is :hunch(_)
  )
  Set.of(copied.map(decision => decision.who()))
}

pub data Following { leader: Who, followers: List<Who> }

// Whoever was directly copied by the most people. A tie goes to the more respected.
pub fn largest_following(square: Square) -> Following? {
  var followers = Map<Who, Set<Who>>()
  for influence in influences(square, :joined) {
    :move(seen) = influence.cause else continue
    followers.get_or_insert(square.record[seen].who(), Set())
      .add(square.record[influence.move].who())
  }

  followings = followers.map((leader, people) => Following { leader, followers: people.keys() })
  followings.max_by(following => (following.followers.size, following.leader.respect))
}
