// Lemmas for the square's claims.
part of square

// Only `who` has moved, so only they can be out of turn, and they aren't ahead of anyone.
proof fn stays_in_order(
  before: [Who],
  after: [Who],
  earlier: [Decision],
  record: [Decision],
  who: Who,
) {
  require is_in_order_of_joining(before, earlier) and keeps_order(before, after)
  require every other: Who { other == who or before.has(other) == after.has(other) }
  require every other: Who {
    other == who or last_move(record, other) == last_move(earlier, other)
  }

  require every other in before { last_move(earlier, other) is not none }
  require if after.has(who) {
    if before.has(who) {
      last_move(record, who) == last_move(earlier, who)
    } else {
      after == before + [who] and last_move(record, who) == earlier.size
    }
  }

  claim is_in_order_of_joining(after, record)
}

// Whatever is decided afterward, they still caught up.
proof fn stays_caught_up(
  earlier: [Decision],
  record: [Decision],
  speeches: [Speech],
  from: Size,
  who: Who,
  parts: Parts,
  heard: Heard,
) {
  require continues(record, earlier)
  claim if catches_up(earlier, speeches, from, who, parts, heard) {
    catches_up(record, speeches, from, who, parts, heard)
  }

  if record.size > earlier.size {
    stays_caught_up(earlier, record[..record.size - 1], speeches, from, who, parts, heard)
  }
}
