// Why counting each use against a ring gives the counts for the whole trace.
part of affinity

spec fn RecentUse.is_beside(self, use: RecentUse, field: Int) -> Bool {
  @array == use.array and @index == use.index and @field == field
}

spec fn Profile.has_counted(self, before: Profile, use: RecentUse, recent: Recent) -> Bool {
  if use.field >= before.uses.size or use.field >= before.follows.size { return false }
  is_first = before.uses[use.field] == 0
  @uses.size == before.uses.size
    and @follows.size == before.follows.size
    and (every field, count in @uses { count == before.uses[field] + Int(field == use.field) })
    and (every field, row in @follows { field == use.field or row == before.follows[field] })
    and @follows[use.field].size
      == (if is_first { @uses.size } else { before.follows[use.field].size })
    and every field, count in @follows[use.field] {
      count
        == (if is_first { 0 } else { before.follows[use.field][field] })
          + recent.ring.count(each => each.is_beside(use, field))
    }
}

proof fn count_is_right(
  before: Profile,
  after: Profile,
  subject: Subject,
  seen: [Use],
  use: Use,
  recent: Recent,
) {
  require before.describes(subject, seen), subject.window == recent.window
  require recent.in_order() == last_uses(seen, recent.window).map(each => recent_use(each))
  require if subject.is_use_of(use.field, use) {
    after.has_counted(before, recent_use(use), recent)
  } else {
    after == before
  }

  claim after.describes(subject, seen + [use])

  prove every field in 0..before.uses.size {
    recent.ring.count(each => each.is_beside(recent_use(use), field))
      == last_uses(seen, recent.window)
        .count(each => each.array == use.array and each.index == use.index and each.field == field)
  } by {
    prove recent.ring.count(each => each.is_beside(recent_use(use), field))
      == recent.in_order().count(each => each.is_beside(recent_use(use), field))
  }
}
