// Sets of revelers, for the search.
import ./crowd { Reveler }

// There's a bit for each position in the crowd's list.
pub type Group = u64

pub const max_group_size = 64

pub fn only(at: Size) -> Group {
  require at < max_group_size
  claim every other in 0..max_group_size { has_bit(result, other) == (other == at) }

  u64(1) << at
}

pub fn is_in(group: Group, at: Size) -> Bool {
  require at < max_group_size
  claim result == has_bit(group, at)

  (group & only(at)) != 0
}

pub fn group_where(everyone: [Reveler], is_member: fn(Reveler) -> Bool) -> Group {
  require everyone.size <= max_group_size
  claim every at in 0..max_group_size {
    has_bit(result, at) == (at < everyone.size and is_member(everyone[at]))
  }

  var group: Group = 0
  for done, person in everyone {
    if is_member(person) { group = in_either(group, only(done)) }
  }

  group
}

pub fn in_both(first: Group, second: Group) -> Group {
  claim every at in 0..max_group_size {
    has_bit(result, at) == (has_bit(first, at) and has_bit(second, at))
  }

  first & second
}

pub fn in_either(first: Group, second: Group) -> Group {
  claim every at in 0..max_group_size {
    has_bit(result, at) == (has_bit(first, at) or has_bit(second, at))
  }

  first | second
}

pub fn without(group: Group, removed: Group) -> Group {
  claim every at in 0..max_group_size {
    has_bit(result, at) == (has_bit(group, at) and not has_bit(removed, at))
  }

  group & ~removed
}

// The group that has a member for each true flag.
pub spec fn group_of(flags: [Bool]) -> Group {
  claim every at in 0..max_group_size { has_bit(result, at) == (at < flags.size and flags[at]) }

  is_member = flags.last() else return 0
  at = flags.size - 1
  earlier = group_of(flags[..at])
  if is_member and at < max_group_size { in_either(earlier, only(at)) } else { earlier }
}

pub proof fn same_members(first: Group, second: Group) {
  claim if every at in 0..max_group_size { has_bit(first, at) == has_bit(second, at) } {
    first == second
  }
}
