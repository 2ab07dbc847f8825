// Why keeping the first group of each set of people keeps just those that can't spare anyone.
part of groups

// ## The best group of each set of people

spec fn has_as_good(best: BestGroups, group: Group) -> Bool {
  best.get(people_in(group)) is some(other) and is_no_worse(other, group)
}

spec fn has_only_valid(best: BestGroups, company: Company, cents: Cents, day: Date) -> Bool {
  every people: List<Text> {
    if best.get(people) is some(group) {
      people == people_in(group) and is_valid(group, company, cents, day)
    }
  }
}

// Whether `after` has lost nothing, and whatever is new in it is a way to meet this rule.
spec fn is_improved(before: BestGroups, after: BestGroups, rule: Rule, signers: [Signer]) -> Bool {
  every group: Group {
    if has_as_good(before, group) { has_as_good(after, group) }
  }
    and every people: List<Text> {
      if after.get(people) is some(group) {
        before.get(people) == group
          or (people == people_in(group)
            and group.rule == rule
            and meets(rule, signers, group.signers))
      }
    }
}

proof fn same_people_are_among(group: Group, other: Group) {
  require people_in(group) == people_in(other)
  claim is_among(group, other)
}

// ## The groups that are kept

spec fn is_no_worse(a: Group, b: Group) -> Bool {
  a.signers.size < b.signers.size
    or (a.signers.size == b.signers.size and stand_ins_in(a) <= stand_ins_in(b))
}

spec fn is_best_first(groups: [Group]) -> Bool {
  every i in 0..groups.size {
    every j in 0..i { is_no_worse(groups[j], groups[i]) }
  }
}

spec fn has_no_repeats(groups: [Group]) -> Bool {
  every i in 0..groups.size {
    every j in 0..i { not is_among(groups[j], groups[i]) }
  }
}

spec fn is_matched(group: Group, kept: [Group]) -> Bool {
  any other in kept { is_among(other, group) and is_no_worse(other, group) }
}

proof fn matched_in_turn(group: Group, candidates: [Group], kept: [Group]) {
  require is_matched(group, candidates) and every other in candidates { is_matched(other, kept) }
  claim is_matched(group, kept)
}

spec fn beats_none(rival: Group, kept: [Group]) -> Bool {
  every group in kept { not beats(rival, group) }
}

proof fn kept_groups_are_unbeaten(kept: [Group], rival: Group) {
  require is_best_first(kept) and has_no_repeats(kept)
  require every other in kept { has_nobody_twice(other.signers) }
  require has_nobody_twice(rival.signers) and is_matched(rival, kept)
  claim beats_none(rival, kept)

  prove every group in kept { not beats(rival, group) } by {
    kept_group_is_unbeaten(kept, group, rival)
  }
}

// The kept group that matches the rival is among `group`'s people, so it can only be `group`.
proof fn kept_group_is_unbeaten(kept: [Group], group: Group, rival: Group) {
  require is_best_first(kept) and has_no_repeats(kept) and kept.has(group)
  require every other in kept { has_nobody_twice(other.signers) }
  require has_nobody_twice(rival.signers) and is_matched(rival, kept)
  claim not beats(rival, group)

  if is_among(rival, group)
      and kept.find_where(it => is_among(it, rival) and is_no_worse(it, rival)) is some(matching)
      and kept.find(group) is some(at) {
    prove is_among(kept[matching], kept[at])
    among_is_no_larger(kept[matching], kept[at])
    among_is_no_larger(rival, group)
    prove matching == at
  }
}

proof fn among_is_no_larger(group: Group, other: Group) {
  require has_nobody_twice(group.signers) and is_among(group, other)
  claim group.signers.size <= other.signers.size
  claim if group.signers.size == other.signers.size { is_among(other, group) }

  pigeonhole(group.signers, it => it.person_id, other.signers.map(it => it.person_id))
}

// ## Sets of people, as sorted lists of their ids

spec fn are_people_of(listed: Set<List<Text>>, groups: [Group]) -> Bool {
  every group in groups { listed.has(people_in(group)) } and every ids in listed {
    any group in groups { ids == people_in(group) }
  }
}

spec fn is_from(ids: [Text], people: [Text]) -> Bool {
  every id in ids { people.has(id) }
}

spec fn has_every_subset(all: [List<Text>], people: [Text]) -> Bool {
  every ids: List<Text> {
    if is_ascending(ids) and is_from(ids, people) { all.has(ids) }
  }
}

// The next person's id is the highest so far, so a subset can only have it at its end.
proof fn subsets_grow(before: [List<Text>], after: [List<Text>], people: [Text], i: Int) {
  require is_ascending(people) and 0 <= i < people.size and has_every_subset(before, people[..i])
  require every subset in before { after.has(subset) and after.has(subset + [people[i]]) }
  claim has_every_subset(after, people[..i + 1])

  prove every ids: List<Text> {
    if is_ascending(ids) and is_from(ids, people[..i + 1]) { after.has(ids) }
  } by {
    if ids.last() == people[i] {
      rest = ids[..ids.size - 1]
      prove is_ascending(rest) and is_from(rest, people[..i])
      prove before.has(rest) and ids == rest + [people[i]]
    } else {
      prove is_from(ids, people[..i])
    }
  }
}
