// The groups that can sign for an amount on a day.
part proofs/groups, proofs/can_sign

import time { Date }
import /share/money { Cents }
import /share/policy { Rule }
import ./company { Appointment, Company, Holder, Signer, has_same_authority, is_available, is_away }
import ./proofs/order { is_ascending }
import ./search { fills, meets }

// The signers are in the order of the rule's places.
pub data Group { rule: Rule, signers: List<Signer> }

pub spec fn can_meet_with(company: Company, rule: Rule, way: [Signer], day: Date) -> Bool {
  fills(rule, way) and every signer in way { is_available(company, signer, day) }
}

pub spec fn can_meet(company: Company, rule: Rule, day: Date) -> Bool {
  any way: List<Signer> { can_meet_with(company, rule, way, day) }
}

pub spec fn can_sign(company: Company, cents: Cents, day: Date) -> Bool {
  any rule in company.rules { rule.band.has(cents) and can_meet(company, rule, day) }
}

spec fn is_valid(group: Group, company: Company, cents: Cents, day: Date) -> Bool {
  company.rules.has(group.rule)
    and group.rule.band.has(cents)
    and can_meet_with(company, group.rule, group.signers, day)
}

// By the ids of their people, in order.
type BestGroups = Map<List<Text>, Group>

// One valid group for each set of people who can sign, with as few stand-ins as they can have. The
// ways are sifted a few at a time, since every order of every three people wouldn't fit in memory.
fn best_of_each_set(company: Company, cents: Cents, day: Date) -> List<Group> {
  claim every group in result { is_valid(group, company, cents, day) }
  claim every valid: Group {
    if is_valid(valid, company, cents, day) { is_matched(valid, result) }
  }

  signers = company.signers_on(day)
  var best = BestGroups()
  for i, rule in company.rules {
    invariant has_only_valid(best, company, cents, day)
    invariant every valid: Group {
      if is_valid(valid, company, cents, day) and company.rules[..i].has(valid.rule) {
        has_as_good(best, valid)
      }
    }

    if rule.band.has(cents) { keep_best_ways(edit best, rule, signers) }
  }

  spec filed = best
  groups = into_groups(best)
  prove every valid: Group {
    if is_valid(valid, company, cents, day) { is_matched(valid, groups) }
  } by {
    if filed.get(people_in(valid)) is some(other) { same_people_are_among(other, valid) }
  }

  groups
}

// Unlike `values`, this doesn't copy them.
fn into_groups(take best: BestGroups) -> List<Group> {
  claim result == (old best).values()

  var groups = List<Group>()
  for (_, group) in take best.into_list() { groups.push(group) }
  groups
}

fn keep_best_ways(edit best: BestGroups, rule: Rule, signers: [Signer]) {
  claim is_improved(old best, best, rule, signers)
  claim every group: Group {
    if group.rule == rule and meets(rule, signers, group.signers) { has_as_good(best, group) }
  }

  for i, first in signers {
    invariant is_improved(old best, best, rule, signers)
    invariant every group: Group {
      if group.rule == rule
          and meets(rule, signers, group.signers)
          and signers[..i].has(group.signers[0]) {
        has_as_good(best, group)
      }
    }

    spec before = best
    ways = search.ways_led_by(first, rule, signers)
    for j, way in ways {
      invariant is_improved(old best, best, rule, signers)
      invariant every group: Group {
        if has_as_good(before, group) or (group.rule == rule and ways[..j].has(group.signers)) {
          has_as_good(best, group)
        }
      }

      keep_if_best(edit best, Group { rule, signers: way })
    }
  }
}

fn keep_if_best(edit best: BestGroups, take group: Group) {
  claim has_as_good(best, old group)
  claim every other: Group {
    if has_as_good(old best, other) { has_as_good(best, other) }
  }

  claim every people: List<Text> {
    best.get(people) == (old best).get(people)
      or (people == people_in(old group) and best.get(people) == old group)
  }

  people = people_in(group)
  if best.get(people) is some(rival) and rank(rival) <= rank(group) { return }
  best[people] = group
}

fn rank(group: Group) -> (Int, Int) {
  (group.signers.size, group.signers.count(signer => signer.is_standing_in()))
}

// Returns the valid groups that need all of their members, with the fewest people first. Each set
// of people comes once, signing in the way that leans least on stand-ins.
pub fn smallest(company: Company, cents: Cents, day: Date) -> List<Group> {
  claim every group in result { is_valid(group, company, cents, day) }

  claim result.is_empty() != can_sign(company, cents, day)

  // A valid group is only left out if some or all of its people are listed.
  claim every valid: Group {
    if is_valid(valid, company, cents, day) {
      any group in result { is_among(group, valid) }
    }
  }

  // A listed group can't spare anyone, and its people couldn't sign with fewer stand-ins.
  claim every group in result {
    every valid: Group {
      if is_valid(valid, company, cents, day) { not beats(valid, group) }
    }
  }

  // The fewest people come first, and no set of people comes twice.
  claim every i in 0..result.size {
    every j in 0..i {
      result[j].signers.size <= result[i].signers.size and not is_among(result[j], result[i])
    }
  }

  // The planner's headline is the first group's size, so no valid group may be smaller.
  claim every valid: Group {
    if is_valid(valid, company, cents, day) {
      result.first() is some(first) and first.signers.size <= valid.signers.size
    }
  }

  // `is_valid` shares its test of departments with the search, so this says it apart from that.
  claim every group in result {
    if group.rule.different_departments { has_no_department_twice(group.signers) }
  }

  // Whatever the rules say, no person and no authority counts twice, and nobody signs while away.
  claim every group in result { has_nobody_twice(group.signers) }
  claim every group in result {
    every signer in group.signers { not is_away(company, signer.person_id, day) }
  }

  var groups = best_of_each_set(company, cents, day)
  groups.sort_by(rank)
  spec candidates = groups
  kept = without_spare_people(groups)
  prove every valid: Group {
    if is_valid(valid, company, cents, day) { is_matched(valid, kept) }
  } by {
    matched_in_turn(valid, candidates, kept)
  }

  prove every group in kept { has_nobody_twice(group.signers) }
  prove every valid: Group {
    if is_valid(valid, company, cents, day) { beats_none(valid, kept) }
  } by {
    prove has_nobody_twice(valid.signers)
    kept_groups_are_unbeaten(kept, valid)
  }

  kept
}

// Whether everyone in `group` is also in `other`, whoever they sign for.
spec fn is_among(group: Group, other: Group) -> Bool {
  every signer in group.signers {
    any same in other.signers { same.person_id == signer.person_id }
  }
}

// Whether `rival` needs only people who are in `group`, and either fewer of them or fewer
// stand-ins.
spec fn beats(rival: Group, group: Group) -> Bool {
  is_among(rival, group)
    and (not is_among(group, rival) or stand_ins_in(rival) < stand_ins_in(group))
}

spec fn stand_ins_in(group: Group) -> Int {
  group.signers.count(signer => signer.person_id != signer.holder.id)
}

spec fn has_nobody_twice(signers: [Signer]) -> Bool {
  every i in 0..signers.size {
    every j in 0..i {
      signers[i].person_id != signers[j].person_id and signers[i].holder.id != signers[j].holder.id
    }
  }
}

spec fn has_no_department_twice(signers: [Signer]) -> Bool {
  every i in 0..signers.size {
    every j in 0..i {
      signers[i].holder.authority.department_id != signers[j].holder.authority.department_id
    }
  }
}

// Leaves out each group that has all the people of an earlier one.
fn without_spare_people(take groups: List<Group>) -> List<Group> {
  proved require is_best_first(groups) and every group in groups { has_nobody_twice(group.signers) }
  spec given = old groups
  claim every group in result { given.has(group) }
  claim is_best_first(result) and has_no_repeats(result)
  claim every group in given { is_matched(group, result) }

  var kept = List<Group>(), listed = Set<List<Text>>()
  for i, group in take groups {
    invariant every other in kept { given[..i].has(other) }
    invariant is_best_first(kept) and has_no_repeats(kept) and are_people_of(listed, kept)
    invariant every done in given[..i] { is_matched(done, kept) }

    prove every other in kept {
      is_no_worse(other, group) and has_nobody_twice(other.signers)
    }

    if has_listed_people(group, listed, kept) { continue }
    _ = listed.add(people_in(group))
    prove is_among(group, group)
    kept.push(group)
  }

  kept
}

// Whether some or all of the group's people are listed. `listed` has the people of each of `kept`,
// which can be thousands of groups.
fn has_listed_people(group: Group, listed: Set<List<Text>>, kept: [Group]) -> Bool {
  proved require are_people_of(listed, kept) and has_nobody_twice(group.signers)
  proved require every other in kept { has_nobody_twice(other.signers) }
  claim result == any other in kept { is_among(other, group) }

  candidates = subsets(people_in(group))
  prove every other in kept {
    if is_among(other, group) {
      listed.has(people_in(other)) and candidates.has(people_in(other))
    }
  } by {
    prove is_ascending(people_in(other))
  }

  candidates.any(subset => listed.has(subset))
}

fn people_in(group: Group) -> List<Text> {
  claim every id: Text {
    result.has(id) == any signer in group.signers { signer.person_id == id }
  }

  claim if has_nobody_twice(group.signers) { is_ascending(result) }

  group.signers.map(signer => signer.person_id).sorted()
}

fn subsets(people: [Text]) -> List<List<Text>> {
  proved require is_ascending(people)
  claim every subset in result { is_from(subset, people) }
  claim has_every_subset(result, people)

  var all: List<List<Text>> = [[]]
  for i, person in people {
    invariant every subset in all { is_from(subset, people[..i]) }
    invariant has_every_subset(all, people[..i])

    spec before = all
    all += all.map(subset => subset + [person])
    prove every subset in before { all.has(subset) and all.has(subset + [person]) }
    proof subsets_grow(before, all, people, i)
  }

  all
}
