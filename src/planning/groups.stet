// The groups that can sign for an amount on a day.
import time { Date }
import /share/money { Cents }
import /share/policy { Rule }
import ./company { Company, Signer, is_available, is_away }
import ./search { meets }

// The signers are in the order of the rule's places.
pub data Group { rule: Rule, signers: List<Signer> }

spec fn is_valid(group: Group, rules: [Rule], signers: [Signer], cents: Cents) -> Bool {
  rules.has(group.rule) and group.rule.band.has(cents) and meets(group.rule, signers, group.signers)
}

pub spec fn can_sign(company: Company, cents: Cents, day: Date) -> Bool {
  any rule in company.rules {
    rule.band.has(cents) and any way: List<Signer> { meets(rule, company.signers_on(day), way) }
  }
}

fn all_valid(rules: [Rule], signers: [Signer], cents: Cents) -> List<Group> {
  claim every group in result { is_valid(group, rules, signers, cents) }
  claim every group: Group {
    if is_valid(group, rules, signers, cents) { result.has(group) }
  }

  var groups = List<Group>()
  for i, rule in rules {
    invariant every group in groups { is_valid(group, rules, signers, cents) }
    invariant every group: Group {
      if is_valid(group, rules[..i], signers, cents) { groups.has(group) }
    }

    if rule.band.has(cents) {
      groups += search.ways_to_meet(rule, signers).map(way => Group { rule, signers: way })
    }
  }

  groups
}

// Returns the valid groups that need all of their members, with the fewest people first. Each set
// of people comes once, signing in the way that leans least on stand-ins.
pub fn smallest(company: Company, cents: Cents, day: Date) -> List<Group> {
  claim every group in result {
    is_valid(group, company.rules, company.signers_on(day), cents)
  }

  claim result.is_empty() != can_sign(company, cents, day)

  // `is_valid` shares its test of departments with the search, so this says it apart from that.
  claim every group in result {
    if group.rule.different_departments { has_no_department_twice(group.signers) }
  }

  // Whatever the rules say, no person and no authority counts twice, and nobody signs while away.
  claim every group in result { has_nobody_twice(group.signers) }
  claim every group in result {
    every signer in group.signers { not is_away(company, signer.person_id, day) }
  }

  var groups = all_valid(company.rules, company.signers_on(day), cents)
  groups.sort_by(
    group => (group.signers.size, group.signers.count(signer => signer.is_standing_in()))
  )
  without_spare_people(groups)
}

spec fn has_nobody_twice(signers: [Signer]) -> Bool {
  every i in 0..signers.size {
    every j in 0..i {
      signers[i].person_id != signers[j].person_id and signers[i].holder.id != signers[j].holder.id
    }
  }
}

spec fn has_no_department_twice(signers: [Signer]) -> Bool {
  every i in 0..signers.size {
    every j in 0..i {
      signers[i].holder.authority.department_id != signers[j].holder.authority.department_id
    }
  }
}

// Leaves out each group that has all the people of an earlier one.
fn without_spare_people(groups: [Group]) -> List<Group> {
  claim every group in result { groups.has(group) }
  claim result.is_empty() == groups.is_empty()

  var kept = List<Group>(), listed = Set<List<Text>>()
  for i, group in groups {
    invariant every other in kept { groups.has(other) }
    invariant if i == 0 { listed.size == 0 } else { not kept.is_empty() }

    people = group.signers.map(signer => signer.person_id).sorted()
    if subsets(people).any(subset => listed.has(subset)) { continue }
    _ = listed.add(people)
    kept.push(group)
  }

  kept
}

fn subsets(people: [Text]) -> List<List<Text>> {
  var all: List<List<Text>> = [[]]
  for person in people { all += all.map(subset => subset + [person]) }
  all
}
