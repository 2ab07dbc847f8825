// Finds the ways to fill one rule's places. A way is a list with a signer for each place, in order.
import /share/policy { Rule }
import ./company { Signer }

fn can_sign_together(rule: Rule, a: Signer, b: Signer) -> Bool {
  // The claims that no group is missed call this too, so it mustn't turn away any other pair.
  claim result
    or a.person_id == b.person_id
    or a.holder.id == b.holder.id
    or (rule.different_departments
      and a.holder.authority.department_id == b.holder.authority.department_id)

  a.person_id != b.person_id
    and a.holder.id != b.holder.id
    and not (rule.different_departments
      and a.holder.authority.department_id == b.holder.authority.department_id)
}

// Whether `way` fills as many of the rule's places as it has signers.
spec fn begins_to_fill(rule: Rule, way: [Signer]) -> Bool {
  way.size <= rule.places.size
    and every i in 0..way.size { rule.places[i].accepts(way[i].holder.authority) }
    and every i in 0..way.size {
      every j in 0..i { can_sign_together(rule, way[j], way[i]) }
    }
}

pub spec fn fills(rule: Rule, way: [Signer]) -> Bool {
  way.size == rule.places.size and begins_to_fill(rule, way)
}

pub spec fn meets(rule: Rule, signers: [Signer], way: [Signer]) -> Bool {
  fills(rule, way) and every signer in way { signers.has(signer) }
}

// The ways that have `first` in the first place.
pub fn ways_led_by(first: Signer, rule: Rule, signers: [Signer]) -> List<List<Signer>> {
  proved require signers.has(first)
  claim every way in result { meets(rule, signers, way) }
  claim every way: List<Signer> {
    if meets(rule, signers, way) and way[0] == first { result.has(way) }
  }

  if not rule.places[0].accepts(first.holder.authority) { return [] }
  complete(rule, signers, [first], is_one_enough: false)
}

pub fn can_be_met(rule: Rule, signers: [Signer]) -> Bool {
  claim result == any way: List<Signer> { meets(rule, signers, way) }

  might_be_met(rule, signers) and not complete(rule, signers, [], is_one_enough: true).is_empty()
}

// When the last place can't be filled, the search tries every pair for the first two before it
// gives up. This spots the usual causes at once: nobody fits a place, or too few departments are
// in.
fn might_be_met(rule: Rule, signers: [Signer]) -> Bool {
  claim every way: List<Signer> {
    if meets(rule, signers, way) { result }
  }

  rule.places.all(place => signers.any(signer => place.accepts(signer.holder.authority)))
    and (not rule.different_departments or has_enough_departments(rule, signers))
}

fn has_enough_departments(rule: Rule, signers: [Signer]) -> Bool {
  claim every way: List<Signer> {
    if rule.different_departments and meets(rule, signers, way) { result }
  }

  var departments = List<Text>()
  for i, signer in signers {
    invariant departments.size < rule.places.size
    invariant every done in signers[..i] {
      if rule.places.any(place => place.accepts(done.holder.authority)) {
        departments.has(done.holder.authority.department_id)
      }
    }

    authority = signer.holder.authority
    if departments.has(authority.department_id) { continue }
    if rule.places.any(place => place.accepts(authority)) {
      departments.push(authority.department_id)
    }

    if departments.size >= rule.places.size { return true }
  }

  false
}

// Returns the ways that begin with `chosen`. It tries each signer in the next place, since the
// first who fits may be the only one who fits a later place.
fn complete(
  rule: Rule,
  signers: [Signer],
  chosen: List<Signer>,
  is_one_enough: Bool,
) -> List<List<Signer>> {
  proved require begins_to_fill(rule, chosen) and every signer in chosen { signers.has(signer) }
  decreases rule.places.size - chosen.size
  claim every way in result { meets(rule, signers, way) }
  claim (is_one_enough and not result.is_empty()) or every way: List<Signer> {
    if meets(rule, signers, way) and way[..chosen.size] == chosen { result.has(way) }
  }

  place = rule.places.get(chosen.size) else return [chosen]
  var found = List<List<Signer>>()
  for i, signer in signers {
    invariant every way in found { meets(rule, signers, way) }
    invariant every way: List<Signer> {
      if meets(rule, signers, way)
          and way[..chosen.size] == chosen
          and signers[..i].has(way[chosen.size]) {
        found.has(way)
      }
    }

    if place.accepts(signer.holder.authority)
        and chosen.all(other => can_sign_together(rule, other, signer)) {
      found += complete(rule, signers, copy chosen + [signer], is_one_enough)
      if is_one_enough and not found.is_empty() { return found }
    }
  }

  found
}
