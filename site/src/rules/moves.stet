// What a sneeze, a grab and a rescue each have to do to the chains. Every function that passes one
// on claims the same of it, so that none can skip it or add to it.
import ./cast { Pup, family_of }
import ./chains { Chains, Lead }

pub spec fn lets_go(before: Chains, after: Chains, pup: Pup) -> Bool {
  after.grip(pup) == :nothing and others_hold_on(before, after, pup)
}

pub spec fn takes_hold(before: Chains, after: Chains, pup: Pup, target: Lead) -> Bool {
  joined = after.lead_of(pup)
  after.grip(pup) == before.end_of(target)
    and (if target == before.lead_of(pup) { joined is :waltz(_) } else { joined == target })
    and others_hold_on(before, after, pup)
    and nobody_leaves_home(before, after)
}

// A rescue moves a pup only to its own mother, so rescues can't undo each other.
pub spec fn brings_home(before: Chains, after: Chains, pup: Pup) -> Bool {
  after.is_home(pup) and after.stray_count() < before.stray_count() and every other: Pup {
    after.is_home(other) or after.lead_of(other) == before.lead_of(other)
  }
}

// The whole run of brothers and sisters that starts at `pup` goes to the end of their mother's
// chain. Nobody else changes chains, and nobody overtakes anyone.
pub spec fn tows_in_order(before: Chains, after: Chains, pup: Pup) -> Bool {
  (from, home) = (before.lead_of(pup), Lead.mother(family_of(pup)))
  line = before.line(from)
  start = before.place(pup).index
  end = start + line.size - after.line(from).size
  start < end <= line.size
    and after.line(home) == before.line(home) + line[start..end]
    and after.line(from) == line[..start] + line[end..]
    and (end == line.size or family_of(line[end]) != family_of(pup))
    and every index in start..end { family_of(line[index]) == family_of(pup) }
    and every lead: Lead {
      lead == from or lead == home or after.line(lead) == before.line(lead)
    }
}

pub spec fn nobody_leaves_home(before: Chains, after: Chains) -> Bool {
  every pup: Pup {
    if before.is_home(pup) { after.is_home(pup) }
  }
}

spec fn others_hold_on(before: Chains, after: Chains, pup: Pup) -> Bool {
  every other: Pup { other == pup or after.grip(other) == before.grip(other) }
}
