// Who is holding on to what. Nothing here knows where anyone is on the floor.
import ./cast { Family, Prop, Pup, all_pups, family_of, pup_count }
import ./moves { brings_home, lets_go, takes_hold, tows_in_order }

// What is at the front of a chain. Loose chains and waltzes are numbered to tell them apart.
pub type Lead = mother(Family) | prop(Prop) | loose(Int) | waltz(Int)

// The one thing that a pup has in its teeth.
pub type Grip = mother(Family) | prop(Prop) | pup(Pup) | nothing

pub data Place { lead: Lead, index: Size }

type Lines = Map<Lead, List<Pup>>

pub type Chains { lines: Lines, places: List<Place>, last_number: Int = 0 }
  claim @places.size == pup_count and agree(@lines, @places)
  claim every place in @places { number_of(place.lead) <= @last_number }
  claim @last_number >= 0

// Every pup is in a chain, just where its place says, and is nowhere else.
spec fn agree(lines: Lines, places: [Place]) -> Bool {
  every pup, place in places { line_in(lines, place.lead).get(place.index) == pup }
    and every lead: Lead {
      every index, pup in line_in(lines, lead) { places.get(pup) == Place { lead, index } }
    }
}

fn line_in(lines: Lines, lead: Lead) -> [Pup] {
  if lines.get(lead) is some(line) { line } else { [] }
}

fn number_of(lead: Lead) -> Int {
  if lead is :loose(number) | :waltz(number) { number } else { 0 }
}

pub fn Chains.new() -> Chains {
  claim every pup: Pup { result.is_home(pup) }

  var lines = Lines(), places = List<Place>()
  for pup in 0..pup_count {
    invariant places.size == pup and agree(lines, places)
    invariant every other in 0..pup { places[other].lead == :mother(family_of(other)) }

    lead = Lead.mother(family_of(pup))
    places.push(Place { lead, index: line_in(lines, lead).size })
    lines.get_or_insert(lead, []).push(pup)
  }

  Chains { lines, places }
}

// The pups behind `lead`, from front to back.
pub fn Chains.line(self, lead: Lead) -> [Pup] { line_in(@lines, lead) }

// The leads that have at least one pup.
pub fn Chains.leads(self) -> List<Lead> { @lines.keys() }

pub fn Chains.place(self, pup: Pup) -> Place { @places[pup] }
pub fn Chains.lead_of(self, pup: Pup) -> Lead { @places[pup].lead }
pub fn Chains.is_home(self, pup: Pup) -> Bool { @lead_of(pup) == :mother(family_of(pup)) }
pub fn Chains.stray_count(self) -> Size { all_pups.count(pup => not @is_home(pup)) }

pub fn Chains.grip(self, pup: Pup) -> Grip {
  Place { lead, index } = @place(pup)
  line = @line(lead)
  if index > 0 { return :pup(line[index - 1]) }
  match lead {
    :mother(family) => :mother(family)
    :prop(prop) => :prop(prop)
    :waltz(_) => :pup(line[line.size - 1])
    :loose(_) => :nothing
  }
}

// `pup` lets go, and leads its followers off in a loose chain, whose number is returned.
pub fn Chains.sneeze(edit self, pup: Pup) -> Int {
  claim lets_go(old self, self, pup) and @lead_of(pup) == :loose(result)

  Place { lead, index } = @place(pup)
  @last_number += 1
  loose = Lead.loose(@last_number)
  @splice(lead, index, @line(lead).size, loose)

  // In a waltz, the pups ahead are followers too.
  if lead is :waltz(_) { @splice(lead, 0, index, loose) }
  @last_number
}

// The free tail at the end of a chain. A waltz has none.
pub fn Chains.end_of(self, lead: Lead) -> Grip {
  match (lead, @line(lead).last()) {
    (:waltz(_), _) | (:loose(_), none) => :nothing
    (_, some(last)) => :pup(last)
    (:mother(family), none) => :mother(family)
    (:prop(prop), none) => :prop(prop)
  }
}

pub fn Chains.has_end(self, lead: Lead) -> Bool { @end_of(lead) != :nothing }

// A loose pup takes hold of the end of the chain `target`. If that's its own, they waltz.
pub fn Chains.clamp(edit self, pup: Pup, target: Lead) {
  require @grip(pup) == :nothing and @has_end(target)
  claim takes_hold(old self, self, pup, target)

  lead = @lead_of(pup)
  if target == lead {
    @last_number += 1
    @splice(lead, 0, @line(lead).size, :waltz(@last_number))
  } else {
    @splice(lead, 0, @line(lead).size, target)
  }
}

// A stray goes back to its mother, with the brothers and sisters that are right behind it. Any
// pups behind those close the gap.
pub fn Chains.fetch(edit self, pup: Pup) {
  require not @is_home(pup)
  claim tows_in_order(old self, self, pup)
  claim brings_home(old self, self, pup)

  Place { lead, index } = @place(pup)
  family = family_of(pup)
  @splice(lead, index, end_of_siblings(@line(lead), index), :mother(family))
  proof fewer_strays(all_pups, old self, self, pup)
}

// The last of the unbroken run of brothers and sisters that starts at `pup`.
pub fn Chains.last_sibling(self, pup: Pup) -> Pup {
  line = @line(@lead_of(pup))
  line[end_of_siblings(line, @place(pup).index) - 1]
}

fn end_of_siblings(line: [Pup], start: Size) -> Size {
  require start < line.size
  claim start < result <= line.size
  claim every index in start..result { family_of(line[index]) == family_of(line[start]) }
  claim result == line.size or family_of(line[result]) != family_of(line[start])

  for index in start + 1..line.size {
    if family_of(line[index]) != family_of(line[start]) { return index }
  }

  line.size
}

// Moves a stretch of one chain to the end of another.
fn Chains.splice(edit self, from: Lead, start: Size, end: Size, to: Lead) {
  proved require from != to and start <= end <= @line(from).size and number_of(to) <= @last_number
  spec before = old self
  claim @line(from) == before.line(from)[..start] + before.line(from)[end..]
  claim @line(to) == before.line(to) + before.line(from)[start..end]
  claim every lead: Lead {
    lead == from or lead == to or @line(lead) == before.line(lead)
  }

  claim every pup: Pup {
    @place(pup)
      == moved(before.place(pup), from, start, end, Place { lead: to, index: before.line(to).size })
  }

  claim @last_number == before.last_number

  joint = Place { lead: to, index: @line(to).size }
  shorter = @line(from)[..start] + @line(from)[end..]
  longer = @line(to) + @line(from)[start..end]
  @places = @places.map(place => moved(place, from, start, end, joint))
  @lines[to] = longer
  if shorter.is_empty() { _ = @lines.swap_remove(from) } else { @lines[from] = shorter }
}

// Where a splice leaves the pup that was at `place`.
fn moved(place: Place, from: Lead, start: Size, end: Size, joint: Place) -> Place {
  if place.lead != from or place.index < start { return place }
  if place.index < end {
    return Place { lead: joint.lead, index: joint.index + place.index - start }
  }

  Place { lead: from, index: place.index - (end - start) }
}

pub proof fn no_tail_is_shared(chains: Chains, one: Pup, other: Pup) {
  claim one == other or chains.grip(one) == :nothing or chains.grip(one) != chains.grip(other)
}

// The claims about moves rely on `grip` and `end_of`, so these two say what those mean.
pub proof fn each_holds_what_is_ahead(chains: Chains, pup: Pup) {
  spec place = chains.place(pup)
  claim match chains.grip(pup) {
    :mother(family) => place == Place { lead: :mother(family), index: 0 }
    :prop(prop) => place == Place { lead: :prop(prop), index: 0 }
    :nothing => place.lead is :loose(_) and place.index == 0
    :pup(ahead) if place.index == 0 =>
      place.lead is :waltz(_) and chains.line(place.lead).last() == ahead
    :pup(ahead) =>
      chains.lead_of(ahead) == place.lead and chains.place(ahead).index == place.index - 1
  }
}

pub proof fn an_end_is_free(chains: Chains, lead: Lead, pup: Pup) {
  claim if chains.has_end(lead) { chains.grip(pup) != chains.end_of(lead) }
  claim if lead is :mother(_) | :prop(_) { chains.has_end(lead) }
  claim chains.has_end(chains.lead_of(pup)) == (chains.lead_of(pup) is not :waltz(_))
}

pub proof fn no_strays_means_all_sorted(chains: Chains, pup: Pup) {
  claim if chains.stray_count() == 0 { chains.line(:mother(family_of(pup))).has(pup) }

  prove all_pups[pup] == pup
}

// If nobody leaves home there are no more strays than before, and if `rescued` gets home, fewer.
proof fn fewer_strays(pups: [Pup], before: Chains, after: Chains, rescued: Pup) {
  require every pup: Pup {
    if before.is_home(pup) { after.is_home(pup) }
  }

  require after.is_home(rescued) and not before.is_home(rescued)
  claim pups.count(pup => not after.is_home(pup)) + Int(pups.has(rescued))
    <= pups.count(pup => not before.is_home(pup))

  if pups.size > 0 { fewer_strays(pups[1..], before, after, rescued) }
}
