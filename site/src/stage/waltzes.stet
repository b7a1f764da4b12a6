// A chain that has found its own end waltzes in a circle.
import math { pi, tau }
import /site/src/rules/chains { Lead }
import ./body { pup_length }
import ./dancers { bar_seconds }
import ./party { Party }
import ./shoes { Shoe, dodge }
import ./space { Point, bearing }

// How fast a pup hurries to its place in the circle.
const hurry = 380.0

// `angle` is where the first pup's nose is.
pub data Waltz { middle: Point, angle: F64 }

fn start(edit party: Party, lead: Lead) {
  line = party.story.chains.line(lead)
  var middle = Point {}
  for pup in line { middle += party.pups[pup].middle().flat() / F64(line.size) }
  party.waltzes[lead] = Waltz { middle, angle: (party.pups[line[0]].nose - middle).angle() }
}

pub fn step(edit party: Party, feet: [Shoe], seconds: F64) {
  party.waltzes.retain((lead, _) => not party.story.chains.line(lead).is_empty())
  for lead in party.story.chains.leads() {
    if lead is :waltz(_) and not party.waltzes.has(lead) { start(edit party, lead) }
  }

  // The waltz surges and rises once in each bar.
  lilt = (party.time / bar_seconds * pi).sin().abs()
  for lead, edit waltz in party.waltzes {
    line = party.story.chains.line(lead)
    arc = tau / F64(line.size)

    // A small waltz swings out to the full stretch of its tails.
    radius = pup_length / arc + min(10.0 * F64(line.size), 34.0)
    drift = bearing(party.time * 0.7) * 30.0 + dodge(feet, waltz.middle)
    waltz.middle = (waltz.middle + drift * seconds).in_bounds(margin: radius)
    waltz.angle += (40.0 + 80.0 * lilt) / radius * seconds

    for index, pup in line {
      edit body = party.pups[pup]
      angle = waltz.angle - arc * F64(index)
      nose = (waltz.middle + bearing(angle) * radius).at_height(12.0 * lilt)
      rump = waltz.middle + bearing(angle - pup_length / radius) * radius
      shove = body.rump.toward(rump, hurry * seconds) - body.rump
      body.pull_to(body.nose.toward(nose, hurry * seconds), seconds, shove: shove)
    }
  }
}
