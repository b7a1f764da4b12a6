// Pups 0 to 4 are the Acorns, and 5 to 8 are the Bobbins.

test "a sneeze frees a pup with its followers, and they all go where it goes" {
  var chains = Chains()
  number = chains.sneeze(2)
  expect chains.line(:mother(:acorn)) == [0, 1] and chains.line(:loose(number)) == [2, 3, 4]
  chains.clamp(2, :prop(:cats_tail))
  expect chains.grip(2) == :prop(:cats_tail) and chains.grip(3) == :pup(2)
  expect chains.stray_count() == 3 and not chains.leads().has(:loose(number))
}

test "a chain that finds its own end is a ring, until any of its links sneezes" {
  var chains = Chains()
  chains.clamp(2, :loose(chains.sneeze(2)))
  expect chains.grip(2) == :pup(4) and not chains.has_end(chains.lead_of(2))
  number = chains.sneeze(3)
  expect chains.line(:loose(number)) == [3, 4, 2]
}

test "a mother takes only her own from the middle of a chain" {
  var chains = Chains()
  for pup in [3, 7] {
    _ = chains.sneeze(pup)
    chains.clamp(pup, :prop(:grooms_lace))
  }

  chains.fetch(3)
  expect chains.line(:mother(:acorn)) == [0, 1, 2, 3, 4]
  expect chains.line(:prop(:grooms_lace)) == [7, 8]
}

test "those that a rescue leaves behind close the gap in order, even a brother further back" {
  var chains = Chains()
  for pup in [11, 3, 6, 2] {
    _ = chains.sneeze(pup)
    chains.clamp(pup, :prop(:cats_tail))
  }

  expect chains.line(:prop(:cats_tail)) == [11, 3, 4, 6, 7, 8, 2] and chains.last_sibling(3) == 4
  chains.fetch(3)
  expect chains.line(:mother(:acorn)) == [0, 1, 3, 4]
  expect chains.line(:prop(:cats_tail)) == [11, 6, 7, 8, 2]
}

test "the chains that are listed hold every pup once" (moves: List<(Pup, Pup)>) {
  var chains = Chains()
  for (pup, other) in moves {
    _ = chains.sneeze(pup)
    target = chains.lead_of(other)
    if chains.has_end(target) { chains.clamp(pup, target) } else { chains.fetch(other) }
    expect chains.leads().flat_map(lead => chains.line(lead)).sorted() == all_pups
    expect chains.leads().all(lead => not chains.line(lead).is_empty())
  }
}
