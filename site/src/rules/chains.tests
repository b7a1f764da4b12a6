import ./roll_call { ada, agnes, alfie, amos, archie, basil, bea, bunty, cora }

test "a sneeze frees a pup with its followers, and they all go where it goes" {
  var chains = Chains()
  number = chains.sneeze(agnes)
  expect chains.line(:mother(:acorn)) == [ada, alfie]
    and chains.line(:loose(number)) == [agnes, archie, amos]
  chains.clamp(agnes, :prop(:cats_tail))
  expect chains.grip(agnes) == :prop(:cats_tail) and chains.grip(archie) == :pup(agnes)
  expect chains.stray_count() == 3 and not chains.leads().has(:loose(number))
}

test "a chain that finds its own end is a waltz, until any of its links sneezes" {
  var chains = Chains()
  chains.clamp(agnes, :loose(chains.sneeze(agnes)))
  expect chains.grip(agnes) == :pup(amos) and not chains.has_end(chains.lead_of(agnes))
  number = chains.sneeze(archie)
  expect chains.line(:loose(number)) == [archie, amos, agnes]
}

test "a mother takes only her own from the middle of a chain" {
  var chains = Chains()
  for pup in [archie, basil] {
    _ = chains.sneeze(pup)
    chains.clamp(pup, :prop(:grooms_lace))
  }

  chains.fetch(archie)
  expect chains.line(:mother(:acorn)) == [ada, alfie, agnes, archie, amos]
  expect chains.line(:prop(:grooms_lace)) == [basil, bunty]
}

test "those that a rescue leaves behind close the gap in order, even a brother further back" {
  var chains = Chains()
  for pup in [cora, archie, bea, agnes] {
    _ = chains.sneeze(pup)
    chains.clamp(pup, :prop(:cats_tail))
  }

  expect chains.line(:prop(:cats_tail)) == [cora, archie, amos, bea, basil, bunty, agnes]
    and chains.last_sibling(archie) == amos
  chains.fetch(archie)
  expect chains.line(:mother(:acorn)) == [ada, alfie, archie, amos]
  expect chains.line(:prop(:cats_tail)) == [cora, bea, basil, bunty, agnes]
}

test "the chains that are listed hold every pup once" (moves: List<(Pup, Pup)>) {
  var chains = Chains()
  for (pup, other) in moves {
    _ = chains.sneeze(pup)
    target = chains.lead_of(other)
    if chains.has_end(target) { chains.clamp(pup, target) } else { chains.fetch(other) }
    expect chains.leads().flat_map(lead => chains.line(lead)).sorted() == all_pups
    expect chains.leads().all(lead => not chains.line(lead).is_empty())
  }
}
