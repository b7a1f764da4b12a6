import ./chains { Chains, Place }

// Mrs. Acorn got five pups.
fn acorn_counts(own: Size, strangers: Size) -> Text {
  of_card(:count(Tally { family: :acorn, own, strangers })).together()
}

expect acorn_counts(2, 0) == "“One, two... two?” Mrs. Acorn came with five."
expect acorn_counts(0, 0) == "“... Nobody?” Mrs. Acorn came with five."
expect acorn_counts(0, 1) == "“One... one?” Mrs. Acorn came with five. This one is not hers."
expect acorn_counts(5, 0) == "“One, two, three, four, five.” Mrs. Acorn came with five."

expect acorn_counts(4, 1)
  == "“One, two, three, four, five... and who are you?” Mrs. Acorn came with five. One of these is not hers."

expect acorn_counts(4, 2)
  == "“One, two, three, four, five, six... six?!” Mrs. Acorn came with five. Two of these are not hers."

expect acorn_counts(5, 40)
  == "“One, two, three... forty-five?!” Mrs. Acorn came with five. Forty of these are not hers."

expect of_card(:all_home).line == "All forty-eight present and correct."

fn news_of_ada(lead: Lead, index: Size, chain_size: Size) -> Text {
  of_card(:news(Sighting { pup: 0, place: Place { lead, index }, chain_size })).together()
}

expect news_of_ada(:prop(:cats_tail), 0, 3)
  == "Ada has found a real tail. It is the cat’s. Two more follow, trustingly."

expect news_of_ada(:prop(:cats_tail), 1, 3)
  == "Ada has joined the queue for the cat’s tail. One more follows, trustingly."

expect news_of_ada(:mother(:bobbin), 4, 5)
  == "Ada is following Mrs. Bobbin, who is no relation. Nobody follows."

expect news_of_ada(:ring(1), 0, 4) == "Ada is going round in circles. Bliss! A waltz for four."

expect of_reunion(Reunion { pups: [2, 3, 4], from: :prop(:white_balloon) })
  == "Mrs. Acorn got Agnes, Archie and Amos back from the white balloon."

expect of_reunion(Reunion { pups: [6], from: :mother(:acorn) })
  == "Mrs. Bobbin got Bea back from Mrs. Acorn."

test "a mother counts as many as are found by following the grips from her tail" (
  moved: List<Pup>,
) {
  var chains = Chains()
  for pup in moved {
    _ = chains.sneeze(pup)
    chains.clamp(pup, if pup % 3 == 0 { :prop(:cats_tail) } else { :mother(:acorn) })
  }

  var found = 0
  var next = cast.all_pups.first_where(pup => chains.grip(pup) == :mother(:acorn))
  while next is some(ahead) {
    found += 1
    next = cast.all_pups.first_where(pup => chains.grip(pup) == :pup(ahead))
  }

  expect Tally.of(chains, :acorn).total() == found
}
