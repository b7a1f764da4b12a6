import ./calamities { Calamity }
import ./chains { Chains, Place }
import ./roll_call { ada, agnes, alfie, amos, archie, bea, cecil, wren }

// Mrs. Acorn got five pups.
fn acorn_counts(own: Size, strangers: Size) -> Text {
  of_card(:count(Tally { family: :acorn, own, strangers })).together()
}

expect acorn_counts(2, 0) == "“One, two... two?” Mrs. Acorn came with five."
expect acorn_counts(0, 0) == "“... Nobody?” Mrs. Acorn came with five."
expect acorn_counts(0, 1) == "“One... one?” Mrs. Acorn came with five. This one is not hers."
expect acorn_counts(5, 0) == "“One, two, three, four, five.” Mrs. Acorn came with five."

expect acorn_counts(4, 1)
  == "“One, two, three, four, five... and who are you?” Mrs. Acorn came with five. One of these is not hers."

expect acorn_counts(4, 2)
  == "“One, two, three, four, five, six... six?!” Mrs. Acorn came with five. Two of these are not hers."

expect acorn_counts(5, 40)
  == "“One, two, three... forty-five?!” Mrs. Acorn came with five. Forty of these are not hers."

expect of_card(:all_home).line == "All forty-eight present and correct."

const one_to_forty_eight = """
  one two three four five six seven eight nine ten
  eleven twelve thirteen fourteen fifteen sixteen seventeen eighteen nineteen twenty
  twenty-one twenty-two twenty-three twenty-four twenty-five
  twenty-six twenty-seven twenty-eight twenty-nine thirty
  thirty-one thirty-two thirty-three thirty-four thirty-five
  thirty-six thirty-seven thirty-eight thirty-nine forty
  forty-one forty-two forty-three forty-four forty-five forty-six forty-seven forty-eight
  """

// Reads back the numbers that are spelled out in `text`.
fn numbers_in(text: Str) -> List<Int> {
  spellings = one_to_forty_eight.words().list()
  var bare = text.lower_ascii()
  for mark in ["“", "”", ",", ".", "?", "!"] { bare = bare.replace(mark, " ") }
  bare.words().list().filter_map(word => spellings.find(word).map(index => index + 1))
}

test "every count that any mother could make reads back as the right numbers" {
  family = each(Family.all)
  litter = family.litter().size
  for own in 0..=litter {
    for strangers in 0..=48 - litter {
      words = of_card(:count(Tally { family, own, strangers }))
      total = own + strangers
      counted = List.filled_by(total, index => index + 1)
      expect numbers_in(words.line) == match total {
        0 => []
        8..=48 => [1, 2, 3, total]
        _ if total == litter => counted
        else => counted + [total]
      }

      expect words.line.contains("?") == (own < litter or strangers > 0)
      expect words.aside.starts_with("{family.mother} came with ")
      expect words.aside.ends_with(" not hers.") == (strangers > 0)
      expect numbers_in(words.aside) == [litter, strangers].filter(number => number > 0)
    }
  }
}

fn news_of_ada(lead: Lead, index: Size, chain_size: Size) -> Text {
  of_card(:news(Sighting { pup: ada, place: Place { lead, index }, chain_size })).together()
}

expect news_of_ada(:prop(:cats_tail), 0, 3)
  == "Ada has found a real tail. It is the cat’s. Two more follow, trustingly."

expect news_of_ada(:prop(:cats_tail), 1, 3)
  == "Ada has joined the queue for the cat’s tail. One more follows, trustingly."

expect news_of_ada(:mother(:bobbin), 4, 5)
  == "Ada is following Mrs. Bobbin, who is no relation. Nobody follows."

expect news_of_ada(:waltz(1), 0, 4) == "Ada is going round in circles. Bliss! A waltz for four."
expect news_of_ada(:mother(:acorn), 0, 1) == "Ada is following Mother. Nobody follows."
expect news_of_ada(:loose(1), 0, 1) == "Ada is at large. Nobody follows."

test "each prop's card is about that prop" {
  expect Prop.all.map(prop => news_of_ada(:prop(prop), 0, 1)) == [
    "Ada takes the groom’s shoelace, to have and to hold. Nobody follows.",
    "Ada has mistaken the uncle’s shoelace for Mother. Nobody follows.",
    "Ada is carrying the bride’s ribbon, unasked. Nobody follows.",
    "Ada has every confidence in the white streamer. Nobody follows.",
    "Ada has mistaken the silver streamer for Mother. Nobody follows.",
    "Ada has the white balloon, and high hopes. Nobody follows.",
    "Ada has booked a passage on the striped balloon. Nobody follows.",
    "Ada is following somebody with a key in her back. Nobody follows.",
    "Ada has found a real tail. It is the cat’s. Nobody follows.",
    "Ada has the tablecloth’s tassel, and hopes for cake. Nobody follows.",
  ]
}

test "news names its own pup, and says “no relation” of every mother but that pup's" {
  (pup, family) = (each(cast.all_pups), each(Family.all))
  place = Place { lead: :mother(family), index: 0 }
  line = of_card(:news(Sighting { pup, place, chain_size: 1 })).line
  expect line.starts_with("{name_of(pup)} is following ")
  expect line.ends_with("{family.mother}, who is no relation.") == not family.litter().has(pup)
}

test "news counts just the pups behind, or everyone in a waltz" {
  size = each(1..=48)
  for ahead in 0..size {
    behind = size - ahead - 1
    expect numbers_in(news_of_ada(:prop(:cats_tail), ahead, size))
      == [behind].filter(number => number > 0)
    expect numbers_in(news_of_ada(:waltz(1), ahead, size)) == [size]
  }
}

expect of_reunion(Reunion { pups: [agnes, archie, amos], from: :prop(:white_balloon) })
  == "Mrs. Acorn got Agnes, Archie and Amos back from the white balloon."

expect of_reunion(Reunion { pups: [bea], from: :mother(:acorn) })
  == "Mrs. Bobbin got Bea back from Mrs. Acorn."

test "a close-up says where the pup came from, and nothing if it was only loose" {
  leads = [Lead.loose(1), :waltz(1)] + Prop.all.map(prop => Lead.prop(prop))
  expect leads.map(from => of_reunion(Reunion { pups: [wren], from })) == [
    "Widow Winkle got Wren back again.",
    "Widow Winkle got Wren back from the waltz.",
    "Widow Winkle got Wren back from the groom’s shoelace.",
    "Widow Winkle got Wren back from the uncle’s shoelace.",
    "Widow Winkle got Wren back from the bride’s ribbon.",
    "Widow Winkle got Wren back from the white streamer.",
    "Widow Winkle got Wren back from the silver streamer.",
    "Widow Winkle got Wren back from the white balloon.",
    "Widow Winkle got Wren back from the striped balloon.",
    "Widow Winkle got Wren back from the clockwork mouse.",
    "Widow Winkle got Wren back from the cat’s tail.",
    "Widow Winkle got Wren back from the tablecloth’s tassel.",
  ]
}

test "the cast list places a family's strays in each kind of chain, and nobody else's" {
  var chains = Chains()
  for (pup, target) in [
    (amos, Lead.mother(:bobbin)),
    (archie, Lead.prop(:cats_tail)),
    (cecil, Lead.prop(:cats_tail)),
  ] {
    _ = chains.sneeze(pup)
    chains.clamp(pup, target)
  }

  chains.clamp(agnes, :loose(chains.sneeze(agnes)))
  _ = chains.sneeze(alfie)
  expect of_absentees(chains, :acorn)
    == "Amos, behind Mrs. Bobbin. Archie, on the cat’s tail. Agnes, waltzing. Alfie, at large."
  expect of_absentees(chains, :bobbin) == "Nobody."
  expect of_absentees(chains, :crumpet) == "Cecil and Cora, on the cat’s tail."
}

test "a mother counts as many as are found by following the grips from her tail" (
  moved: List<Pup>,
) {
  var chains = Chains()
  for pup in moved {
    _ = chains.sneeze(pup)
    chains.clamp(pup, if pup % 3 == 0 { :prop(:cats_tail) } else { :mother(:acorn) })
  }

  var found = 0
  var next = cast.all_pups.first_where(pup => chains.grip(pup) == :mother(:acorn))
  while next is some(ahead) {
    found += 1
    next = cast.all_pups.first_where(pup => chains.grip(pup) == :pup(ahead))
  }

  expect Tally.of(chains, :acorn).total() == found
}

fn blame(calamity: Calamity, pups: Size, mothers: List<Family>) -> Text {
  of_card(:blame(Team { calamity, pups, mothers })).together()
}

test blame {
  :shoe, 3, [:crumpet]          => "Three pups and Mrs. Crumpet pulled off the groom’s shoe."
  :lights, 6, []                => "Six pups put the lights out."
  :cat, 5, [:acorn]             => "Five pups and Mrs. Acorn woke the cat."
  :cake, 6, [:crumpet, :gusset] => "Six pups, Mrs. Crumpet and Mrs. Gusset brought down the cake."
}

test "a calamity's card gives any number of pups, and names just the mothers who pulled" {
  (pups, mother_count) = (each(2..=48), each(0..=12))
  words = blame(:cake, pups, Family.all[..mother_count])
  expect numbers_in(words) == [pups]
  expect Family.all.filter(family => words.contains(family.mother)) == Family.all[..mother_count]
}
