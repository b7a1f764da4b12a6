// The scenes on the program, which are for the audience to arrange.
import ./cast { Family, Prop, Pup, family_of }
import ./chains { Chains }
import ./story { Story }

pub table Scene | title: Str             | task: Str {
  wrong_family  | "The Changeling"       | "Attach a pup to the wrong family."
  balloon       | "Up in the World"      | "Send a pup up on a balloon."
  shoelace      | "Tying the Knot"       | "Attach a pup to a shoelace."
  waltz         | "The First Waltz"      | "Help a chain of three or more find its own end."
  cat           | "A Real Tail"          | "Introduce a pup to the cat."
  streamer      | "The Paper Mother"     | "Attach a pup to a streamer."
  mouse         | "Modern Times"         | "Attach a pup to the clockwork mouse."
  ribbon        | "The Extra Bridesmaid" | "Attach a pup to the bride’s ribbon."
  conga         | "The Long Procession"  | "Make one chain of twelve pups."
  grand_waltz   | "The Society Ball"     | "Get three families into one waltz."
  pandemonium   | "Pandemonium"          | "Have all twelve mothers missing a pup at once."
  lost_shoe     | "Cinderella"           | "Get a pull of 5 on the groom’s shoelace."
  blackout      | "Dancing in the Dark"  | "Get a pull of 6 on the white streamer."
  stampede      | "The Great Chase"      | "Get a pull of 7 on the cat’s tail."
  fallen_cake   | "Let Them Eat Cake"    | "Get a pull of 10 on the tablecloth’s tassel."
}

pub fn Scene.is_happening(self, story: Story) -> Bool {
  chains = story.chains
  leads = chains.leads()
  match self {
    :wrong_family => leads.any(lead => lead is :mother(_) and has_stray(chains, chains.line(lead)))
    :balloon => is_held(chains, [:white_balloon, :striped_balloon])
    :shoelace => is_held(chains, [:grooms_lace, :uncles_lace])
    :waltz => leads.any(lead => lead is :waltz(_))
    :cat => is_held(chains, [:cats_tail])
    :streamer => is_held(chains, [:white_streamer, :silver_streamer])
    :mouse => is_held(chains, [:clockwork_mouse])
    :ribbon => is_held(chains, [:brides_ribbon])
    :conga => leads.any(lead => chains.line(lead).size >= 12)
    :grand_waltz => leads.any(lead => lead is :waltz(_) and family_count(chains.line(lead)) >= 3)
    :pandemonium => Family.all.all(family => has_stray(chains, family.litter()))
    :lost_shoe => story.calamities.is_running(:shoe)
    :blackout => story.calamities.is_running(:lights)
    :stampede => story.calamities.is_running(:cat)
    :fallen_cake => story.calamities.is_running(:cake)
  }
}

fn is_held(chains: Chains, props: [Prop]) -> Bool {
  props.any(prop => not chains.line(:prop(prop)).is_empty())
}

fn has_stray(chains: Chains, pups: [Pup]) -> Bool { pups.any(pup => not chains.is_home(pup)) }
fn family_count(pups: [Pup]) -> Size { Set.of(pups.map(family_of)).size }
