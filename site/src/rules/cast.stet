// Who is at the wedding, and what else there is to hold on to.

pub const pup_count = 48

pub type Pup = Int where 0 <= it < pup_count

// A pup's name has the same initial as its mother's, so that a stranger is easy to spot.
pub table Family | mother: Str     | pup_names: Str {
  acorn          | "Mrs. Acorn"    | "Ada Alfie Agnes Archie Amos"
  bobbin         | "Mrs. Bobbin"   | "Bertie Bea Basil Bunty"
  crumpet        | "Mrs. Crumpet"  | "Clara Cecil Cora"
  dimity         | "Lady Dimity"   | "Dot Digby Daisy Duncan"
  fennel         | "Mrs. Fennel"   | "Flo Felix Fern Freddie Fay Fitz"
  gusset         | "Mrs. Gusset"   | "Gus Gertie Giles"
  haddock        | "Mrs. Haddock"  | "Hattie Horace Hilda Hugh"
  mallow         | "Madame Mallow" | "Mabel Monty Midge Milo Maud"
  nutmeg         | "Mrs. Nutmeg"   | "Ned Nell Norris"
  pickle         | "Mrs. Pickle"   | "Pip Pearl Percy Posy"
  thimble        | "Mrs. Thimble"  | "Tilly Tom Tuppence"
  winkle         | "Widow Winkle"  | "Wilf Winnie Walter Wren"
}

// The things that resemble a tail, to a shrew.
pub table Prop    | title: Str {
  grooms_lace     | "the groom’s shoelace"
  uncles_lace     | "the uncle’s shoelace"
  brides_ribbon   | "the bride’s ribbon"
  white_streamer  | "the white streamer"
  silver_streamer | "the silver streamer"
  white_balloon   | "the white balloon"
  striped_balloon | "the striped balloon"
  clockwork_mouse | "the clockwork mouse"
  cats_tail       | "the cat’s tail"
  tassel          | "the tablecloth’s tassel"
}

data Birth { name: Text, family: Family }

const births = list_births()

pub const all_pups: List<Pup> = List.filled_by(pup_count, pup => pup)

fn list_births() -> List<Birth> {
  var found = List<Birth>()
  for family in Family.all {
    for name in family.pup_names.split(' ') { found.push(Birth { name, family }) }
  }

  found
}

pub fn name_of(pup: Pup) -> Str { births[pup].name }
pub fn family_of(pup: Pup) -> Family { births[pup].family }
pub fn Family.litter(self) -> List<Pup> { all_pups.filter(pup => family_of(pup) == self) }

expect births.size == pup_count and Family.all.size == 12
expect Set.of(births.map(birth => birth.name)).size == pup_count
expect Family.bobbin.litter() == [5, 6, 7, 8] and name_of(6) == "Bea"

test "a pup's name has the initial of the mother that it's given" {
  pup = each(all_pups)
  family = family_of(pup)
  expect family.mother.lower_ascii().ends_with(" {family.name}")
  expect name_of(pup).lower_ascii()[0] == family.name[0]
}
