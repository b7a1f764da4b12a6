// Everyone at the party, and how they move from one moment to the next.
import random { Rng }
import /site/src/rules/calamities { Calamity }
import /site/src/rules/cards { Tally }
import /site/src/rules/cast { Family, Prop, Pup, all_pups, family_of }
import /site/src/rules/chains { Grip, Lead }
import /site/src/rules/moves { nobody_leaves_home }
import /site/src/rules/story { Story }
import ./body { Body, mother_length, pup_length }
import ./cake { Cake }
import ./cat { Cat }
import ./dancers { DanceClock, Dancer, Guest }
import ./director { Director }
import ./feathers
import ./fright
import ./groom
import ./mother { Mother }
import ./props { Cord }
import ./pulling
import ./rescue
import ./shoes { Shoe, dodge, spares }
import ./space { Point }
import ./strays { Search }
import ./waltzes { Waltz }

const longest_step = 0.025

// A pup that has just taken a new grip catches up with it at this speed.
const scamper_speed = 640.0

// Something that has just happened, which gets a flourish and a note on the piano.
pub type GagKind = sneeze | bite | pop | calamity(Calamity) | splat
pub data Gag { kind: GagKind, place: Point, age: F64 = 0.0 }

pub const gag_seconds = 0.9

pub data Party {
  story: Story,
  // These are in the order of `Family.all`, `all_pups`, `Prop.all` and `Guest.all`.
  mothers: List<Mother>,
  pups: List<Body>,
  cords: List<Cord>,
  dancers: List<Dancer>,
  rng: Rng,
  time: F64 = 0.0,
  dance_clock: DanceClock = DanceClock {},
  cat: Cat = Cat.at(none),
  cake: Cake = Cake {},
  // How near each calamity's prop looks to giving way, from 0 to 1, in the order of `Calamity.all`.
  strains: [F64; 4] = [0.0; 4],
  searches: Map<Lead, Search> = Map(),
  waltzes: Map<Lead, Waltz> = Map(),
  gags: List<Gag> = [],
  // How many gags there have ever been.
  gag_count: Int = 0,
  director: Director = Director {},
}

// Where each mother is in the opening shot, and whether she faces left or right.
table opening_mark(family: Family) -> (F64, F64, F64) {
  :acorn   => (-90.0, 15.0, 1.0)
  :bobbin  => (190.0, 55.0, -1.0)
  :crumpet => (-480.0, 115.0, -1.0)
  :dimity  => (130.0, 160.0, 1.0)
  :fennel  => (290.0, 220.0, -1.0)
  :gusset  => (-450.0, 290.0, 1.0)
  :haddock => (-290.0, 250.0, -1.0)
  :mallow  => (560.0, 420.0, 1.0)
  :nutmeg  => (-760.0, 500.0, -1.0)
  :pickle  => (600.0, 600.0, -1.0)
  :thimble => (480.0, 730.0, 1.0)
  :winkle  => (-660.0, 830.0, 1.0)
}

pub fn Party.new(seed: Int) -> Party {
  story = Story()
  mothers = Family.all.map(family => {
    (x, z, facing) = opening_mark(family)
    body = Body(Point { x, z }, Point { x: facing }, mother_length)
    goal = Point { x: facing * (space.half_width(z) - 40.0), z }
    Mother {
      family,
      body,
      course: body.heading.angle(),
      goal,
      lane: z,
      load: Tally.of(story.chains, family),
    }
  })

  pups = all_pups.map(pup => {
    ahead = mothers[Int(family_of(pup))].body
    gap = pup_length * F64(story.chains.place(pup).index)
    Body(ahead.rump - ahead.heading * gap, ahead.heading, pup_length)
  })

  dancers = dancers_at(0.0)
  cords = Prop.all.map(prop => Cord(prop, dancers))
  Party { story, mothers, pups, cords, dancers, rng: random.new(seed) }
}

fn dancers_at(time: F64) -> List<Dancer> { Guest.all.map(guest => Dancer.at(guest, time)) }

pub fn Party.advance(edit self, seconds: F64) {
  // Only the audience can part a pup from its mother.
  claim nobody_leaves_home(old @story.chains, @story.chains)

  steps = (seconds / longest_step).ceil().to_int_clamped(0)
  for _ in 0..steps { @step(seconds / F64(steps)) }
}

fn Party.step(edit self, seconds: F64) {
  claim nobody_leaves_home(old @story.chains, @story.chains)
  claim is_nobody_underfoot(self)
  claim director.is_every_scene_ticked(self)

  pulling.step(edit self, seconds)
  @time += seconds
  @move_cat()
  @dance(seconds)
  feet = @feet()
  for edit gag in @gags { gag.age += seconds }
  @gags.retain(gag => gag.age < gag_seconds)

  @move_cake()
  @move_props(seconds)
  for family in Family.all { rescue.step(edit self, family, feet, seconds) }
  strays.step(edit self, seconds)
  rescue.note_arrivals(edit self)
  waltzes.step(edit self, feet, seconds)
  for lead in @story.chains.leads() { @trail(lead, feet, seconds) }
  director.step(edit self, seconds)

  // This comes after every shrew has moved, so that none can get under a shoe once it has looked.
  @mind_the_shrews()
  @retie_cords()
}

// Her tail goes with her now, so that it swings from where she has got to in this step.
fn Party.move_cat(edit self) {
  @cat = Cat.at(@story.calamities.age(:cat))
  @cords[Int(Prop.cats_tail)].follow_cat(@cat)
}

fn Party.dance(edit self, seconds: F64) {
  @dance_clock.catch_up(@time, seconds, @story.calamities.is_any_running())
  @dancers = dancers_at(@dance_clock.time)
  mark = copy @dancers[Int(Guest.groom)].shoes[0].place
  for edit dancer in @dancers { fright.react(edit dancer, @story.calamities, @cat, @time) }
  if @story.calamities.age(:shoe) is some(age) {
    groom.lose_shoe(edit @dancers[Int(Guest.groom)], mark, age)
  }
}

fn Party.move_cake(edit self) {
  was_whole = @cake.since_crash is none
  @cake = Cake.at(@story.calamities.age(:cake), @strain(:cake), @time)
  @cords[Int(Prop.tassel)].shift = @cake.corner_shift()
  if was_whole and @cake.since_crash is not none { @add_gag(:splat, @cake.place) }
}

fn Party.move_props(edit self, seconds: F64) {
  for prop in Prop.all {
    is_kept_down = rescue.is_hauled(self, prop) or feathers.targets(self).has(:prop(prop))
    passengers = if is_kept_down { 0 } else { @story.chains.line(:prop(prop)).size }
    @cords[Int(prop)].float(passengers, seconds)
    @cords[Int(prop)].swing(@dancers, @time, seconds)
  }
}

// A shoe or the cat may have risen for a shrew since the cords swung, and left a knot behind. So
// her tail has to follow her a second time.
fn Party.retie_cords(edit self) {
  @cords[Int(Prop.cats_tail)].follow_cat(@cat)
  for edit cord in @cords { cord.stay_tied(@dancers, @time) }
}

// Pulls each pup in a chain along behind whatever it's holding.
fn Party.trail(edit self, lead: Lead, feet: [Shoe], seconds: F64) {
  if lead is :waltz(_) { return }
  weight = if lead is :prop(prop) { @cords[Int(prop)].weight } else { 1.0 }
  for pup in @story.chains.line(lead) {
    grip = @point_of(@story.chains.grip(pup)) else continue
    edit body = @pups[pup]
    shove = dodge(feet, body.rump) * seconds
    body.pull_to(
      body.nose.toward(grip, scamper_speed * seconds),
      seconds,
      shove: shove,
      weight: weight,
    )
  }
}

pub fn Party.point_of(self, grip: Grip) -> Point? {
  match grip {
    :mother(family) => @mothers[Int(family)].body.rump
    :prop(prop) => @cords[Int(prop)].tip()
    :pup(pup) => @pups[pup].rump
    :nothing => none
  }
}

// Where the next pup to join this chain would take hold.
pub fn Party.end_of(self, lead: Lead) -> Point {
  @point_of(@story.chains.end_of(lead)) else panic("only a chain with an end can be joined")
}

pub fn Party.add_gag(edit self, kind: GagKind, place: Point) {
  @gags.push(Gag { kind, place })
  @gag_count += 1
}

pub fn Party.mother(self, family: Family) -> edit Mother { @mothers[Int(family)] }
pub fn Party.strain(self, calamity: Calamity) -> F64 { @strains[Int(calamity)] }
pub fn Party.bodies(self) -> List<Body> { @pups + @mothers.map(mother => mother.body) }

// Everything that's stepping about on the floor.
pub fn Party.feet(self) -> List<Shoe> {
  shoes = @dancers.flat_map(dancer => dancer.shoes)
  if @cat.is_up { shoes + [@cat.paws] } else { shoes }
}

fn Party.mind_the_shrews(edit self) {
  claim is_nobody_underfoot(self)

  shrews = @bodies().flat_map(body => [body.nose, body.middle(), body.rump])
  for index, edit dancer in @dancers {
    invariant every done in @dancers[..index] { all_spare(done.shoes, shrews) }

    for foot, edit shoe in dancer.shoes {
      invariant all_spare(dancer.shoes[..foot], shrews)

      shoe.mind(shrews)
    }
  }

  @cat.mind(shrews)
}

spec fn is_nobody_underfoot(party: Party) -> Bool {
  spares_everyone(party.cat.paws, party) and every dancer in party.dancers {
    every shoe in dancer.shoes { spares_everyone(shoe, party) }
  }
}

spec fn spares_everyone(shoe: Shoe, party: Party) -> Bool {
  every pup in party.pups { spares_body(shoe, pup) }
    and every mother in party.mothers { spares_body(shoe, mother.body) }
}

spec fn spares_body(shoe: Shoe, body: Body) -> Bool {
  spares(shoe, body.nose) and spares(shoe, body.middle()) and spares(shoe, body.rump)
}

spec fn all_spare(shoes: [Shoe], shrews: [Point]) -> Bool {
  every shoe in shoes {
    every shrew in shrews { spares(shoe, shrew) }
  }
}
