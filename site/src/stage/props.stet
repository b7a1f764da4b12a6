// The things that resemble tails. Each is a cord that's tied to something, and trails on the floor.
import /site/src/rules/cast { Prop }
import ./body { Body }
import ./cat { Cat }
import ./dancers { Dancer, Guest }
import ./shoes { eyelet_height }
import ./space { Point, bearing }

// The tassel's cord runs from here to the front of the floor, where no dancer can hide it.
const cloth_corner = Point { x: -920.0, y: 160.0, z: 1500.0 }

const sleeping_tail = Cat.at(none).tail

const piece_count = 10

pub data Cord {
  prop: Prop,
  pieces: List<Body>,
  // How far a balloon has risen.
  lift: F64 = 0.0,
  // How far a calamity has carried its knot.
  shift: Point = Point {},
  // Below 1, it's going so fast that it and its chain stream through the air.
  weight: F64 = 1.0,
}

table length_of(prop: Prop) -> F64 {
  :grooms_lace or :uncles_lace       => 290.0
  :brides_ribbon                     => 600.0
  :white_streamer                    => 900.0
  :silver_streamer                   => 300.0
  :white_balloon or :striped_balloon => 250.0
  :clockwork_mouse                   => 80.0
  :cats_tail                         => 470.0
  :tassel                            => 1425.0
}

pub fn Cord.new(prop: Prop, dancers: [Dancer]) -> Cord {
  piece = Body(knot_of(prop, dancers, 0.0), Point { x: 1.0 }, length_of(prop) / F64(piece_count))
  var cord = Cord { prop, pieces: List.filled(piece_count, piece) }

  // It falls into place before the film starts.
  for _ in 0..150 { cord.swing(dancers, 0.0, 0.025) }
  cord
}

pub fn Cord.knot(self) -> Point { @pieces[0].nose }
pub fn Cord.tip(self) -> Point { @pieces[piece_count - 1].rump }
pub fn is_balloon(prop: Prop) -> Bool { prop is :white_balloon | :striped_balloon }

pub fn Cord.swing(edit self, dancers: [Dancer], time: F64, seconds: F64) {
  var tied_to = @tied_at(dancers, time)
  for index in 0..piece_count {
    @pieces[index].pull_to(
      tied_to,
      seconds,
      shove: draught(@prop, index, time) * seconds,
      weight: @weight,
    )
    tied_to = @pieces[index].rump
  }
}

// A lace stretches when its shoe rises for a shrew, so that the pups on it aren't yanked.
pub fn Cord.stay_tied(edit self, dancers: [Dancer], time: F64) {
  @pieces[0].nose = @tied_at(dancers, time)
}

fn Cord.tied_at(self, dancers: [Dancer], time: F64) -> Point {
  knot_of(@prop, dancers, time) + Point { y: @lift } + @shift
}

pub fn Cord.follow_cat(edit self, cat: Cat) {
  @shift = cat.tail - sleeping_tail
  @weight = if cat.is_up { 0.15 } else { 1.0 }
}

// A balloon rises to show off its passengers, whatever physics says, and sinks when it has none.
pub fn Cord.float(edit self, passengers: Size, seconds: F64) {
  if not is_balloon(@prop) { return }
  wanted = if passengers == 0 { 0.0 } else { min(190.0 + 30.0 * F64(passengers), 310.0) }
  @lift += (wanted - @lift).clamp(-130.0 * seconds, 85.0 * seconds)
}

fn knot_of(prop: Prop, dancers: [Dancer], time: F64) -> Point {
  match prop {
    :grooms_lace => eyelet(dancers[Int(Guest.groom)])
    :uncles_lace => eyelet(dancers[Int(Guest.uncle)])
    :brides_ribbon => dancers[Int(Guest.bride)].hem() + Point { x: 190.0, y: 20.0, z: -50.0 }
    :white_streamer => Point { x: 480.0, y: 800.0, z: 130.0 } + bearing(time * 0.5) * 110.0
    :silver_streamer => Point { x: -300.0, z: 70.0 } + wander(time * 0.16 + 0.3, 170.0, 60.0)
    :white_balloon => Point { x: -490.0, y: 205.0, z: 195.0 } + wander(time * 0.21, 90.0, 35.0)
    :striped_balloon => Point { x: 380.0, y: 205.0, z: 145.0 } + wander(time * 0.17, 90.0, 35.0)
    :clockwork_mouse => Point { y: 18.0, z: 220.0 } + wander(time * 0.23, 500.0, 140.0)
    :cats_tail => sleeping_tail
    :tassel => cloth_corner
  }
}

fn eyelet(dancer: Dancer) -> Point { dancer.shoes[0].place + Point { y: eyelet_height, z: -8.0 } }

// Goes round a figure of eight.
fn wander(angle: F64, across: F64, deep: F64) -> Point {
  Point { x: across * angle.sin(), z: deep * (angle * 2.0).sin() }
}

// What stirs a cord. It keeps the laces out from under the shoes, where they can be seen.
fn draught(prop: Prop, piece: Int, time: F64) -> Point {
  wave = (time * 1.4 - F64(piece) * 0.6).sin()
  match prop {
    :cats_tail => bearing(wave - 1.2) * 130.0
    :tassel => bearing((F64(piece) * 1.2).sin() * 0.3 + wave * 0.02 - 1.135) * 600.0
    :grooms_lace | :uncles_lace | :brides_ribbon => bearing(wave * 1.3 - 1.4) * 70.0
    else => bearing(wave * 1.5 + 3.1) * 18.0
  }
}
