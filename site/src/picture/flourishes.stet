// The cartoonist's marks, which go over the top of the party: puffs, hearts and question marks.
import browser
import math { tau }
import /site/src/rules/cast { Pup, name_of }
import /site/src/stage/mother { Mother }
import /site/src/stage/party { Gag, GagKind, Party, gag_seconds }
import /site/src/stage/space { Point }
import ./camera { Dot, dot, project, scale_at }
import ./ink { Pen, disc, gray, outline, placed, stroke, wash }
import ./lettering
import ./shrew { Pose }

pub fn draw(pen: Pen, party: Party) {
  for mother in party.mothers { draw_mood(pen, party, mother) }
  for _, waltz in party.waltzes { draw_hearts(pen, above(waltz.middle, 50.0), 1.2, party.time) }
  for gag in party.gags { draw_gag(pen, gag) }
}

fn above(point: Point, height: F64) -> Dot { project(point + Point { y: height }) }

fn draw_mood(pen: Pen, party: Party, mother: Mother) {
  overhead = above(mother.body.middle(), 98.0)
  lettering.set_italic(pen, 52.0)
  match mother.mood {
    :puzzled => lettering.write(pen, "?", overhead)
    :counting => {
      lettering.write(pen, "?", overhead)
      lettering.set_italic(pen, 30.0)
      for (pup, number) in numbers_counted(party, mother) {
        lettering.write(pen, "{number}", above(party.pups[pup].middle(), 52.0))
      }
    }
    :fetching => lettering.write(pen, "!", overhead)
    :cuddling => draw_hearts(pen, above(mother.body.middle(), 60.0), 1.2, party.time)
    :strolling | :oblivious | :tugging(_) => return
  }
}

// A number pops up over each pup as she gets to it.
fn numbers_counted(party: Party, mother: Mother) -> List<(Pup, Int)> {
  line = party.story.chains.line(:mother(mother.family))
  so_far = (mother.mood_age / 1.2 * F64(line.size)).ceil().to_int_clamped(0, line.size)
  List.filled_by(so_far, index => (line[index], index + 1))
}

pub fn draw_hearts(pen: Pen, source: Dot, size: F64, time: F64) {
  for heart in 0..3 {
    age = (time * 0.7 + F64(heart) / 3.0).floor_mod(1.0)
    drift = dot(F64(heart - 1) * 22.0 * age + 4.0 * (age * 9.0).sin(), -52.0 * age)
    swell = 0.05 + (age * math.pi).sin()
    placed(
      pen,
      source + drift * size,
      size * swell,
      () => ink.shape(pen, ink.heart, gray(100), edge: 1.6),
    )
  }
}

// The noise, the size of its letters, and the size of its puffs.
table style_of(kind: GagKind) -> (Str, F64, F64) {
  :sneeze            => ("Atchoo!", 40.0, 1.0)
  :bite              => ("Chomp!", 28.0, 0.55)
  :pop               => ("Pop!", 28.0, 0.55)
  :calamity(:shoe)   => ("Yoink!", 76.0, 2.0)
  :calamity(:lights) => ("Pfft!", 76.0, 1.0)
  :calamity(:cat)    => ("MIAOW!", 76.0, 2.0)
  :calamity(:cake)   => ("Uh-oh!", 60.0, 1.0)
  :splat             => ("SPLAT!", 84.0, 3.0)
}

fn draw_gag(pen: Pen, gag: Gag) {
  age = gag.age / gag_seconds
  spread = 1.0 - (1.0 - age).powi(4)
  middle = above(gag.place, 18.0)
  (noise, size, puff_scale) = style_of(gag.kind)
  scale = scale_at(gag.place.z) * puff_scale
  for puff in 0..7 {
    angle = tau * F64(puff) / 7.0
    offset = dot(angle.cos(), angle.sin() * 0.7) * (8.0 + 46.0 * spread)
    disc(pen, middle + offset * scale, F64(9 + puff % 3 * 3) * (1.0 - age) * scale, gray(100))
    stroke(pen, 1.5, wash(0, 0.7 * (1.0 - age)))
  }

  lettering.set_italic(pen, size)
  placed(
    pen,
    middle - dot(0.0, 45.0 + 45.0 * spread),
    min(1.0, 5.05 - 5.0 * age),
    tilt: -0.12,
    () => { lettering.write(pen, noise, dot(0.0, 0.0)) },
  )
}

// Rings the link that would come apart, and names the pup that would let go.
pub fn draw_ring_and_name(pen: Pen, party: Party, pup: Pup) {
  nose = party.pups[pup].nose
  link = Pose.of(party.pups[pup]).at(0.0, 0.35)
  disc(pen, link, 8.0 + 14.0 * scale_at(nose.z), wash(100, 0.2))
  stroke(pen, 6.0, gray(outline))
  stroke(pen, 3.0, gray(100))
  lettering.set_italic(pen, 24.0)
  lettering.write(pen, name_of(pup), project(nose) + dot(0.0, 21.0))
}
