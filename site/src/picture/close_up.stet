// The little iris that opens on each reunion.
import browser
import /site/src/rules/cast { family_of }
import /site/src/rules/story { Reunion }
import /site/src/rules/wording
import /site/src/stage/space { ease }
import ./camera { Dot, dot }
import ./flourishes
import ./ink { Pen, disc, gray, placed, stroke, wash }
import ./lettering
import ./shrew { Looks, Pose }

const radius = 150.0

// Where each pup's nose goes, from the first, who gets the kiss, to the sixth.
const huddle = [
  dot(15.0, 74.0), dot(36.0, 16.0), dot(30.0, -44.0), dot(-8.0, 146.0), dot(90.0, 110.0),
  dot(-34.0, -66.0),
]

pub fn draw(pen: Pen, reunion: Reunion, progress: F64, middle: Dot, scale: F64, time: F64) {
  claim before draw_caption(_, caption) { caption == wording.of_reunion(reunion) }

  openness = ease(min(progress, 1.0 - progress) / 0.14)
  placed(pen, middle, scale, () => {
    disc(pen, dot(0.0, 0.0), (radius + 16.0) * openness, gray(0))
    stroke(pen, 14.0 * openness, wash(0, 0.4))

    pen.save()
    disc(pen, dot(0.0, 0.0), radius * openness, gray(36))
    pen.clip()
    ink.glow(pen, dot(0.0, 0.0), radius * 1.25, 1.0)
    draw_embrace(pen, reunion, progress, time)
    pen.restore()

    pen.global_alpha = openness
    draw_caption(pen, wording.of_reunion(reunion))
  })
}

fn draw_embrace(pen: Pen, reunion: Reunion, progress: F64, time: F64) {
  // It shows the right mother, with as many pups as came home.
  claim before shrew.draw(_, _, looks) { looks.family == family_of(reunion.pups[0]) }
  claim before shrew.draw(_, _, looks) { looks.is_mother == (shrew.draw.calls.size == 0) }
  claim if succeeds { shrew.draw.calls.size == 1 + reunion.pups.size }

  family = family_of(reunion.pups[0])
  has_met = progress > 0.3
  face = if has_met { shrew.Face.blissful } else { :calm }
  gap = 34.0 * (1.0 - ease(progress / 0.3))
  nuzzle = 2.5 * (time * 9.0).sin()

  shrew.draw(pen, profile(dot(-24.0 - gap, 112.0 - nuzzle), 215.0, 1.0), Looks {
    family,
    is_mother: true,
    face,
  })

  for index, _ in reverse reunion.pups {
    nose = huddle[index] + dot(gap, 2.5 * (time * 9.0 + F64(index)).sin())
    shrew.draw(pen, profile(nose, 106.0, -1.0), Looks { family, face })
  }

  if has_met { flourishes.draw_hearts(pen, dot(-6.0, 0.0), 2.1, time) }
}

fn profile(nose: Dot, size: F64, facing: F64) -> Pose {
  (back, up) = (dot(-size * facing, 0.0), dot(0.0, -size))
  Pose { nose, back, up, near: back * 0.1 - up * 0.3, size, frontal: 0.0, stride: 0.5 }
}

fn draw_caption(pen: Pen, caption: Str) {
  lettering.set_italic(pen, 24.0)
  rows = lettering.wrap(pen, caption, 350.0)
  pen.begin_path()
  pen.rect(-190, radius + 2.0, 380, F64(rows.size) * 28.0 + 18.0)
  pen.fill_style = gray(ink.outline)
  pen.fill()
  stroke(pen, 2.0, gray(92))
  lettering.write_rows(pen, rows, radius + 12.0, 28.0)
}

expect cast.Family.all.all(family => family.litter().size <= huddle.size)
