// Each family wears its own hat to the wedding, which is how anyone can tell them apart.
import /site/src/rules/cast { Family }
import ./ink { Pen, Shade, gray }

// A hat is about 20 units wide, stands on the origin and faces right.
data Hat { crown: Str, shade: Shade, trim: Str, trim_shade: Shade }

fn hat(crown: Str, shade: Shade, trim: Str, trim_shade: Shade) -> Hat {
  Hat { crown, shade, trim, trim_shade }
}

// In order, these are an acorn cup, a cotton reel, a chef's hat, a crown, a plume, a bow, a paper
// boat, a fez, a bowler, a party hat, a thimble and a top hat.
fn hat_of(family: Family) -> Hat {
  match family {
    :acorn => hat("M-11 1Q-11-11-1-11L-2-17H2L2-11Q11-10 11 1Z", 66, "M-7-5l4 4l4-5l4 5l3-4", 15)
    :bobbin => hat("M-9 1V-3H-6V-14H-9V-18H9V-14H6V-3H9V1Z", 92, "M-6-5L6-7M-6-10L6-12", 15)
    :crumpet =>
      hat("M-7 1V-8C-17-10-12-21-5-18C-3-25 6-24 6-18C15-20 16-9 7-8V1Z", 100, "M-7-4H7", 50)
    :dimity => hat("M-8 1L-12-14L-5-7L0-18L5-7L12-14L8 1Z", 100, "M-4-3h.1M0-3h.1M4-3h.1", 5)
    :fennel => hat("M2 1C10-12 2-29-14-28C-13-18-10-6 2 1Z", 98, "M2 0Q0-14-9-23", 35)
    :gusset => hat("M0-5L-13-14Q-17-6-13 2ZM0-5L13-14Q17-6 13 2Z", 98, "M-10-6h.1M10-6h.1M0-6v2", 5)
    :haddock => hat("M-11 1L-16-8H-7L0-19L7-8H16L11 1Z", 96, "M-8-7H8", 30)
    :mallow => hat("M-9 1L-6-15H6L9 1Z", 28, "M0-15Q-11-17-12-4", 100)
    :nutmeg =>
      hat("M-14-2Q-11 0-9-2C-10-18 10-18 9-2Q11 0 14-2Q13 2 0 2Q-13 2-14-2Z", 10, "M-8-3H8", 80)
    :pickle => hat("M-8 1L-1-21A3 3 0 1 1 1-21L8 1Z", 98, "M-6-3L5-7M-4-10L3-13", 10)
    :thimble =>
      hat("M-9 1V-2H-8L-6-14Q0-21 6-14L8-2H9V1Z", 80, "M-3-6h.1M3-6h.1M0-9h.1M-3-12h.1M3-12h.1", 10)
    :winkle => hat("M-13 1V-2H-7L-9-21H9L7-2H13V1Z", 8, "M-6-5H6", 95)
  }
}

pub fn draw(pen: Pen, family: Family) {
  worn = hat_of(family)
  ink.shape(pen, worn.crown, gray(worn.shade), edge: 1.6)
  ink.lines(pen, worn.trim, 2.0, gray(worn.trim_shade))
}

pub table coat_of(family: Family) -> Shade {
  :winkle or :fennel or :gusset  => 20
  :acorn or :crumpet or :haddock => 32
  :bobbin or :pickle or :thimble => 46
  :nutmeg or :mallow             => 68
  :dimity                        => 90
}
