// A sheet's stripes, cut into small patches of one color. A patch is a rectangle of the flat cloth,
// in centimeters from its top left corner, so nothing that the cloth does can shift it.
import colors { Color }
import json { Json }

pub type Opaque = Color where it.alpha() == 255, "must be opaque"
pub type StripeWidth = Int where it >= 1

pub data Stripe { color: Opaque, width_cm: StripeWidth }
pub Stripe is Json

// They repeat from the left or the top edge. One stripe makes plain cloth.
pub type Stripes = List<Stripe> where it.size >= 1, "must have a stripe"

// A check has the stripes both ways, and mixes their colors where they cross.
pub type Weave = vertical | horizontal | check
pub Weave is Json

pub data Patch { left: Int, right: Int, top: Int, bottom: Int, color: Color }

// The color that's `distance` past the start of stripe `first`, found by counting the stripes off.
spec fn dye_at(stripes: Stripes, first: Int, distance: Int) -> Color {
  decreases max(distance, 0)

  at = if 0 <= first < stripes.size { first } else { 0 }
  if distance < stripes[at].width_cm { return stripes[at].color }
  dye_at(stripes, at + 1, distance - stripes[at].width_cm)
}

// Stripe `next` begins at `from`, unless the cloth has ended.
spec fn begins_at(stripes: Stripes, next: Int, from: Int, length: Int) -> Bool {
  every x in from..length { dye_at(stripes, 0, x) == dye_at(stripes, next, x - from) }
}

// The color of each centimeter along one edge.
fn threads(stripes: Stripes, length: Size) -> List<Color> {
  claim result.size == length and every x, color in result { color == dye_at(stripes, 0, x) }

  var dyed = List<Color>()
  while dyed.size < length {
    for at, stripe in stripes {
      invariant begins_at(stripes, at, dyed.size, length)

      dyed.grow_by(min(stripe.width_cm, length - dyed.size), stripe.color)
    }
  }

  dyed
}

data Strip { from: Size, to: Size, color: Color }

// Gathers threads of one color into strips of at most `widest`, none of which spans a crease.
fn strips(dyed: [Color], widest: Int, creases: [Int]) -> List<Strip> {
  // The strips run from edge to edge with no gap or overlap, and none crosses into another stripe.
  claim covers(result, dyed, dyed.size)
  claim every x in 0..dyed.size { has_strip_at(result, x) }

  var found = List<Strip>(), from: Size = 0
  for to in 1..dyed.size + 1 {
    if to == dyed.size or dyed[to] != dyed[from] or to - from >= widest or creases.has(to) {
      found.push(Strip { from, to, color: dyed[from] })
      from = to
    }
  }

  found
}

spec fn has_strip_at(found: [Strip], x: Int) -> Bool {
  any strip in found { strip.from <= x < strip.to }
}

spec fn is_plain(dyed: [Color], from: Int, to: Int, color: Color) -> Bool {
  0 <= from < to <= dyed.size and every at in from..to { dyed[at] == color }
}

spec fn covers(found: [Strip], dyed: [Color], end: Int) -> Bool {
  (found.last()?.to else 0) == end and every at, strip in found {
    is_plain(dyed, strip.from, strip.to, strip.color)
      and strip.from == if at == 0 { 0 } else { found[at - 1].to }
  }
}

spec fn is_dyed(stripes: Stripes, from: Int, to: Int, color: Color) -> Bool {
  every x in from..to { dye_at(stripes, 0, x) == color }
}

// Patches are small enough to shade smoothly. That's 4 cm, but a very small sheet may be seen from
// close by, and a very large one is seen from further off.
fn strips_along(stripes: Stripes, length: Size, creases: [Int]) -> List<Strip> {
  claim every x in 0..length { has_strip_at(result, x) }
  claim every strip in result {
    strip.from < strip.to <= length and is_dyed(stripes, strip.from, strip.to, strip.color)
  }

  strips(threads(stripes, length), max(min(4, length.ceil_div(20)), length.ceil_div(60)), creases)
}

fn blend(a: Color, b: Color) -> Color {
  colors.rgb(mean(a.red(), b.red()), mean(a.green(), b.green()), mean(a.blue(), b.blue()))
}

fn mean(a: u8, b: u8) -> u8 { u8((Int(a) + Int(b)) / 2) }

fn crossing(column: Strip, row: Strip, weave: Weave) -> Patch {
  color = match weave {
    :vertical => column.color
    :horizontal => row.color
    :check => blend(column.color, row.color)
  }

  Patch { left: column.from, right: column.to, top: row.from, bottom: row.to, color }
}

// Each patch is on the cloth, and has the color that was asked for at each of its centimeters.
pub spec fn is_woven(
  found: [Patch],
  stripes: Stripes,
  weave: Weave,
  width: Int,
  height: Int,
) -> Bool {
  every patch in found {
    0 <= patch.left < patch.right <= width
      and 0 <= patch.top < patch.bottom <= height
      and match weave {
        :vertical => is_dyed(stripes, patch.left, patch.right, patch.color)
        :horizontal => is_dyed(stripes, patch.top, patch.bottom, patch.color)
        :check => every x in patch.left..patch.right {
          every y in patch.top..patch.bottom {
            patch.color == blend(dye_at(stripes, 0, x), dye_at(stripes, 0, y))
          }
        }
      }
  }
}

pub spec fn has_no_holes(found: [Patch], width: Int, height: Int) -> Bool {
  every x in 0..width {
    every y in 0..height {
      any patch in found {
        patch.left <= x < patch.right and patch.top <= y < patch.bottom
      }
    }
  }
}

// A patch is drawn with straight edges, so the cloth is also cut at `creases`: the distances from
// its left edge at which it can be pinched.
pub fn patches(
  stripes: Stripes,
  weave: Weave,
  width: Size,
  height: Size,
  creases: [Int] = [],
) -> List<Patch> {
  claim is_woven(result, stripes, weave, width, height)
  claim has_no_holes(result, width, height)

  plain: Stripes = [stripes[0]]
  columns = strips_along(if weave is :horizontal { plain } else { stripes }, width, creases)
  rows = strips_along(if weave is :vertical { plain } else { stripes }, height, [])
  found = rows.flat_map(row => columns.map(column => crossing(column, row, weave)))
  prove every row in rows {
    every column in columns { found.has(crossing(column, row, weave)) }
  }

  found
}
