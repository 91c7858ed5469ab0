// A sheet's stripes, cut into small patches of one color. A patch is a rectangle of the flat cloth,
// in centimeters from its top left corner, so nothing that the cloth does can shift it.
import colors { Color }
import json { Json }

pub type Opaque = Color where it.alpha() == 255, "must be opaque"
pub type StripeWidth = Int where it >= 1

pub data Stripe { color: Opaque, width_cm: StripeWidth }
pub Stripe is Json

// They repeat from the left or the top edge. One stripe makes plain cloth.
pub type Stripes = List<Stripe> where it.size >= 1, "must have a stripe"

// A check has the stripes both ways, and mixes their colors where they cross.
pub type Weave = vertical | horizontal | check
pub Weave is Json

pub data Patch { left: Int, right: Int, top: Int, bottom: Int, color: Color }

// The color of each centimeter along one edge.
fn threads(stripes: Stripes, length: Size) -> List<Color> {
  var dyed = List<Color>()
  while dyed.size < length {
    for stripe in stripes {
      dyed.grow_by(min(stripe.width_cm, length - dyed.size), stripe.color)
    }
  }

  dyed
}

data Strip { from: Size, to: Size, color: Color }

// Gathers threads of one color into strips of at most `widest`.
fn strips(dyed: [Color], widest: Int) -> List<Strip> {
  // The strips run from edge to edge with no gap or overlap, and none crosses into another stripe.
  claim covers(result, dyed, dyed.size)

  var found = List<Strip>(), from: Size = 0
  for to in 1..dyed.size + 1 {
    if to == dyed.size or dyed[to] != dyed[from] or to - from >= widest {
      found.push(Strip { from, to, color: dyed[from] })
      from = to
    }
  }

  found
}

spec fn is_plain(dyed: [Color], from: Int, to: Int, color: Color) -> Bool {
  0 <= from < to <= dyed.size and every at in from..to { dyed[at] == color }
}

spec fn covers(found: [Strip], dyed: [Color], end: Int) -> Bool {
  (found.last()?.to else 0) == end and every at, strip in found {
    is_plain(dyed, strip.from, strip.to, strip.color)
      and strip.from == if at == 0 { 0 } else { found[at - 1].to }
  }
}

// Patches are small enough to shade smoothly. That's 4 cm, but a very small sheet may be seen from
// close by, and a very large one is seen from further off.
fn strips_along(stripes: Stripes, length: Size) -> List<Strip> {
  strips(threads(stripes, length), max(min(4, length.ceil_div(20)), length.ceil_div(60)))
}

fn blend(a: Color, b: Color) -> Color {
  colors.rgb(mean(a.red(), b.red()), mean(a.green(), b.green()), mean(a.blue(), b.blue()))
}

fn mean(a: u8, b: u8) -> u8 { u8((Int(a) + Int(b)) / 2) }

pub fn patches(stripes: Stripes, weave: Weave, width: Size, height: Size) -> List<Patch> {
  plain: Stripes = [stripes[0]]
  columns = strips_along(if weave is :horizontal { plain } else { stripes }, width)
  rows = strips_along(if weave is :vertical { plain } else { stripes }, height)
  rows.flat_map(row => columns.map(column => {
    color = match weave {
      :vertical => column.color
      :horizontal => row.color
      :check => blend(column.color, row.color)
    }

    Patch { left: column.from, right: column.to, top: row.from, bottom: row.to, color }
  }))
}
