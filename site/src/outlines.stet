// The shape that each ornament's sheets are cut to. The spine runs down from the point (0, 0).
import ./ornaments { Ornament }

// `headroom` is the space above the paper for its trimmings. `radii` are measured from the spine,
// at even steps from the top to the foot.
pub data Outline { headroom: F64, height: F64, radii: [F64; 9] }

pub table outline_of(ornament: Ornament) -> Outline {
  :pineapple  => cut(210, 330, [52, 99, 123, 136, 141, 140, 131, 110, 62])
  :strawberry => cut(160, 340, [66, 143, 165, 163, 148, 125, 96, 62, 14])
  :lantern    => cut(120, 310, [62, 136, 172, 190, 195, 190, 172, 136, 62])
  :bell       => cut(150, 330, [24, 78, 98, 106, 113, 124, 143, 172, 190])
  :balloon    => cut(80, 370, [34, 128, 164, 175, 166, 141, 105, 66, 38])
  :queen      => cut(215, 350, [56, 112, 141, 157, 163, 162, 151, 125, 68])
}

fn cut(headroom: F64, height: F64, radii: [F64; 9]) -> Outline {
  Outline { headroom, height, radii }
}

// The radius at a `share` of the way down, on a Catmull-Rom curve through the radii.
pub fn Outline.radius(self, share: F64) -> F64 {
  last = @radii.size - 1
  i = (share * F64(last)).floor().to_int_clamped(0, last - 1)
  t = share * F64(last) - F64(i)
  (from, to) = (@radii[i], @radii[i + 1])
  rise = to - from

  // Steeper ends round off the shoulders.
  from_slope = if i == 0 { 1.7 * rise } else { (to - @radii[i - 1]) / 2.0 }
  to_slope = if i + 1 == last { 1.7 * rise } else { (@radii[i + 2] - from) / 2.0 }
  from + t * rise + t * (1.0 - t) * ((1.0 - t) * (from_slope - rise) + t * (rise - to_slope))
}

expect outline_of(:bell).radius(0.5) == 113.0 and outline_of(:bell).radius(1.0) == 190.0
