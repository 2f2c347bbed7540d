// Chooses a click stop for an iris at the first lens.
import ./optics { Layout }
import ./spacers { multiple }
import ./surd { NonNegative, Positive, floor }
import ./whole_object

// The widest multiple of `click` at which the light from the whole object clears every rim, if
// there is one. The next multiple up may be nearer to the limit, but it's clipped.
pub fn setting_for(layout: Layout, field: NonNegative, click: Positive) -> Positive? {
  :widest_beam(widest, _) = whole_object.limit_of(layout, field) else return none
  Positive.of(multiple(floor(widest.over(click)), click))
}
