// Decides which arrangements are shown.
import big { Integer }

// How many of the arrangements that were found are shown.
pub fn shown_count(found: Size, top: Integer?) -> Size {
  claim result == if top is some(most) { min(found, most.value()) } else { found }

  most = top else return found
  if most.compare(Integer.from_int(found)) >= 0 { return found }
  most.to_int() else panic("it's less than a list's size")
}
