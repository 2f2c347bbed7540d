// The names, numbers and tables that several parts of the report write alike.
import unicode
import ../numerals { rounded, signed }
import ../optics { Layout, Lens }
import ../surd { Surd }

pub fn names(lenses: [Lens]) -> List<Text> { lenses.map(lens => lens.name) }

pub fn picked_names(layout: Layout, is_named: [Bool]) -> List<Text> {
  var named = List<Text>()
  for at, lens in layout.lenses {
    if is_named[at] { named.push(lens.name) }
  }

  named
}

pub fn gap_name(lens_names: [Text], gap: Size) -> Text {
  start = if gap == 0 { "object" } else { lens_names[gap - 1] }
  end = if gap == lens_names.size { "image" } else { lens_names[gap] }
  "{start} to {end}"
}

pub fn way_up(magnification: Surd) -> Str {
  if magnification.sign() > 0 { "upright" } else { "upside down" }
}

pub fn millimeters(length: Surd) -> Text { rounded(length, 3) }

pub fn percentage(share: Surd) -> Text { signed(share.times(Surd.of(100)), 4) }

pub fn indented_table(rows: [List<Text>], alignments: [unicode.Align]) -> Text {
  unicode.format_table(rows, alignments).lines().map(line => "  {line}\n").join("")
}
