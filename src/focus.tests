import ./samples { number, stock, written }

fn described(height: Str, slope: Str, wanted: Str) -> Text {
  axial = Ray { height: number(height), slope: number(slope) }
  image = usable_image(axial, stock([50]), number(wanted)) else return "none"
  written([image.behind, image.magnification])
}

test "the image is where the axial ray meets the axis" {
  expect described("80", "-1/2", "-3") == "160, -2"
  expect described("-80", "4", "1") == "20, 0.25"
}

test "an image can't be used if it's at infinity, the wrong way up or virtual" {
  expect described("80", "0", each("1", "-1")) == "none"
  expect described("80", "-1/2", "2") == "none"
  expect described("-80", "-1/2", "-2") == "none"
}

test "a screen can go on the mount's face, and no nearer" {
  expect described("2.5", "-1", "-1") == "2.5, -1"
  expect described("2.4999", "-1", "-1") == "none"
}
