const sheet: Str = embed "shades.css"

// A band's relative luminance, as the web's accessibility guidelines define it.
fn luminance(band: Int) -> F64 {
  code = sheet.cut_text(".band-{band} \{ --shade: #").1 else panic("band {band} has no color")
  [red, green, blue] = [0, 2, 4].map(at => {
    level = F64(code[at..at + 2].parse_digits(16) else panic("a color is in hex")) / 255.0
    if level <= 0.04045 { level / 12.92 } else { ((level + 0.055) / 1.055).pow(2.4) }
  }) else panic("a color has three parts")

  0.2126 * red + 0.7152 * green + 0.0722 * blue
}

test "each band is darker than the last, and the contrast at the budget is at least two to one" {
  for band in 1..cost_bands { expect luminance(band) < luminance(band - 1) }
  expect luminance(bright_bands - 1) + 0.05 >= 2.0 * (luminance(bright_bands) + 0.05)
}
