fn mm_of(text: Str) -> Mm? { CubeSize.read(text).map(size => size.mm()) }

test "a size runs from 5 mm to 100 mm, in either unit" {
  expect mm_of("5mm") == 5 and mm_of("100.0000mm") == 100
  expect mm_of("0.1969in") == 5.00126 and mm_of("3.937in") == 99.9998
  expect mm_of(each("4.9999mm", "100.0001mm", "0.1968in", "3.9371in", "4in", "0mm")) is none
  expect mm_of("{"9".repeat(each(4..30))}{each("mm", "in")}") is none
}

test "a size is a plain number with up to four decimals, and then its unit" {
  expect mm_of(each("0.75in", ".75in", "19.050mm", "019.05mm")) == 19.05
  expect mm_of(each("20", "2cm", "20MM", "20 mm", " 20mm", "mm", "20mmmm", "1inmm", "")) is none
  expect mm_of(each("+20mm", "-20mm", "2e1mm", "20.mm", "20,5mm", "20.0.0mm", "2_0mm")) is none
  expect mm_of(each("20.00001mm", "20.00000mm", ".in")) is none
}

test "lengths are exact, with no trailing zeros" {
  (text, count, length) = each(
    ("19.050mm", 3, "57.15"),
    ("100mm", 4, "400"),
    ("0.75in", 4, "3"),
    ("0.75in", 1, "0.75"),
    ("3.9369in", 123, "484.2387"),
  )
  expect CubeSize.read(text) is some(size) and size.times(count) == length
}
