// The colors of the map. A test can only read a canvas's pixels, so these look in the style sheet.
import codec
import test_tabs { TestColor, css }
import ./helpers/visits { Visit, is_green }
import ./report { Foliage }

with test_tabs

const styles: Str = embed "../style.css"

// The color that the last of these classes to set a property gives it.
fn styled(classes: Str, property: Str) -> TestColor {
  var color: TestColor? = none
  for line in styles.lines() {
    if not classes.split(' ').list().any(class => line.starts_with(".{class} ")) { continue }
    (_, some(value)) = line.cut_text(" {property}: #") else continue
    some([r, g, b]) = codec.from_hex(value.first_bytes(6)) else panic("that isn't a color")
    color = TestColor { r, g, b }
  }

  color else panic("those classes have no such color")
}

// `x` is the middle of a stretch, in meters.
fn canopy_at(visit: Visit, x: Int) -> TestColor {
  styled(visit.tab.attribute(css(".canopy[x1='{x * 100}']"), "class") else "", "stroke")
}

fn is_gold(color: TestColor) -> Bool { color.r > color.g + 30 and color.g > color.b + 80 }

fn is_gray(color: TestColor) -> Bool {
  (color.r - color.g).abs() < 15 and (color.g - color.b).abs() < 15
}

test "the map shows limbs with no pillar as gold and then as gray, and the rest as green" {
  set_time_limit(10m)
  var visit = Visit()
  visit.pass(40)
  visit.click_at(3, 0)
  visit.pass(58)
  expect visit.figure("Year") == "50" and is_green(canopy_at(visit, -6))
  green = visit.tab.attribute(css(".canopy[x1='-600']"), "class") else ""
  expect visit.tab.count(css("[class='{green}']")) == visit.tab.count(css(".canopy"))

  visit.pass(60)
  expect visit.figure("Year") == "80"
  expect is_gold(canopy_at(visit, -6)) and is_green(canopy_at(visit, 9))

  visit.pass(58)
  expect visit.figure("Year") == "109"
  expect is_gray(canopy_at(visit, -6)) and is_green(canopy_at(visit, 9))
}

fn brightness(color: TestColor) -> Int { (color.r * 3 + color.g * 6 + color.b) / 10 }

test "a waiting tip is much lighter than any canopy, and its rim is much darker" {
  canopy = brightness(styled(each(Foliage.all).name, "stroke"))
  expect brightness(styled("waiting", "fill")) > canopy + 60
  expect brightness(styled("waiting", "stroke")) < canopy - 60
}
