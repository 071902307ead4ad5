fn refusal(text: Str) -> Text? {
  _ = parse(text) catch problem { return problem.message() }
  none
}

test "a file may have comments, commas, percent signs and Windows line ends" {
  curve = parse("\u{feff}# plate, paper\r\n\r\n25\t38.257  # quarter tone\r\n50%, 68%\r\n100 100")
  expect [2500, 5000, 7500].map(plate => curve.printed(plate)) == [3826, 6800, 8400]
}

test "a comment doesn't hide the measurements after it in a file with old Mac line ends" {
  curve = parse("25 38  # quarter tone\r50 68\r75 88\r")
  expect [2500, 5000, 7500].map(plate => curve.printed(plate)) == [3800, 6800, 8800]
}

type LineEnd = Int where 0 <= it <= 2

// How a measurement's line is written.
data Layout { has_comma: Bool, has_comment: Bool, has_heading: Bool, end: LineEnd }

test "every measurement counts, and so does every line, whatever the layout" (
  layouts: [Layout; 4],
) {
  percents = [(10, 19), (25, 38), (50, 68), (75, 88)]
  var text = "", line_count = 0
  for i, layout in layouts {
    end = ["\n", "\r\n", "\r"][layout.end]
    separator = if layout.has_comma { ", " } else { "\t" }
    comment = if layout.has_comment { " # 1 2" } else { "" }
    if layout.has_heading { text.add("# patch {i}{end}") }
    text.add("{percents[i].0}{separator}{percents[i].1}{comment}{end}")
    line_count += if layout.has_heading { 2 } else { 1 }
  }

  curve = parse(text)
  for (plate, paper) in percents { expect curve.printed(plate * 100) == paper * 100 }
  expect parse(text + "oops") fails :bad_line(line_count + 1)
}

test "a line that isn't two percentages is refused by its number" {
  line = each("50", "50 60 70", "50 x", "-1 5", "50 100.001", "50 nan", "12,5 20,5", "50,")
  expect refusal("# press\n10 20\n{line}\n")
    == "line 3: expected two percentages from 0 to 100, as in 50 68"
}

test "an empty file and a file of fractions are refused" {
  expect refusal(each("", "# to do", "0 0\n0.5 0.68\n1 1"))
    == "it has no measurement above 1%: write percentages, as in 50 68"
}

test "a measurement that no curve fits is named" {
  expect refusal("40 60\n52.5 59") == "52.5% prints lighter than a smaller dot does"
  expect refusal("50 60\n50 61") == "50% has two different measurements"
  expect refusal("100 97") == "100% has to print as 100%"
}

// The percentage points that a press adds to a 50% dot. Below zero, it loses ink.
type Gain = Int where -25 <= it <= 25

test "a press's curve is accepted in percent, and refused in fractions or densities" (
  gain: Gain,
  is_skipped: [Bool; 9],
) {
  var percents = "", fractions = "", densities = ""
  for plate in 10..=90 by 10 {
    if is_skipped[plate / 10 - 1] and plate != 50 { continue }
    paper = F64(plate) + F64(gain * plate * (100 - plate)) / 2500.0
    percents.add("{plate} {paper}\n")
    fractions.add("{plate} {paper / 100.0}\n")
    densities.add("{plate} {-(1.0 - 0.98 * paper / 100.0).log10()}\n")
  }

  expect parse(percents).printed(5000) == 5000 + 100 * gain
  for text in [fractions, densities] {
    expect refusal(text) is some(message) and message.contains("percentages")
  }
}

fn too_light(patch: Str) -> Text { "{patch} measured under 5%: write percentages, as in 50 68" }

test "the smallest patch of 25% or more that measured under 5% is named" {
  expect refusal("25 0.38\n50 0.68\n75 0.88") == too_light("25%")
  expect refusal("75 1.1\n10 0.1\n37.5 0.4\n50 0.6") == too_light("37.5%")
  expect refusal("99.99 0") == too_light("99.99%")
}

test "a patch is rounded before it's found too light" {
  expect refusal(each("50 45\n25 4.99", "25 4.994", "24.996 0")) == too_light("25%")
  expect refusal(each("25 5", "25 4.996", "24.994 0")) is none
}

test "only a patch that was measured can be too light" {
  expect parse(each("24.99 0\n50 45", "90 5")).printed(2500) < 500
}

test "a curve with another fault is refused for that one" {
  expect refusal("25 0.38\n50 0.68\n100 1") == "100% has to print as 100%"
  expect refusal("25 0.38\n50 0.3") == "50% prints lighter than a smaller dot does"
  expect refusal("25 0.38\n50 0.6\n50 0.7") == "50% has two different measurements"
  expect refusal("25 0.38\n50") == "line 2: expected two percentages from 0 to 100, as in 50 68"
}
