// Makes up the text of meshes, most of them valid.
import random { Rng }
import ./bands { Bands }
import ./geometry { max_coordinate }

pub fn three_bands() -> Bands { Bands.of([0.1, 0.5, 2.0]) else panic("the limits rise") }

fn one_of<T: Copy>(choices: [T], edit rng: Rng) -> T { choices[rng.below(choices.size)] }

// Returns a grid of up to this many squares each way, with its corners first.
pub fn random_mesh(max_side: Int, edit rng: Rng) -> List<Text> {
  (columns, rows) = (2 + rng.below(max_side), 2 + rng.below(max_side))
  step = one_of([4, 2000, 2000, 30_000, max_coordinate / 100], edit rng)
  jitter = one_of([1, step / 3], edit rng)
  origin = one_of([0, -3 * step, 412_000_000, -max_coordinate], edit rng)

  // Some places have a second number, and the cells use either.
  copies = one_of([1, 1, 1, 2], edit rng)
  numbers = random_numbers(copies * columns * rows, edit rng)
  var lines = List<Text>()
  for place in 0..columns * rows {
    x = origin + place % columns * step + rng.below(jitter)
    y = origin + place / columns * step + rng.below(jitter)
    for number in numbers.chunk(place, copies) { lines.push("corner {number} {x} {y}") }
  }

  depths = ["0.000", "-0.250", "0.100", "0.499", "0.5", "1.250", "12.000", "2e0", "+.7"]
  (usual_depth, noise_percent) = (one_of(depths, edit rng), rng.below(101))
  var cells = List<Text>()
  for place in 0..columns * (rows - 1) {
    if place % columns == columns - 1 { continue }
    around = [place, place + 1, place + columns + 1, place + columns]
    diagonal = rng.below(2)
    for first in [diagonal, diagonal + 2] {
      var corners =
        List.filled_by(3, at => "{numbers[around[(first + at) % 4] * copies + rng.below(copies)]}")
      rng.shuffle(edit corners)
      depth = if rng.below(100) < noise_percent { one_of(depths, edit rng) } else { usual_depth }
      cells.push("cell {corners.join(" ")} {depth}")
    }
  }

  if rng.below(2) == 0 { rng.shuffle(edit cells) }
  lines + cells + ["end"]
}

fn random_numbers(count: Size, edit rng: Rng) -> List<Int> {
  first = one_of([0, 1, 1, 99_999_990, Int.max_value() / 2], edit rng)
  gap = one_of([1, 1, 1, 3, 1_000_000], edit rng)
  var numbers = List.filled_by(count, at => first + at * gap)
  in_order = one_of([count, count, rng.below(count)], edit rng)
  rng.shuffle(edit numbers[in_order..])
  numbers
}

// Makes one change, which may or may not leave the mesh valid.
pub fn disturb(edit lines: List<Text>, edit rng: Rng) {
  (at, other) = (rng.below(lines.size), rng.below(lines.size))
  numbers = lines.filter_map(line => line.strip_prefix("corner ")?.cut(' ').0.to_int())
  corners = List.filled_by(3, _ => "{one_of(numbers, edit rng)}").join(" ")
  match rng.below(7) {
    0 => _ = lines.remove(at)
    1 => lines.insert(at, lines[other])
    2 => lines.swap(at, other)
    3 => lines.insert(at, one_of(["", "# cell 1 2 3 4", "end", "cell 1 2"], edit rng))
    4 => lines[at] = lines[at].replace(" ", " \t") + one_of(["\r", " # 7"], edit rng)
    else => lines.insert(lines.size - 1, "cell {corners} 1.250")
  }
}

pub fn random_mesh_text(max_side: Int, edit rng: Rng) -> Text {
  var lines = random_mesh(max_side, edit rng)
  for _ in 0..one_of([0, 0, 1, 2], edit rng) { disturb(edit lines, edit rng) }
  lines.join("\n") + one_of(["", "\n", "\n\n# done\n"], edit rng)
}

// Returns a mesh that's valid but for its depths, and the first line that has one of 10^9 or more.
// They're all written in one form, so that only their digits tell the marks from the others.
pub fn mesh_with_marks(edit rng: Rng) -> (Text, Int?) {
  (sign, exponent) = one_of(
    [("", 0), ("", 0), ("+", 0), ("-", 0), ("", -2), ("", 7), ("-", 36), ("+", 999)],
    edit rng,
  )
  (whole, places) = (8 + rng.below(5), rng.below(4))
  most_digits = 9 + places - exponent  // Of a depth that's under the limit.

  var lines = random_mesh(9, edit rng), first_mark: Int? = none
  line_count = lines.size
  for at, edit line in lines {
    ["cell", a, b, c, _] = line.words().list() else continue
    is_long = rng.below(line_count) < 2
    digit_count = (most_digits + if is_long { 1 + rng.below(2) } else { -rng.below(2) }).clamp(
      Int(is_long),
      whole + places,
    )
    scale = Int(10).pow(digit_count)
    number = one_of([scale / 10, scale - 1, rng.below(scale)], edit rng)
    if sign != "-" and number > 0 and "{number}".size > most_digits {
      first_mark = first_mark else (at + 1)
    }

    digits = number.zero_pad(whole + places)
    fraction = if places > 0 { ".{digits[whole..]}" } else { "" }
    depth = "{sign}{digits[..whole]}{fraction}{if exponent != 0 { "e{exponent}" } else { "" }}"
    last = if rng.below(4) == 0 { a } else { c }  // Then it has no area.
    line = "cell {a} {b} {last} {depth}"
  }

  (lines.join("\n"), first_mark)
}
