import random { Rng }
import ./mesh_lines { parse_lines }

fn read_lines(text: [u8]) -> List<Line> {
  var reader = LineReader(), lines = List<Line>()
  reader.scan(text, piece => match piece {
    :corners(run) => for row in run.rows { lines.push(:corner(row[0], run.point(row))) }
    :cells(run) => for at in 0..run.rows.size {
      lines.push(if run.cell(at) is some(cell) { :cell(cell) } else { :malformed(:no_data) })
    }
    :line(line) => lines.push(line)
  })

  lines
}

// Returns a line with a 0 wherever any digit may go.
fn random_form(edit rng: Rng) -> Text {
  is_cell = rng.below(2) == 0
  var form: Text = ["", "", " "][rng.below(3)] + if is_cell { "cell" } else { "corner" }
  for field in 0..if is_cell { 4 } else { 3 } {
    form.add([" ", " ", " ", "\t", "  "][rng.below(5)])
    if field == 3 or rng.below(8) == 0 { form.add(["", "-", "+"][rng.below(3)]) }
    form.add("0".repeat(1 + rng.below([3, 10, 17][rng.below(3)])))
    if field == 3 {
      form.add(["", ".", ".000", ".000000000", ".000000000000", "e0", ".0E-0"][rng.below(7)])
    }
  }

  form + ["", "", "", "\r", " ", " # 00"][rng.below(6)]
}

// Fills in the form, and sometimes changes one byte to another that could be mistaken for it.
fn random_line(form: Str, edit rng: Rng) -> List<u8> {
  var line = form.bytes.map(byte => if byte == '0' { '0' + u8(rng.below(10)) } else { byte })
  if rng.below(8) == 0 { line[rng.below(line.size)] = "/:. \n#-+e1"[rng.below(10)] }
  line + ['\n']
}

test "layouts read what the scanner does" (seed: u64) {
  var rng = random.new(seed), text = List<u8>()
  forms = List.filled_by(4, _ => random_form(edit rng))
  for _ in 0..12 {
    form = forms[rng.below(forms.size)]
    for _ in 0..rng.below(6) { text.extend(random_line(form, edit rng)) }
  }

  expect read_lines(text) == parse_lines(text)
}

test "ordinary lines are read by their layout, in runs of any length" {
  line = each(
    "corner 1234567 412000000 -5600000000\n",
    "cell 12345678 12345679 2345680 0.125\r\n",
    "cell 1 2 3 -.5\n",
  )
  text = line.repeat(max_run + 20)
  var rows = List<Fields>.filled(max_run, [0; 4])
  layout = layout_of(text) else panic("the line has a layout")
  expect read_run(text, layout, edit rows) == max_run
  expect read_lines(text) == parse_lines(text)
}

test "a coordinate at its limit is still checked" {
  text = "corner 1 99999999999999 0\ncorner 1 100000000000000 0\ncorner 1 100000000000001 0\n"
  expect read_lines(text.repeat(3)) == parse_lines(text.repeat(3))
}

test "every byte at every place of a line is read as the scanner reads it" {
  line = each("corner 107 -4120 +56\n", "cell 12 0345 6 -7.890\r\n")
  at = each(0..line.size)
  var text = copy line.bytes
  for byte in 0..256 {
    text.extend(line.bytes[..at] + [u8(byte)] + line.bytes[at + 1..] + line.bytes)
  }

  expect read_lines(text) == parse_lines(text)
}

test "fields of every length keep each digit in its place, wherever the point is" {
  size = each(1..18)
  var text = ""
  for digits in ["12345678912345678", "99999999999999999", "30000000000000001"] {
    number = digits[..size]
    text.add(
      "corner {number} 1 2\ncorner 1 -{number} {number}\ncell {number} 2 {number} 3\n".repeat(2)
    )
    for point in 0..=size {
      text.add("cell 1 {number} 3 {number[..point]}.{number[point..]}\n".repeat(2))
    }
  }

  expect read_lines(text) == parse_lines(text)
}

test "the vector code reads ordinary lines itself, even where their layouts take turns" {
  text = "cell 10 11 12 0.250\ncell 10 11 12 -0.250\ncell 9 10 11 12.000\n".repeat(10)
  var reader = LineReader(), in_runs = 0
  reader.scan(text + "#".repeat(width), piece => if piece is :cells(run) {
    in_runs += run.rows.size
  })

  expect in_runs == 30
}
