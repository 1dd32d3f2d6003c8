import system { FakeDisk }
import ./sketches { sketch }

with Fs, Disk, FileInfo, FileControl = FakeDisk.new()

fn decode(file: [u8]) -> Grid<Bool> {
  Fs.files["picture"] = copy file
  read_dark_pixels("picture") catch io.Error(e) { panic("{e}") }
}

fn sketch_of(file: [u8]) -> Text { sketch(decode(file)) }

fn binary(header: Str, body: [u8]) -> List<u8> { concat([header, body]) }

// One picture in every format, with nothing after its last pixel.
fn samples() -> List<List<u8>> {
  [
    binary("P1\n2 2\n10\n0 1", []),
    binary("P2\n2 2\n9\n4 5\n9 0", []),
    binary("P3\n2 2\n9\n9 0 0  0 9 0\n9 9 9  0 0 9", []),
    binary("P4\n2 2\n", [0b1011_1111, 0b0100_0000]),
    binary("P5\n2 2\n255\n", [127, 128, 255, 0]),
    binary("P5\n2 2\n256\n", [0, 127, 0, 128, 1, 0, 0, 1]),
    binary("P6\n2 2\n1\n", [1, 0, 0, 0, 1, 0, 1, 1, 1, 0, 0, 1]),
  ]
}

test "every format is read, whatever follows its last pixel" {
  expect sketch_of(concat([each(samples()), each("", "\n", "junk", " 99999 #", "\nP1 1 1 1")]))
    == "#. .#"
}

test "a picture that stops anywhere before its last pixel is cut short" {
  file = each(samples())
  for size in 1..file.size { expect decode(file[..size]) fails Flaw.cut_short }
}

test "a comment or any white space may come between numbers" {
  gap = each(" ", "\t", "\r\n", "\u{b}\u{c}", "# 7 7\n", "#\r", " # one\n# two\n\n")
  expect sketch_of(["P2", "2", "1", "0009", "4", "05"].join(gap)) == "#."
  expect sketch_of(["P1", "2", "1", "1", "0"].join(gap)) == "#."
}

test "a binary pixel may look like a space or a comment" {
  expect sketch_of("P5 4 1 255{each("\n", " ", "\r", "# last\n")}\n# \n") == "####"
  expect sketch_of("P4 8 2\n#\n") == "..#...## ....#.#."
}

test "exactly half the maximum is light, and nothing is rounded" {
  expect sketch_of("P2 3 1 1000  499 500 501") == "#.."
  expect sketch_of("P2 2 1 65535  32767 32768") == "#."
  expect sketch_of("P2 2 1 1  0 1") == "#."
  expect sketch_of("P3 3 1 1000  500 500 499  500 500 500  1000 0 1000") == "#.#"

  // These weigh 499.999, 500 and 500.001.
  expect sketch_of("P3 3 1 1000  900 251 733  900 298 491  900 231 836") == "#.."
}

test "each flaw is named" {
  huge = "9".repeat(40)
  for (file, flaw) in [
    ("", Flaw.not_a_picture),
    ("GIF89a", Flaw.not_a_picture),
    ("P7 1 1 1 1", Flaw.not_a_picture),
    ("P11 1 1", Flaw.not_a_picture),
    ("P1 -1 1 1", Flaw.not_a_number),
    ("P1 2x2 1111", Flaw.not_a_number),
    ("P2 2 1 9 1.5 2", Flaw.not_a_number),
    ("P5 1 1 255x", Flaw.not_a_number),
    ("P1 1 1 # 1", Flaw.cut_short),
    ("P1 0 5\n", Flaw.no_pixels),
    ("P1 {huge} 0\n", Flaw.no_pixels),
    ("P4 8193 8192\n", Flaw.too_many_pixels),
    ("P4 1 {huge}\n", Flaw.too_many_pixels),
    ("P4 {huge} {huge}\n", Flaw.too_many_pixels),
    ("P2 1 1 0 0", Flaw.bad_maximum),
    ("P2 1 1 65536 0", Flaw.bad_maximum),
    ("P1 2 1 12", Flaw.above_maximum(1)),
    ("P2 1 1 65535 {huge}", Flaw.above_maximum(65_535)),
    ("P3 1 1 9 0 0 10", Flaw.above_maximum(9)),
    ("P5 1 1 64 A", Flaw.above_maximum(64)),
    ("P6 1 1 16705 AAAAAB", Flaw.above_maximum(16_705)),
  ] {
    expect decode(file) fails flaw
  }
}

type Side = Int where 1 <= it <= 19

test "a picture that's written in any format reads back" (
  kind: Kind,
  is_plain: Bool,
  width: Side,
  height: Side,
  maximum: Maximum,
  noise: [u16; 7],
) {
  var file = concat(["P{Int(kind) + if is_plain { 1 } else { 4 }}\n{width} {height}\n"])
  if kind != :bitmap { file.extend("{maximum}\n") }

  var expected = List<Bool>()
  for n in 0..width * height {
    values = List.filled_by(3, channel => noise[(3 * n + channel) % 7] % (maximum + 1))
    if kind == :bitmap {
      bit = values[0] % 2
      expected.push(bit == 1)
      if is_plain {
        file.extend("{bit}")
      } else {
        if n % width % 8 == 0 { file.push(0) }
        file[file.size - 1] += u8(bit * 2.pow(7 - n % width % 8))
      }
    } else if kind == :gray {
      expected.push(2 * values[0] < maximum)
      put_value(edit file, values[0], is_plain, maximum)
    } else {
      expected.push(2 * (299 * values[0] + 587 * values[1] + 114 * values[2]) < 1000 * maximum)
      for value in values { put_value(edit file, value, is_plain, maximum) }
    }
  }

  dark = decode(file)
  expect dark.size == Dimensions { width, height } and dark.cells == expected
}

fn put_value(edit file: List<u8>, value: Int, is_plain: Bool, maximum: Int) {
  if is_plain {
    file.extend("{value} ")
  } else if maximum < 256 {
    file.push(u8(value))
  } else {
    file.put_be16(u16(value))
  }
}
