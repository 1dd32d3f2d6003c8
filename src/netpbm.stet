// Reads which pixels of a PBM, PGM or PPM picture are dark.
import io
import ./grid { Dimensions, Grid, max_pixels, point }

pub type Flaw =
  | not_a_picture
  | not_a_number
  | cut_short
  | no_pixels
  | too_many_pixels
  | bad_maximum
  | above_maximum(Maximum)

pub type Maximum = Int where 1 <= it <= 65_535

type Kind = bitmap | gray | color
data Header { kind: Kind, is_plain: Bool, size: Dimensions, maximum: Maximum }

// Stops at the last pixel or the first flaw, so the rest of the file may be of any length.
pub fn read_dark_pixels(path: Path) -> Grid<Bool> {
  claim never uses files except [files.read]

  var input = Input { reader: io.reader(path) }
  header = input.header()
  var dark = grid.filled(header.size, false)
  for y in 0..header.size.height {
    for x in 0..header.size.width { dark.set(point(x, y), input.is_next_dark(header, x)) }
  }

  dark
}

// The weights are in thousandths, so that nothing is rounded.
fn is_dark(red: u16, green: u16, blue: u16, maximum: Maximum) -> Bool {
  299 * Int(red) + 587 * Int(green) + 114 * Int(blue) < 500 * maximum
}

// `packed` is the latest byte of a binary PBM, which has eight pixels.
type Input { reader: io.Reader, packed: u8 = 0 }

fn Input.header(edit self) -> Header {
  if @peek() != 'P' { fail Flaw.not_a_picture }
  @reader.skip(1)
  format = @byte()
  kind: Kind = match format {
    '1' | '4' => :bitmap
    '2' | '5' => :gray
    '3' | '6' => :color
    else => fail Flaw.not_a_picture
  }

  if not @skip_gap() { fail Flaw.not_a_picture }
  (width, height) = (@header_number(), @header_number())
  if width == 0 or height == 0 { fail Flaw.no_pixels }
  if width * height > max_pixels { fail Flaw.too_many_pixels }

  maximum = if kind == :bitmap {
    1
  } else {
    Maximum.of(@header_number()) else fail Flaw.bad_maximum
  }

  Header { kind, is_plain: format <= '3', size: Dimensions { width, height }, maximum }
}

// Just one gap is skipped after it, since a binary pixel can look like a space or a comment.
fn Input.header_number(edit self) -> Int {
  number = @number()
  if not @skip_gap() { fail Flaw.not_a_number }
  number
}

fn Input.is_next_dark(edit self, header: Header, column: Size) -> Bool {
  match header.kind {
    :bitmap if header.is_plain => at_most(1, @first_digit()) == 1
    :bitmap => {
      // Each row begins a new byte.
      if column % 8 == 0 { @packed = @byte() }
      (@packed & (0x80 >> (column % 8))) != 0
    }
    :gray => {
      gray = @value(header)
      is_dark(gray, gray, gray, header.maximum)
    }
    :color => is_dark(@value(header), @value(header), @value(header), header.maximum)
  }
}

fn Input.value(edit self, header: Header) -> u16 {
  value = if header.is_plain {
    @number()
  } else if header.maximum > 255 {
    256 * Int(@byte()) + @byte()
  } else {
    Int(@byte())
  }

  at_most(header.maximum, value)
}

fn at_most(maximum: Maximum, value: Int) -> u16 {
  if value > maximum { fail Flaw.above_maximum(maximum) }
  u16(value)
}

// This is too large for a side, a maximum or a value, so it can stand for any larger number.
const too_large = max_pixels + 1

fn Input.number(edit self) -> Int {
  var number = @first_digit()
  while @digit() is some(digit) { number = min(10 * number + digit, too_large) }
  number
}

fn Input.first_digit(edit self) -> Int {
  while @skip_gap() {}
  @digit() else fail Flaw.not_a_number
}

fn Input.digit(edit self) -> Int? {
  digit = try (try @peek()).to_digit(10)
  @reader.skip(1)
  digit
}

// Skips one character of white space, or one comment with the CR or LF that ends it. Returns false
// if something else is next.
fn Input.skip_gap(edit self) -> Bool {
  match @peek() else fail Flaw.cut_short {
    ' ' | '\t'..='\r' => @reader.skip(1)
    '#' => while @byte() is not '\n' | '\r' {}
    else => return false
  }

  true
}

fn Input.byte(edit self) -> u8 {
  byte = @peek() else fail Flaw.cut_short
  @reader.skip(1)
  byte
}

fn Input.peek(edit self) -> u8? {
  if @reader.buffered().is_empty() { _ = @reader.fill(1) }
  @reader.buffered().first()
}
