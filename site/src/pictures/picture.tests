// Reads the PNGs that a canvas writes, so that tests can see what a saved picture shows.
import codec
import ./inflate

// Each pixel has four bytes, which are red, green, blue and opacity.
pub data Picture { width: Int, height: Int, bytes: List<u8> }

pub fn Picture.from_png(file: [u8]) -> Picture {
  if file[24..29] != [8, 6, 0, 0, 0] { panic("expected four bytes a pixel, with no interlacing") }
  (width, height) = (number_at(file, 16), number_at(file, 20))
  var packed = List<u8>(), at = 8
  while at < file.size {
    size = number_at(file, at)
    if file[at + 4..].starts_with("IDAT") { packed.extend(file[at + 8..at + 8 + size]) }
    at += size + 12
  }

  var bytes = List<u8>(), row = List.filled(4 * width, u8(0))
  for line in inflate.expand(packed[2..]).chunks(1 + 4 * width) {
    row = unfiltered(line[0], line[1..], row)
    bytes.extend(row)
  }

  Picture { width, height, bytes }
}

fn number_at(file: [u8], at: Int) -> Int { file.be32(at) else panic("the file is cut short") }

// Each byte is stored as its difference from a guess, which the row's filter chooses.
fn unfiltered(filter: u8, take row: List<u8>, above: [u8]) -> List<u8> {
  for at, up in above {
    (left, corner) = if at < 4 { (u8(0), u8(0)) } else { (row[at - 4], above[at - 4]) }
    row[at] = row[at] +% match filter {
      0 => 0
      1 => left
      2 => up
      3 => u8((Int(left) + up) / 2)
      4 => nearest_to_slope(left, up, corner)
      else => panic("there's no such filter")
    }
  }

  row
}

fn nearest_to_slope(left: u8, up: u8, corner: u8) -> u8 {
  guess = Int(left) + up - corner
  nearer = if (guess - left).abs() <= (guess - up).abs() { left } else { up }
  if (guess - nearer).abs() <= (guess - corner).abs() { nearer } else { corner }
}

test "a picture whose five rows each have a different filter is read" {
  file = codec.from_base64(
    "iVBORw0KGgoAAAANSUhEUgAAAAIAAAAFCAYAAABvsz2cAAAAM0lEQVR4nGNgYJexL1j/J5zxgPke"
      + "f4OMBTeYHDYoTGAoeBDAfGAJX8OMNw5TWEAiBUARAIA8Eiu7UldmAAAAAElFTkSuQmCC"
  ) else panic("not base64")
  expect Picture.from_png(file)
    == Picture { width: 2, height: 5, bytes: List.filled_by(40, at => u8.wrap(7 * at * at)) }
}
