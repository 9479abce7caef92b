// The films on offer, which are read from a folder when the server starts.
//
// NAME.film begins with a line such as `fps 25`. The rest is the size of each frame in bytes, with
// spaces or line breaks between them.
import io
import server/config
import ./film { Film, Fps, FrameSize, max_frames, max_frame_size }

const max_name_size = 64

// The films by name. Each is frozen, so that all of its viewers share one copy.
pub type Catalog = Map<Text, Frozen<Film>>

type FormatError = bad_fps | bad_size(line: Int) | no_frames | too_many_frames

FormatError is Shown {
  fn text(self) -> LogLine {
    match self {
      :bad_fps => "line 1 has to be `fps` and a whole number from 1 to 240"
      :bad_size(line) => "line {line} has a size that isn't a number from 0 to {max_frame_size}"
      :no_frames => "it has no frames"
      :too_many_frames => "it has more than {max_frames} frames"
    }
  }
}

// A bad film stops the server from starting, so that the operator hears of it before a viewer does.
pub fn load(folder: Path) -> Catalog {
  var films = Catalog()
  for file in io.list_names(folder) {
    name = file.strip_suffix(".film") else continue
    if not is_name(name) {
      fail config.exit_error(1, "{file}: a name is 1 to {max_name_size} letters, digits, - or _")
    }

    contents = io.read("{folder}/{file}")
    films[name] = Frozen.of(parse(contents) catch e { fail config.exit_error(1, "{file}: {e}") })
  }

  films
}

// A name has to be one word of the protocol.
fn is_name(name: Str) -> Bool {
  1 <= name.size <= max_name_size
    and name.bytes.all(byte => byte.is_letter() or byte.is_digit() or byte is '-' | '_')
}

fn parse(contents: [u8]) -> Film fails FormatError {
  (header, body) = contents.cut('\n')
  fps = parse_fps(header) else fail :bad_fps

  var sizes = List<FrameSize>(), line_number = 1
  for line in (body else fail :no_frames).split('\n') {
    line_number += 1
    for word in line.words() {
      if sizes.size == max_frames { fail :too_many_frames }
      sizes.push(parse_size(word) else fail :bad_size(line_number))
    }
  }

  if sizes.is_empty() { fail :no_frames }
  Film(fps, sizes)
}

fn parse_fps(line: [u8]) -> Fps? {
  ["fps", number] = line.words().list() else return none
  Fps.of(try number.parse_digits(10))
}

fn parse_size(word: [u8]) -> FrameSize? { FrameSize.of(try word.parse_digits(10)) }
