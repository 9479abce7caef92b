// The lines that a viewer sends, and the replies to them. README.md describes the protocol.
import ./catalog { Catalog }

pub const max_line_size = 256

pub type Command = films

pub fn parse_command(line: [u8]) -> Command? {
  match (try line.utf8()).words().list() {
    ["films"] => :films
    else => none
  }
}

pub fn films_reply(films: Catalog) -> Text {
  var reply = "films {films.size}\n"
  for name, film in films {
    reply.add("film {name} fps={film.fps} frames={film.frame_count()} bytes={film.size()}\n")
  }

  reply
}
