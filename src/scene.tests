// Runs the real main on a simulated network and clock, for main.tests and link.tests.
import server/scenarios { write_bytes }
import ./main

// Each file's name and text.
pub type Folder = List<(Text, Text)>

pub fn with_server(folder: Folder, scenario: fn()) {
  files = folder.map(((name, text)) => ("films/{name}", text))
  scenarios.run(
    main.main,
    settings: ["--listen", "127.0.0.1:8090", "--films", "films"],
    files: files.map(file => (file.0[..], file.1.bytes)),
    scenario,
  )
}

// Sends text on the named connection, which stays open, and returns what arrives within a second.
pub fn send(connection: Str, text: Str) -> Text {
  write_bytes(connection, text, 1s).bytes().utf8_lossy()
}

// The whole reply to a `plan`. The points are written as in "0 0,2000 2800".
pub fn plan_reply(summary: Str, points: Str) -> Text {
  lines = points.split(',').map(point => "point {point}\n")
  "plan {summary} points={lines.size}\n" + lines.join("")
}
