// How much memory a viewer needs, and whether the server has enough for its films.
import runtime
import serving
import server/config
import ./catalog { Catalog }
import ./film { max_frames }
import ./viewing { Viewing }

// At worst, a curve has a corner at every frame, or with jitter one on each side of it.
const max_corners_per_frame = 2
const point_size = 16
const connection_size = 64 << 10
const listener_size = 256 << 10  // What the listener and the planning thread take once they start.
const max_named = 10

// Ample room for what doesn't grow with a film, such as a connection's commands and replies.
const headroom = 16 << 20

// What a viewer holds while a film of this many frames is sent.
pub fn to_watch(frames: Int) -> Int {
  connection_size + point_size * max_corners_per_frame * frames
}

pub fn to_plan(viewing: Viewing) -> Int {
  corners_per_frame = if viewing.transport.jitter() > 0 { max_corners_per_frame } else { 1 }
  funnel_size(viewing.film.frame_count(), corners_per_frame)
}

// The funnel has the corners, and two paths with up to a point for each frame. A growing list may
// have room for twice its items.
fn funnel_size(frames: Int, corners_per_frame: Int) -> Int {
  2 * point_size * (corners_per_frame + 2) * frames
}

// A viewer needs the most when they ask for a `plan` during a film. The runtime may have rounded
// the plan that they're watching up to a larger block.
fn to_watch_and_plan(frames: Int) -> Int {
  to_watch(frames) + point_size * frames + funnel_size(frames, max_corners_per_frame)
}

// The listener ends a connection that uses more than this. Nothing is set aside for it, and it
// should only stop one that has gone wrong, so it allows for the longest possible film.
pub fn connection_limit() -> Int { to_watch_and_plan(max_frames) + headroom }

// Stops the server from starting unless a viewer who's alone could ask for anything of each film.
pub fn check_room_for(films: Catalog) {
  limit = runtime.read(:memory_limit) else return
  loaded = runtime.read(:memory_long_lived) else return
  room = room_for_viewer(loaded, limit)
  too_long = films.keys().filter(name => to_watch_and_plan(films[name].frame_count()) > room)
  if too_long.is_empty() { return }

  longest = too_long.sorted_by(name => -films[name].frame_count()).first_items(max_named).join(", ")
  fail config.exit_error(
    1,
    "more memory than {limit >> 20} MB is needed for {longest} (set STET_MEMORY)",
  )
}

// What a lone viewer may use, once the films have taken `loaded` bytes of the process's limit.
//
// The runtime gives a task only a small share of what's left below 7/8 of the limit, once 3/4 is in
// use (`stet doc serving.Split`). With what's kept back here, that share falls below even
// `connection_size` when the films take 81% of a 16 MB limit, and about 85% of a large one.
// That's where NOTES.md's "80 to 85%" comes from.
fn room_for_viewer(loaded: Int, limit: Int) -> Int {
  // `reserve_memory` keeps back a 64th of the limit. That was measured, and test/memory.stet fails
  // if it keeps back more.
  serving.may_hold(loaded + listener_size + limit / 64, limit)
}
