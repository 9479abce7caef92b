// The sums for memory. test/memory.stet tries them on the built server.
import ./film { Film }
import ./talk { options }

test "each viewer is allowed 32 bytes for each frame of the longest film" {
  (short, long) = (Frozen.of(Film(25, [1])), Frozen.of(Film(25, List.filled(1001, 1))))
  few: Catalog = Map.of_pairs([("short", short)])
  more: Catalog = Map.of_pairs([("short", short), ("long", long), ("other", short)])
  expect options(more).memory_per_connection - options(few).memory_per_connection == 32_000
}

test "however short the films are, a viewer fits if they take 80% of the limit, but not 86%" {
  limit = each(16, 32, 100, 256, 4096) << 20
  expect room_for_viewer(limit * 80 / 100, limit) >= to_watch_and_plan(1)
  expect room_for_viewer(limit * 86 / 100, limit) < to_watch_and_plan(1)
}
