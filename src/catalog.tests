test "a film's file is read back as it was written" (
  fps: Fps,
  first: FrameSize,
  rest: List<FrameSize>,
) {
  var text = "fps {fps}\r\n{first}"
  for i, size in rest {
    text.add(if i % 3 == 0 { "\r\n{size}" } else { "  {size}" })
  }

  parsed = parse(text)
  expect parsed.fps == fps
  expect List.filled_by(parsed.frame_count(), frame => parsed.size_of(frame)) == [first] + rest
}

test "a bad file is refused with the reason" {
  expect parse(each("", "25\n1", "fps 0\n1", "fps 241\n1", "fps 23.976\n1")) fails :bad_fps
  expect parse(each("fps 25", "fps 25\n \n")) fails :no_frames
  expect parse("fps 25\n1 2\n3 {each("-1", "x", "10000001")}") fails :bad_size(3)
  expect parse("fps 25\n" + "1 ".repeat(max_frames + 1)) fails :too_many_frames
}

expect is_name("Lagos_chase-2") and is_name("a".repeat(64))
expect not is_name("") and not is_name("two words") and not is_name("a".repeat(65))
