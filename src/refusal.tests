import ./film { FrameSize }
import ./link_model { LinkCase, LinkModel }
import ./model { Model }
import ./samples { from_start }

fn needs(viewing: Viewing, link: Speed) -> (Speed?, Buffer?) {
  :either(needed_link, needed_buffer) = link_remedy(viewing, link) else panic("there's no remedy")
  (needed_link, needed_buffer)
}

fn remedy(sizes: [FrameSize], link: Speed, jitter: Int, buffer: Buffer) -> (Speed?, Buffer?) {
  needs(from_start(sizes, buffer, :pieces(jitter)), link)
}

test "no link makes up for jitter that takes all the time between two frames" {
  expect remedy([1400, 1400], 100, 499, 1400) == (750_000, 2800)
  expect remedy([1400, 1400], 100, 500, 1400) == (none, 2800)
}

test "a film may need more than the largest buffer, or than both limits" {
  sizes: List<FrameSize> = List.filled(101, 10_000_000)
  expect remedy(sizes, 100, 0, max_buffer) == (107_154, none)
  expect remedy(sizes, 100, 60_000, max_buffer) == (none, none)
}

test "a refused phone plays with the link or the buffer that it's told, and with no less" (
  case: LinkCase,
) {
  (model, link) = (case.model(), case.link())
  if model.accepts(link) { return }
  (needed_link, needed_buffer) = needs(model.viewing(), link)
  if needed_link is some(needed) {
    expect model.accepts(needed) and not model.accepts(needed - 1)
  } else {
    expect not model.accepts(max_speed)
  }

  buffer = needed_buffer else panic("the largest buffer holds all of this film")
  expect model.with_buffer(buffer).accepts(link) and not model.with_buffer(buffer - 1).accepts(link)
}

fn LinkModel.with_buffer(self, buffer: Int) -> LinkModel {
  LinkModel { ..self, phone: Model { ..@phone, buffer } }
}
