// Runs the work on a long film in another thread, or it would hold up the other viewers.
import cores
import tasks
import server/listener

// If the work can't be run, this ends the viewer's connection.
pub fn run<R: Copy + Owned, E: Copy>(work: pure fn() -> R fails E) -> R {
  cores.compute(work) else fail why_not_run()
}

fn why_not_run() -> listener.EndReason {
  if tasks.is_canceled() { :aborted } else { :full }
}
