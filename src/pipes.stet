// Bytes cross a pipe almost twice as fast, and for half the CPU time, if one CPU both writes and
// reads them, since the pipe's pages then stay in that CPU's cache. So where one run of this
// program feeds another, the threads at the two ends keep to a CPU that the pipe's identity picks.
// Their other threads stay free to move.
//
// With any other reader, that would only get in the scheduler's way. So this program's reader holds
// a shared lock on its pipe, and a writer only joins it if it finds one.
//
// All of this only affects speed, so it doesn't matter if the system refuses any of it.

import io
import random
import system { Disk }
import unix { Process, ProcessControl }

// Runs `work`. If the path is a pipe's, this thread keeps to its CPU, and tells the writer.
pub fn as_reader<E>(path: Path, work: fn() fails E) {
  pipe = open_pipe(path) else return work()
  _ = Disk.lock(pipe.handle, 0, 1, :shared)
  keep_to_cpu_of(pipe)
  work()
}

// Keeps this thread to the pipe's CPU, if its reader does. Call it once the reader has begun.
pub fn join_reader(path: Path) {
  pipe = open_pipe(path) else return
  if Disk.is_locked(pipe.handle, 0, 1) is :locked { keep_to_cpu_of(pipe) }
}

fn open_pipe(path: Path) -> io.File? {
  {
    if io.stat(path)?.kind == :pipe { io.open(path) } else { none }
  } catch _ {
    none
  }
}

fn keep_to_cpu_of(pipe: io.File) {
  stat = pipe.stat() catch _ { return }

  // Pipes that are made at the same time often have numbers that end alike.
  var rng = random.new(stat.inode)
  if rng.choice(Process.cpus()) is some(cpu) { _ = ProcessControl.set_affinity([cpu]) }
}
