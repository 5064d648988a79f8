// Carries batches from one thread to the next, so that reading, coding and writing go on side by
// side. Each belt has a few batches that go round and round, which bounds the memory.
//
// A failure travels behind the batches that came before it. So the last thread deals with all that
// was sound, and then fails as if it had done the work by itself.

import io
import tasks
import ./batch { Batch }
import ./damage { BadText, Damaged }
import ./window { PastEnd }

const batches_per_belt = 3

pub type Belt =
  | incoming  // whole blocks of a trace with their headers listed, or a text that's cut anywhere
  | parsed    // the records of one block, which `import` has read from its text
  | outgoing  // the output's bytes, which are cut anywhere

// The work was canceled, by a signal or by a failure on another thread.
pub data Interrupted {}

type Ending = finished | damaged(Damaged) | bad_text(BadText) | past_end(PastEnd) | failed(io.Error)
type Arrival = batch(Batch) | ending(Ending)

type BeltState {
  arrivals: Deque<Arrival> = Deque(),
  spare: List<Batch> = List.filled(batches_per_belt, Batch.new()),
}

pub type Belts {
  incoming: BeltState = BeltState {},
  parsed: BeltState = BeltState {},
  outgoing: BeltState = BeltState {},
}

pub locked port Conveyor = Belts { deliver, has_arrival, next_arrival, give_back, next_spare }

pub fn Belts.new() -> Belts { Belts {} }

const arrived = tasks.Notify.new()
const given_back = tasks.Notify.new()

fn Belts.state(self, belt: Belt) -> edit BeltState {
  match belt {
    :incoming => @incoming
    :parsed => @parsed
    :outgoing => @outgoing
  }
}

fn Belts.deliver(edit self, belt: Belt, take arrival: Arrival) {
  @state(belt).arrivals.push_back(arrival)
  arrived.derive(Int(belt)).wake_all()
}

fn Belts.has_arrival(self, belt: Belt) -> Bool { @state(belt).arrivals.size > 0 }

fn Belts.next_arrival(edit self, belt: Belt) -> Arrival? { @state(belt).arrivals.pop_front() }

fn Belts.give_back(edit self, belt: Belt, take batch: Batch) {
  @state(belt).spare.push(batch)
  given_back.derive(Int(belt)).wake_all()
}

fn Belts.next_spare(edit self, belt: Belt) -> Batch? { @state(belt).spare.pop() }

// Reading and writing a file never wait, so without this a signal could go unnoticed.
pub fn stop_if_interrupted() {
  if not tasks.yield_now() { fail Interrupted {} }
}

// Runs `work`, which sends batches on the belt, and then sends word of how it ended.
pub fn feed(belt: Belt, work: fn() fails Damaged | BadText | PastEnd | io.Error | Interrupted) {
  ending: Ending = {
    work()
    :finished
  } catch failure {
    match failure {
      Damaged(damaged) => :damaged(damaged)
      BadText(bad) => :bad_text(bad)
      PastEnd(past) => :past_end(past)
      io.Error(error) => :failed(error)
      Interrupted(interrupted) => fail interrupted
    }
  }

  Conveyor.deliver(belt, :ending(ending))
}

// Waits for an empty batch.
pub fn next_empty(belt: Belt) -> Batch {
  claim if succeeds { result.size == 0 }

  stop_if_interrupted()
  :ok(batch) = take given_back.derive(Int(belt)).wait_for_item(() => Conveyor.next_spare(belt))
    else fail Interrupted {}

  var empty = batch
  empty.clear()
  empty
}

pub fn send(belt: Belt, take batch: Batch) { Conveyor.deliver(belt, :batch(batch)) }

// Whether the receiver has had all that's been sent so far.
pub fn is_idle(belt: Belt) -> Bool { not Conveyor.has_arrival(belt) }

// Visits each batch that's sent on the belt, and then fails if its sender did.
pub fn each_batch<E>(belt: Belt, visit: fn(Batch) fails E) {
  // Neither a failure nor a cancel can pass for the sender's having finished.
  claim if succeeds { last Conveyor.next_arrival returned some(:ending(:finished)) }

  loop {
    batch = take next_batch(belt) else return
    visit(batch)
    Conveyor.give_back(belt, batch)
  }
}

// Waits for a batch. There's none once the sender has finished.
fn next_batch(belt: Belt) -> Batch? {
  claim if succeeds and result is none {
    last Conveyor.next_arrival returned some(:ending(:finished))
  }

  stop_if_interrupted()
  match take arrived.derive(Int(belt)).wait_for_item(() => Conveyor.next_arrival(belt)) {
    :ok(:batch(batch)) => batch
    :ok(:ending(:finished)) => none
    :ok(:ending(:damaged(damaged))) => fail damaged
    :ok(:ending(:bad_text(bad))) => fail bad
    :ok(:ending(:past_end(past))) => fail past
    :ok(:ending(:failed(error))) => fail error
    :not_yet | :done => fail Interrupted {}
  }
}
