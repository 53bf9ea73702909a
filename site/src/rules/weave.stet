// Lays a reign's promises out as threads, in lanes where they don't overlap.
import ./calendar { Day }
import ./hall { Bay }
import ./promise { Ending, Promise }

pub data Thread { promise: Promise, ending: Ending, ended_on: Day, lane: Int }

// Returns the day on which the promise stopped waiting for its condition.
pub fn Thread.waited_until(self) -> Day {
  if @promise.pledge.terms.condition is none { return @promise.made_on }
  @promise.triggered_on else @ended_on
}

fn threads_in(bay: Bay, promises: [Promise], first_lane: Int) -> List<Thread> {
  var threads = List<Thread>()
  for promise in promises {
    if promise.bay() != bay { continue }
    :ended(ending, ended_on) = promise.status else continue

    var lane = first_lane
    while threads.any(other => other.lane == lane and other.ended_on >= promise.made_on) {
      lane += 1
    }

    threads.push(Thread { promise, ending, ended_on, lane })
  }

  threads
}

// A band is the lane that shows a bay's weather, above that bay's threads.
pub data Band { key bay: Bay, lane: Int }
pub data Cloth { bands: List<Band> = [], threads: List<Thread> = [], lanes: Int = 0 }

pub fn weave(promises: [Promise]) -> Cloth {
  var cloth = Cloth {}
  for bay in Bay.all {
    band = Band { bay, lane: cloth.lanes }
    threads = threads_in(bay, promises, band.lane + 1)
    cloth.lanes = (threads.map(thread => thread.lane).max() else band.lane) + 1
    cloth.bands.push(band)
    cloth.threads.extend(threads)
  }

  cloth
}

// Returns the thread whose ending set this one off, if any did.
pub fn Cloth.trigger_of(self, thread: Thread) -> Thread? {
  if thread.promise.triggered_on is none { return none }
  number = try thread.promise.pledge.terms.condition?.promise_number()
  @threads.first_where(other => other.promise.number == number)
}
