// Calls, and how much of them falls inside an hour. Times are in seconds since 1970.

pub const seconds_per_hour = 3600

// The years 0 to 9999, which are all that a timestamp can name.
pub type Time = Int where -62_167_219_200 <= it <= 253_402_300_799

// How many channels a call occupies.
pub type Width = Int where it >= 1

pub data Call { start: Time, duration: Size }

// All the recorded calls of one type.
pub data Stream { width: Width, calls: List<Call> = [] }

// A type's load in an hour, which is `seconds / seconds_per_hour` erlangs.
pub data Load { width: Width, seconds: Int } where seconds >= 0

// What's left of a call without its seconds before the hour and after it.
pub spec fn overlap(call: Call, hour_start: Int) -> Int {
  claim 0 <= result <= min(call.duration, 3600)

  before = min(max(hour_start - call.start, 0), call.duration)
  after = min(max(call.start + call.duration - (hour_start + 3600), 0), call.duration)
  call.duration - before - after
}

fn Call.seconds_inside(self, hour_start: Time) -> Int {
  claim result == overlap(self, hour_start)

  max(min(@start + @duration, hour_start + seconds_per_hour) - max(@start, hour_start), 0)
}

pub fn Stream.load(self, hour_start: Time) -> Load {
  claim result.width == @width
  claim result.seconds == @calls.sum(call => overlap(call, hour_start))

  Load { width: @width, seconds: @calls.sum(call => call.seconds_inside(hour_start)) }
}

// No second of a call is lost or counted twice at the edge between two hours.
pub proof fn edge_splits_a_call(call: Call, edge: Int) {
  require edge - 3600 <= call.start, call.start + call.duration <= edge + 3600
  claim overlap(call, edge - 3600) + overlap(call, edge) == call.duration
}
