// Keeps the audio's clock lined up with the page's. Times are in milliseconds, and a lead is how
// far the audio's clock is ahead.

// The audio's clock moves in steps, which are shorter than this. If it doesn't, it has stalled.
const longest_step = 120.0

// A drift of more than this is mended at once, which may cost a sound. A smaller one is mended by
// this share of the time that goes by, which is too little to hear.
const allowed_drift = 40.0
const slew = 0.002

data Reading { time: F64, lead: F64 }

// The readings are the latest of those at which the audio's clock had just moved.
pub type AudioClock { readings: List<Reading> = [], latest: Reading? = none, lead: F64 = 0.0 }

pub fn AudioClock.new() -> AudioClock { AudioClock {} }

// Takes a frame's reading, and returns the steady lead that sounds are to be set by. That's none
// during a stall.
pub fn AudioClock.follow(edit self, now: F64, lead: F64) -> F64? {
  @readings.retain(reading => reading.time > now - longest_step)
  latest = copy @latest
  if latest is none or (latest is some(last) and now + lead > last.time + last.lead + 1.0) {
    @latest = Reading { time: now, lead }
    @readings.push(Reading { time: now, lead })
  }

  // The highest reading is the one that came soonest after a step.
  drift = (try @readings.max_by(reading => reading.lead)).lead - @lead
  most = slew * (now - (latest?.time else now))
  @lead += if drift.abs() > allowed_drift { drift } else { drift.clamp(-most, most) }
  @lead
}
