// Keeps the audio's clock lined up with the page's. A lead is how far the audio's clock is ahead.

// The audio's clock moves in steps, which are shorter than this. If it doesn't, it has stalled.
const longest_step_ms = 120.0

// The audio's time is worked out as the page's plus the lead, so rounding can make it seem to move
// while it stands still. Only a move of more than this is a step.
const shortest_step_ms = 1.0

// A drift of more than this is mended at once, which may cost a sound. A smaller one is mended by
// this share of the time that goes by, which is too little to hear.
const allowed_drift_ms = 40.0
const slew = 0.002

data Reading { page_ms: F64, lead_ms: F64 }

fn Reading.audio_ms(self) -> F64 { @page_ms + @lead_ms }

// The readings are the latest of those at which the audio's clock had just moved.
pub type AudioClock {
  readings: List<Reading> = [],
  latest: Reading? = none,
  steady_lead_ms: F64 = 0.0,
}

pub fn AudioClock.new() -> AudioClock { AudioClock {} }

// Takes a frame's reading, and returns the steady lead that sounds are to be set by. That's none
// during a stall.
pub fn AudioClock.follow(edit self, now_page_ms: F64, lead_ms: F64) -> F64? {
  @readings.retain(reading => reading.page_ms > now_page_ms - longest_step_ms)
  (now, latest) = (Reading { page_ms: now_page_ms, lead_ms }, copy @latest)
  if latest is not some(last) or now.audio_ms() > last.audio_ms() + shortest_step_ms {
    @latest = now
    @readings.push(now)
  }

  // The highest reading is the one that came soonest after a step.
  drift_ms = (try @readings.max_by(reading => reading.lead_ms)).lead_ms - @steady_lead_ms
  most_ms = slew * (now_page_ms - (latest?.page_ms else now_page_ms))
  is_far_out = drift_ms.abs() > allowed_drift_ms
  @steady_lead_ms += if is_far_out { drift_ms } else { drift_ms.clamp(-most_ms, most_ms) }
  @steady_lead_ms
}
