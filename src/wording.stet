// How numbers are put to the attendant.

pub const stopped_note = " · times count from the restart"

// Rounds down, so that there never seems to be more time than there is.
pub fn time_text(ms: Int) -> Text {
  seconds = ms / 1000
  if seconds < 60 { return "{seconds}s" }
  if seconds < 3600 { return "{seconds / 60}m{(seconds % 60).zero_pad(2)}s" }
  "{seconds / 3600}h{(seconds / 60 % 60).zero_pad(2)}m"
}

expect [999, 59_999, 60_000, 3_599_999, 3_600_000, 90_300_000].map(ms => time_text(ms)).join(" ")
  == "0s 59s 1m00s 59m59s 1h00m 25h05m"
