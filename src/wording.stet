// How numbers and reasons are put to the attendant.
import ./queue { Clash }

pub const stopped_note = " · times count from the restart"

// Rounds down, so that there never seems to be more time than there is.
pub fn time_text(ms: i128) -> Text {
  seconds = ms / 1000
  if seconds < 60 { return "{seconds}s" }
  if seconds < 3600 { return "{seconds / 60}m{Int(seconds % 60).zero_pad(2)}s" }
  "{seconds / 3600}h{Int(seconds / 60 % 60).zero_pad(2)}m"
}

expect [999, 59_999, 60_000, 3_599_999, 3_600_000, 90_300_000].map(ms => time_text(ms)).join(" ")
  == "0s 59s 1m00s 59m59s 1h00m 25h05m"

// Only an Int has `with_commas`.
pub fn count_text(count: i128) -> Text {
  if count < 1000 {
    "{count}"
  } else {
    "{count_text(count / 1000)},{Int(count % 1000).zero_pad(3)}"
  }
}

expect [0, 999, 1000, 20_003_040].map(count => count_text(count)).join(" ")
  == "0 999 1,000 20,003,040"

pub table clash_text(clash: Clash) -> Text {
  :dropped(place)       => "carpet {place + 1} has woven rows, so it can't be dropped."
  :other_pattern(place) => "carpet {place + 1} has woven rows, so its pattern can't change."
  :cut_short(place)     => "carpet {place + 1} would be shorter than what's woven of it."
  :runs_over(place)     => "carpet {place + 1} can't be longer, since the next has begun."
}
