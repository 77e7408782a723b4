// How times are rounded and written, in a report, a timeline or a drill.

// Writes hours, minutes and seconds, as in 0:01:40.
pub fn format_seconds(seconds: Int) -> Text {
  "{seconds / 3600}:{(seconds / 60 % 60).zero_pad(2)}:{(seconds % 60).zero_pad(2)}"
}

// Rounds down to a whole second.
pub fn format_time(time: Duration) -> Text { format_seconds(time.seconds()) }

// A half goes up.
pub fn nearest_second(time: Duration) -> Int { (time + 500ms).seconds() }
