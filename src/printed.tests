// Writes the command's options, and reads times back from its output.
import ./simulation { Faults }

pub fn options_for(faults: Faults) -> Text {
  network = faults.network
  var options = "--loss {network.loss_percent} --delay {network.max_delay_ms} --seed {network.seed}"
  for crash in faults.crashes { options += " --crash {crash}" }
  for cut in network.cuts { options += " --cut {cut}" }
  options
}

// Returns the time that's printed after these words, if they're there.
pub fn time_after(words: Str, output: Str) -> Text? {
  (_, rest) = output.cut_text(words)
  (try (try rest).words().first()).trim_chars(ascii_set(".,"))
}

pub fn seconds_after(words: Str, output: Str) -> Int {
  time = time_after(words, output) else panic("no such time is given")
  var seconds = 0
  for part in time.split(':') {
    seconds = seconds * 60 + (part.to_int() else panic("not a time"))
  }

  seconds
}
