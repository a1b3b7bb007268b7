pub fn rough_time(time: Duration) -> Text {
  seconds = (time + 500ms).seconds()
  minutes = (time + 30s).seconds() / 60
  if seconds < 10 { return "{time.float_seconds().to_fixed(1)} seconds" }
  if seconds < 60 { return "{seconds} seconds" }
  if seconds < 3600 {
    "{seconds / 60} min {seconds % 60} s"
  } else {
    "{minutes / 60} h {minutes % 60} min"
  }
}

expect rough_time(1240ms) == "1.2 seconds" and rough_time(34_600ms) == "35 seconds"
expect rough_time(59_700ms) == "1 min 0 s" and rough_time(3599s) == "59 min 59 s"
expect rough_time(7190s) == "2 h 0 min"
