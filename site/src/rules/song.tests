const note_names = ["C", "Db", "D", "Eb", "E", "F", "Gb", "G", "Ab", "A", "Bb", "B"]

fn spelling(scale: Scale) -> Text {
  List.filled_by(5, degree => note_names[scale.semitones(degree)]).join(" ")
}

test spelling {
  :sunny  => "C D E G A"
  :dusky  => "C Eb F G Bb"
  :misty  => "C D Eb G Ab"
  :dreamy => "C D E G B"
}

test "a minute's beats take just a minute, and one of them is beat_ms long" {
  tempo: Tempo = each(slowest_tempo..=fastest_tempo)
  expect time_of_beats(tempo, tempo) == 1m
  expect (F64(time_of_beats(1, tempo).micros()) - 1000.0 * beat_ms(tempo)).abs() < 1.0
}
