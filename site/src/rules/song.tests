const note_names = ["C", "Db", "D", "Eb", "E", "F", "Gb", "G", "Ab", "A", "Bb", "B"]

fn spelling(scale: Scale) -> Text {
  List.filled_by(5, degree => note_names[scale.semitones(degree)]).join(" ")
}

test spelling {
  :sunny  => "C D E G A"
  :dusky  => "C Eb F G Bb"
  :misty  => "C D Eb G Ab"
  :dreamy => "C D E G B"
}
