// Gives the player a passage as a file. The long work is done off the page's thread, since a
// hold-up there would move the music.
import worker
import widgets/toasts
import ./rules/midi { midi_file }
import ./rules/passage { Passage }
import ./rules/song { Song }

pub action download_midi(song: Song, passage: Passage) {
  queue if running

  name = file_name(passage, "mid")
  made = (await worker.run(() => midi_file(song, passage))) else return report_failure(name)
  bytes = made else return report_silence()
  Files.download(Files.from_bytes(name, "audio/midi", bytes))
}

fn file_name(passage: Passage, extension: Str) -> Text {
  "squeeze-{passage.from}-{passage.to}.{extension}"
}

fn report_silence() {
  toasts.show("The band plays no notes in this passage, so there's no file.", kind: :warning)
}

fn report_failure(name: Str) {
  toasts.show("This browser couldn't make {name}.", kind: :error, duration: 10s)
}
