// Gives the player a passage as a file. The long work is done off the page's thread, since a
// hold-up there would move the music.
import tasks
import worker
import widgets/toasts
import ./rules/midi { midi_file }
import ./rules/passage { Passage, is_silent, notes_in }
import ./rules/song { Song }
import ./rules/wav { longest_minutes, most_beats }
import ./sound/recorder { Take, record }

// The file that download_sound is making, while it runs.
pub var sound_name = ""

pub action download_midi(song: Song, passage: Passage) {
  queue if running

  claim never uses Storage.set

  name = file_name(passage, "mid")
  made = (await worker.run(() => midi_file(song, passage))) else return report_failure(name)
  bytes = made else return report_silence()
  Files.download(Files.from_bytes(name, "audio/midi", bytes))
}

pub action download_sound(song: Song, passage: Passage) {
  skip if running

  claim never uses Storage.set

  if passage.length() > most_beats(song.tempo) { return report_too_long(song) }
  name = file_name(passage, "wav")
  @sound_name = name
  beats = (await worker.run(() => notes_in(song, passage))) else return report_failure(name)
  if is_silent(beats) { return report_silence() }

  // A browser that's short of memory may throw at any call, which is a panic here.
  what = Take { beats, scale: song.scale, tempo: song.tempo }
  await tasks.isolated(() => Files.download(await record(what, name))) catch _ {
    report_failure(name)
  }
}

fn file_name(passage: Passage, extension: Str) -> Text {
  "squeeze-{passage.from}-{passage.to}.{extension}"
}

fn report_too_long(song: Song) {
  count = most_beats(song.tempo).with_commas()
  toasts.show(
    "A sound can't be over {longest_minutes} minutes. At this tempo, {count} beats would fit.",
    kind: :warning,
    duration: 10s,
  )
}

fn report_silence() {
  toasts.show("The band plays no notes in this passage, so there's no file.", kind: :warning)
}

fn report_failure(name: Str) {
  toasts.show("This browser couldn't make {name}.", kind: :error, duration: 10s)
}
