import ./beat_number { BeatNumber }
import ./chain { later }
import ./cycle { Cycle, find_cycle, is_true_repeat }
import ./playhead { Playhead }
import ./song { Song }

// A song as it's being played. The stage shows the playhead, the report shows the cycle, and a link
// holds the song. Whatever the page's handlers do, all three are of the same chain.
pub type Performance {
  pub readonly song: Song,
  pub readonly playhead: Playhead,
  pub readonly cycle: Cycle,
}
  claim @playhead.start == @song.chain
  claim is_true_repeat(@playhead.start, @cycle)

pub fn Performance.new(song: Song) -> Performance {
  claim result.song == song and result.playhead.beat == 0

  Performance { song, playhead: Playhead(song.chain), cycle: find_cycle(song.chain) }
}

pub fn Performance.advance(edit self) {
  claim @song == old @song and @playhead.beat == old @playhead.beat + 1
  claim @playhead.now == (old @playhead.now).next()

  @playhead.advance()
}

pub fn Performance.rewind(edit self) {
  claim @song == old @song and @playhead.beat == 0

  @playhead = Playhead(@song.chain)
}

pub fn Performance.go_to(edit self, number: BeatNumber) {
  claim @song == old @song and @playhead.beat + 1 == number

  // The hands are just those that playing from the start would have reached.
  claim @playhead.now == later(@song.chain, number - 1)

  @playhead.go_to(number - 1)
}

// Another chain is played from its start. Any other change leaves the squeezes where they are.
pub fn Performance.set_song(edit self, song: Song) {
  claim @song == song
  claim @playhead.beat == if song.chain == old @song.chain { old @playhead.beat } else { 0 }

  if song.chain == @song.chain { @song = song } else { self = Performance(song) }
}
