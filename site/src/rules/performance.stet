import ./beat_number { BeatNumber }
import ./chain { later }
import ./cycle { Cycle, find_cycle, is_true_repeat }
import ./passage { End, Passage }
import ./playhead { Playhead }
import ./song { Song }

// A song as it's being played. The stage shows the playhead, the report shows the cycle, and a link
// holds the song. Whatever the page's handlers do, all three are of the same chain.
pub type Performance {
  pub readonly song: Song,
  pub readonly playhead: Playhead,
  pub readonly cycle: Cycle,
  pub readonly passage: Passage,
}
  claim @playhead.start == @song.chain
  claim is_true_repeat(@playhead.start, @cycle)

pub fn Performance.new(song: Song) -> Performance {
  claim result.song == song and result.playhead.beat == 0
  claim is_once_through(result.passage, result.cycle)
  claim never panics

  cycle = find_cycle(song.chain)
  passage = Passage { from: 1, to: cycle.lead_in + cycle.length }
  Performance { song, playhead: Playhead(song.chain), cycle, passage }
}

// The lead-in and one whole loop.
spec fn is_once_through(passage: Passage, cycle: Cycle) -> Bool {
  passage.from == 1 and passage.length() == cycle.lead_in + cycle.length
}

pub fn Performance.advance(edit self) {
  claim @song == old @song and @playhead.beat == old @playhead.beat + 1
  claim @playhead.now == (old @playhead.now).next() and @passage == old @passage

  @playhead.advance()
}

pub fn Performance.rewind(edit self) {
  claim @song == old @song and @playhead.beat == 0 and @passage == old @passage

  @playhead = Playhead(@song.chain)
}

pub fn Performance.go_to(edit self, number: BeatNumber) {
  claim @song == old @song and @playhead.beat + 1 == number and @passage == old @passage

  // The hands are just those that playing from the start would have reached.
  claim @playhead.now == later(@song.chain, number - 1)

  @playhead.go_to(number - 1)
}

pub fn Performance.move_end(edit self, end: End, number: BeatNumber) {
  claim @song == old @song and @playhead == old @playhead
  claim @passage == (old @passage).moved(end, number)

  @passage = @passage.moved(end, number)
}

// Another chain is played from its start, and has a new passage. Any other change leaves the
// squeezes and the passage where they are.
pub fn Performance.set_song(edit self, song: Song) {
  claim @song == song
  claim @playhead.beat == if song.chain == old @song.chain { old @playhead.beat } else { 0 }
  claim if song.chain == old @song.chain {
    @passage == old @passage
  } else {
    is_once_through(@passage, @cycle)
  }

  if song.chain == @song.chain { @song = song } else { self = Performance(song) }
}
