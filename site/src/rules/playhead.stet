import ./chain { Chain, later }

// How far a chain has been played. Whatever the page's handlers do, the hands that it shows are
// those that the chain has on the beat that it shows.
pub type Playhead { pub readonly start: Chain, pub readonly beat: Size, pub readonly now: Chain }
  claim @now == later(@start, @beat)

pub fn Playhead.new(start: Chain) -> Playhead {
  claim result.start == start and result.beat == 0

  Playhead { start, beat: 0, now: start }
}

pub fn Playhead.advance(edit self) {
  claim @start == old @start and @beat == old @beat + 1

  @now = @now.next()
  @beat += 1
}

pub fn Playhead.go_to(edit self, beat: Size) {
  claim @start == old @start and @beat == beat

  self = Playhead { start: @start, beat, now: @start.after(beat) }
}
