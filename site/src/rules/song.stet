// A song is everything that the player chooses.
import ./band { Band }
import ./chain { Chain }

pub const slowest_tempo = 60
pub const fastest_tempo = 600

// In beats a minute.
pub type Tempo = Int where slowest_tempo <= it <= fastest_tempo

// Each scale has five notes, which sound well together in any order.
pub table Scale | label: Str | steps: [Int; 5] {
  sunny         | "Sunny"    | [0, 2, 4, 7, 9]
  dusky         | "Dusky"    | [0, 3, 5, 7, 10]
  misty         | "Misty"    | [0, 2, 3, 7, 8]
  dreamy        | "Dreamy"   | [0, 2, 4, 7, 11]
}

pub fn Scale.semitones(self, degree: Int) -> Int {
  12 * degree.floor_div(5) + @steps[degree.floor_mod(5)]
}

expect Scale.sunny.semitones(0) == 0 and Scale.dusky.semitones(6) == 15

pub data Song { chain: Chain, band: Band, scale: Scale, tempo: Tempo }

// This rounds down to a microsecond only once, so a long loop's time doesn't fall short.
pub fn time_of_beats(count: Int, tempo: Tempo) -> Duration { 1m * count / tempo }

// The same for one beat, but unrounded, since rounding could tip the guess at some taps' tempo.
pub fn beat_ms(tempo: Tempo) -> F64 { 60_000.0 / F64(tempo) }
