// Draws a loop as string art. Each pattern of hands has a pin on a circle, in counting order, and a
// thread goes from pin to pin as the beats pass.
import math { tau }
import ../rules/chain { Chain }
import ../rules/cycle { Cycle }
import ../rules/group { group_count }

// Any more would be a blur.
pub const most_threads = 1023
const most_pins = 128

const radius = 96.0

pub view Wheel(start: Chain, cycle: Cycle, now: Chain) {
  live thread_count = min(cycle.lead_in + cycle.length, most_threads)
  live thread = thread_from(start, @thread_count)
  live pin_count = group_count(start.size)

  (x, y) = pin(now.squeezing.bits, @pin_count)

  <svg
    viewBox="-102 -102 204 204"
    role="img"
    aria-label="A thread through each pattern of hands that the chain makes"
  >
    <circle class="rim" r={radius}/>
    <polyline
      class="thread"
      points={@thread}
      stroke-width={min(5.0 / F64(@thread_count).sqrt(), 1.4)}
    />
    if @pin_count <= most_pins {
      for pattern in 0..@pin_count {
        (pin_x, pin_y) = pin(pattern, @pin_count)
        <circle class="pin" cx={pin_x} cy={pin_y} r="1.4"/>
      }
    }
    <polyline class="needle" points={thread_from(now, 1)}/>
    <circle class="bead" cx={x} cy={y} r="5"/>
  </svg>
}

fn thread_from(chain: Chain, beats: Size) -> Text {
  pins = chain.beats(beats + 1).map(now => pin(now.squeezing.bits, group_count(chain.size)))
  pins.map(((x, y)) => "{x.to_fixed(1)},{y.to_fixed(1)}").join(" ")
}

// The half step makes the picture symmetrical.
fn pin(pattern: Int, pin_count: Int) -> (F64, F64) {
  angle = tau * (F64(pattern) + 0.5) / F64(pin_count)
  (radius * angle.sin(), radius * angle.cos())
}
