// When things happen as a move is acted out, in the picture and in the sound. A moment is a share
// of the show's length, from 0 to 1.

pub const lift_length = 2600ms
pub const strain_length = 1200ms
pub const snip_length = 700ms

// The time from one moment to another, in a show of some length.
pub fn time_between(from: F64, to: F64, length: Duration) -> Duration {
  micros = (F64(length.micros()) * (to - from)).round().to_int() else panic("a moment is a number")
  micros * 1us
}

pub data Span { start: F64, end: F64 }

fn span(start: F64, end: F64) -> Span { Span { start, end } }

// Rises steadily from 0 to 1 over the span.
pub fn Span.steady(self, progress: F64) -> F64 {
  ((progress - @start) / (@end - @start)).clamp(0.0, 1.0)
}

// Rises from 0 to 1 over the span, with a gentle start and end.
pub fn Span.smooth(self, progress: F64) -> F64 {
  share = @steady(progress)
  share * share * (3.0 - 2.0 * share)
}

// A lift turns on these moments. To retime it, change them, and the rest will follow.
pub const touches = 0.18
pub const grips = 0.2
pub const rises = 0.22
const is_up = 0.5
const is_over_skip = 0.72
pub const lets_go = 0.76
const lands = 0.86

// What the magnet does in a lift.
pub const descent = span(0.0, touches)
pub const hoist = span(rises, is_up)
pub const crossing = span(is_up - 0.04, is_over_skip)
pub const way_back = span(lets_go + 0.06, 1.0)

// What its load does, and the heap that's left.
pub const brightening = span(touches - 0.08, rises + 0.03)
pub const tightening = span(grips, rises + 0.08)
pub const slipping_off = span(rises, rises + 0.08)
pub const tags_go: F64 = rises + 0.02
pub const gathering = span(rises + 0.01, is_up - 0.08)
pub const settling = span(is_up - 0.16, is_up + 0.06)
pub const fall = span(lets_go, lands)
pub const takings = span(lets_go + 0.04, 1.0)

// A lift clanks as the magnet grips, and thuds as the load lands. A prize then rings a bell twice.
pub const thuds: F64 = lands - 0.01
pub const bell_gap: F64 = 1.0 / 24.0

// The crane reaches for a load that's too heavy, tugs at it and gives up.
pub const reaching = span(0.0, 0.3)
pub const tugging = span(reaching.end, 0.4)
pub const slackening = span(0.68, 0.72)
pub const giving_up = span(0.7, 1.0)
pub const groans: F64 = 1.0 / 3.0

// In a snip the cutters close, and then the chain parts.
pub const cuts = 0.35
pub const parting = span(cuts, 1.0)
pub const snaps: F64 = 1.0 / 3.0
