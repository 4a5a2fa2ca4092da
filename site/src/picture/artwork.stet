// A drawing of each kind of scrap. Each is centred on the origin, and is about 90 units high,
// and 58 across for each column that it fills.
import math { tau }
import ../rules/scrap { Kind }
import ./shapes { Color, Shape, box, circle, ink, oval, repeated }

const steel: Color = 0xc3ced4
const dull_steel: Color = 0x8695a0
const rubber: Color = 0x5b626c
const rust: Color = 0xb4602f
const leather: Color = 0x9a6238
const brass: Color = 0xe8b93e

pub fn artwork(kind: Kind) -> List<Shape> {
  match kind {
    :bicycle => bicycle(0xe4523f, "M30 -35 q-2 -7 -17 -5")
    :delivery_bike => bicycle(0xa9d15c, "M30 -35 q-2 -7 -17 -5") + basket()
    :racer => bicycle(0x58d0b4, "M30 -32 h15 q10 6 0 15 h-5")
    :tandem => tandem()
    :penny_farthing => penny_farthing()
    :safe => safe()
    :anchor => anchor()
    :handcart => handcart()
    :bathtub => bathtub()
    :gate => gate()
    :churn => churn()
    :pram => pram()
    :trolley => trolley()
    :bedspring => bedspring()
    :oil_drum => oil_drum()
    :cup => cup()
    :bell => bell()
    :kettle => kettle()
    :boot => boot()
    :cone => cone()
    :tyre => tyre()
  }
}

fn wheel(x: F64, y: F64, radius: F64, spokes: Int = 12) -> List<Shape> {
  turn = tau / F64(spokes)
  rays = repeated(spokes, n => "M{x} {y} l{radius * (n * turn).cos()} {radius * (n * turn).sin()} ")
  [
    :line(dull_steel, 1.0, rays),
    :line(rubber, 5.0, circle(x, y, radius)),
    :line(steel, 1.8, circle(x, y, radius - 3.0) + circle(x, y, 2.0)),
  ]
}

fn bicycle(paint: Color, handlebar: Str) -> List<Shape> {
  parts: List<Shape> = [
    :line(
      paint,
      5.0,
      "M-52 12 L-9 14 L-23 -24 Z M-23 -24 H33 M-9 14 L37 -15 M30 -33 L41 -2 L52 12",
    ),
    :line(steel, 3.5, "M-23 -24 l-3 -9 M-9 14 l7 12 h7 {circle(-9.0, 14.0, 6.0)} {handlebar}"),
    :line(leather, 6.0, "M-36 -36 q8 3 19 1"),
  ]
  wheel(-52.0, 12.0, 31.0) + wheel(52.0, 12.0, 31.0) + parts
}

fn basket() -> List<Shape> {
  [:fill(0xd8b072, "M40 -41 h28 l-4 18 h-20 Z"), :line(leather, 1.2, "M42 -35 h24 M43 -29 h22")]
}

fn tandem() -> List<Shape> {
  frame = "M-82 12 L-42 14 L-54 -24 Z M-54 -24 H63 M-42 14 H20 L8 -24 Z M20 14 L67 -15 M60 -33 L71 -2 L82 12"
  bars = "M-54 -24 l-3 -9 M8 -24 l-3 -9 M60 -35 q-2 -7 -17 -5 M5 -28 q-10 -8 -22 -4"
  parts: List<Shape> = [
    :line(0x62a5f2, 5.0, frame),
    :line(steel, 3.5, bars + circle(-42.0, 14.0, 6.0) + circle(20.0, 14.0, 6.0)),
    :line(leather, 6.0, "M-67 -36 q8 3 19 1 M-3 -37 q8 3 19 1"),
  ]
  wheel(-82.0, 12.0, 31.0) + wheel(82.0, 12.0, 31.0) + parts
}

fn penny_farthing() -> List<Shape> {
  parts: List<Shape> = [
    :line(brass, 5.0, "M-42 31 Q-38 -34 12 -39 L16 5"),
    :line(steel, 3.5, "M12 -39 v-9 q10 -3 15 3 M16 5 l8 9 h7"),
    :line(leather, 6.0, "M-18 -42 q8 1 17 -3"),
  ]
  wheel(16.0, 5.0, 39.0, spokes: 20) + wheel(-42.0, 31.0, 13.0, spokes: 8) + parts
}

fn safe() -> List<Shape> {
  [
    :fill(dull_steel, box(-40.0, 34.0, 14.0, 10.0) + box(26.0, 34.0, 14.0, 10.0)),
    :fill(0x3f7a5c, box(-47.0, -42.0, 94.0, 78.0)),
    :line(brass, 1.6, box(-38.0, -34.0, 76.0, 62.0)),
    :fill(steel, circle(-6.0, -12.0, 14.0)),
    :line(ink, 1.8, circle(-6.0, -12.0, 6.0) + "M-6 -26 v5 M-6 2 v-5 M-20 -12 h5 M8 -12 h-5"),
    :line(brass, 4.5, "M24 -22 v20 M-43 -26 v10 M-43 6 v10"),
  ]
}

fn anchor() -> List<Shape> {
  [
    :line(dull_steel, 5.0, circle(0.0, -35.0, 8.0)),
    :line(dull_steel, 9.0, "M0 -25 V38 M-42 4 Q-34 38 0 39 Q34 38 42 4"),
    :fill(dull_steel, "M-46 -12 l17 22 l-24 4 Z M46 -12 l-17 22 l24 4 Z"),
    :line(rust, 7.0, "M-24 -16 H24"),
  ]
}

fn handcart() -> List<Shape> {
  parts: List<Shape> = [
    :line(dull_steel, 5.0, "M36 -4 L84 -26 M42 2 L54 40"),
    :fill(rust, "M-84 -38 H52 L42 8 H-74 Z"),
    :line(0x7c3d1e, 1.8, "M-80 -23 H48 M-77 -8 H45 M-52 -38 V8 M22 -38 V8"),
    :line(leather, 7.0, "M72 -21 L85 -27"),
  ]
  parts + wheel(-42.0, 17.0, 26.0, spokes: 8)
}

fn bathtub() -> List<Shape> {
  [
    :line(brass, 6.0, "M-48 28 l-8 13 M48 28 l8 13 M66 -26 v-14 q-8 -7 -15 2"),
    :fill(0xe6e3d6, "M-80 -22 H80 Q78 32 44 32 H-44 Q-72 32 -80 -22 Z"),
    :fill(0xc79a6b, "M42 -20 h16 q2 22 -5 30 q-8 -12 -11 -30 Z" + oval(-50.0, 4.0, 8.0, 5.0)),
    :line(0xfaf8ee, 8.0, "M-83 -24 H83"),
  ]
}

fn gate() -> List<Shape> {
  bars = repeated(7, n => "M{-60.0 + 20.0 * n} 34 V{-36.0 + 4.0 * (n - 3.0).abs()} ")
  spikes = repeated(7, n => "M{-60.0 + 20.0 * n} {-46.0 + 4.0 * (n - 3.0).abs()} l5 11 h-10 Z ")
  [
    :line(0x86a9a0, 3.0, bars + circle(-30.0, -4.0, 8.0) + circle(30.0, -4.0, 8.0)),
    :line(0x6b948a, 6.0, "M-81 -36 V42 M81 -36 V42 M-81 -16 H81 M-81 34 H81"),
    :fill(rust, spikes),
  ]
}

fn churn() -> List<Shape> {
  [
    :line(dull_steel, 4.0, "M-24 -18 q-22 -4 -18 12 l10 4 M24 -18 q22 -4 18 12 l-10 4"),
    :fill(0xb4bfc4, "M-17 -36 H17 V-26 L32 -8 V43 H-32 V-8 L-17 -26 Z"),
    :line(dull_steel, 5.0, "M-32 -6 H32 M-32 41 H32"),
    :line(steel, 8.0, "M-20 -39 H20"),
  ]
}

fn pram() -> List<Shape> {
  parts: List<Shape> = [
    :line(steel, 3.5, "M-26 31 L12 10 M24 31 L-14 10 M34 -8 L46 -34 h9"),
    :fill(0x8a74c4, "M-46 -10 H38 Q36 18 10 18 H-18 Q-44 18 -46 -10 Z"),
    :fill(0x65529c, "M-46 -10 Q-46 -44 -6 -44 V-10 Z"),
    :line(0xb9a9e6, 1.6, "M-6 -10 L-23 -41 M-6 -10 L-39 -30 M-46 -10 H38"),
  ]
  parts + wheel(-28.0, 31.0, 12.0, spokes: 8) + wheel(26.0, 31.0, 12.0, spokes: 8)
}

fn trolley() -> List<Shape> {
  wires = repeated(7, n => "M{-30.0 + 11.0 * n} {-31.0 + n} L{-23.0 + 9.0 * n} 10 ")
  [
    :line(dull_steel, 1.6, wires + "M-37 -17 L48 -12 M-34 -3 L44 0"),
    :line(steel, 4.0, "M-52 -41 L-41 -32 L52 -24 L41 10 H-31 L-41 -32 M-31 10 L-37 29 H42"),
    :line(0xe4523f, 7.0, "M-55 -42 l7 3"),
    :fill(rubber, circle(-30.0, 37.0, 7.0) + circle(36.0, 37.0, 7.0)),
  ]
}

fn bedspring() -> List<Shape> {
  coil = "c22 2 22 13 0 10 c-5 -3 8 -4 0 0 ".repeat(6)
  [
    :line(0xd79a62, 2.4, repeated(7, n => "M{-76.0 + 23.0 * n} -30 {coil}")),
    :line(rust, 6.0, "M-83 -32 H83 M-83 32 H83 M-83 -41 V42 M83 -38 V42"),
    :fill(brass, circle(-83.0, -42.0, 5.0) + circle(83.0, -39.0, 5.0)),
  ]
}

fn oil_drum() -> List<Shape> {
  [
    :fill(0x3f78ab, "M-44 -37 H44 Q60 2 44 41 H-44 Z"),
    :fill(rust, "M0 -37 h30 q-4 20 -13 13 q-9 12 -17 -13 Z"),
    :line(0x7eb0d8, 1.9, "M-16 -37 Q-2 2 -16 41 M16 -37 Q30 2 16 41"),
    :fill(0x2b5880, oval(-44.0, 2.0, 11.0, 39.0)),
    :fill(steel, oval(-45.0, -16.0, 2.5, 5.0)),
  ]
}

fn cup() -> List<Shape> {
  [
    :line(steel, 5.0, "M-26 -30 q-26 -4 -18 14 q6 10 26 12 M26 -30 q26 -4 18 14 q-6 10 -26 12"),
    :fill(0xeaf1f7, "M-29 -40 H29 Q29 0 5 6 V22 L18 31 H-18 L-5 22 V6 Q-29 0 -29 -40 Z"),
    :line(0xa5b6c6, 1.9, "M17 -33 q-1 20 -11 29 M-28 -33 H28"),
    :fill(leather, box(-26.0, 31.0, 52.0, 12.0)),
  ]
}

fn bell() -> List<Shape> {
  [
    :line(0xb98a24, 5.0, circle(0.0, -35.0, 7.0)),
    :fill(0xb98a24, circle(5.0, 35.0, 8.0)),
    :fill(brass, "M0 -30 Q26 -30 27 -2 Q28 18 43 31 H-43 Q-28 18 -27 -2 Q-26 -30 0 -30 Z"),
    :line(0xfff0b0, 1.9, "M-8 -22 q-11 4 -11 22 M-32 22 H32"),
  ]
}

fn kettle() -> List<Shape> {
  [
    :line(rubber, 5.0, "M-28 -6 C-34 -50 22 -50 16 -6"),
    :line(0xd9814c, 9.0, "M24 24 Q42 20 41 0 q0 -10 9 -13"),
    :fill(0xe58f58, "M-44 41 Q-48 -14 -6 -14 Q36 -14 32 41 Z" + circle(-6.0, -18.0, 5.0)),
    :line(0xffd2ac, 1.9, "M-34 16 q2 -14 11 -19 M-24 -8 H12"),
  ]
}

fn boot() -> List<Shape> {
  [
    :fill(0x6f8f4a, "M-38 -40 H4 L2 4 Q16 12 36 16 Q47 20 46 35 H-36 Q-31 0 -38 -40 Z"),
    :line(0xa5c17d, 5.0, "M-38 -39 H4"),
    :fill(leather, "M-37 34 H47 V42 H-8 L-14 38 V43 H-37 Z"),
  ]
}

fn cone() -> List<Shape> {
  [
    :fill(0xf07830, "M-6 -42 H6 L30 35 H-30 Z"),
    :fill(0xf6f1e6, "M-13 -19 H13 L19 0 H-19 Z"),
    :fill(rubber, box(-42.0, 34.0, 84.0, 9.0)),
  ]
}

fn tyre() -> List<Shape> {
  tread = repeated(20, n => {
    (across, down) = ((n * tau / 20.0).cos(), (n * tau / 20.0).sin())
    "M{35.0 * across} {35.0 * down} l{6.0 * across} {6.0 * down} "
  })

  [
    :line(rubber, 21.0, circle(0.0, 0.0, 31.0)),
    :line(0x2f343b, 1.9, tread + circle(0.0, 0.0, 28.0)),
  ]
}
