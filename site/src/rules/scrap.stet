// The things that people throw in canals.

// The most that a crane will lift, in kilograms.
pub const smallest_limit = 80
pub const largest_limit = 150
pub const limit_step = 10
pub type Limit = Int where smallest_limit <= it <= largest_limit and it % limit_step == 0

pub const usual_limit: Limit = 100

// Weights are in kilograms and values in pounds. Rubbish is worth less than nothing, since it has
// to be taken to the tip. A width is a number of the canal's columns.
pub table Kind   | label: Str       | weight: Int | value: Int | width: Int | is_iron: Bool {
  bicycle        | "bicycle"        | 15          | 20         | 3          | true
  delivery_bike  | "delivery bike"  | 25          | 25         | 3          | true
  racer          | "racing bike"    | 10          | 30         | 3          | true
  tandem         | "tandem"         | 30          | 35         | 4          | true
  penny_farthing | "penny-farthing" | 25          | 45         | 2          | true
  safe           | "safe"           | 80          | 50         | 2          | true
  anchor         | "anchor"         | 55          | 12         | 2          | true
  handcart       | "handcart"       | 45          | 8          | 3          | true
  bathtub        | "bathtub"        | 65          | 7          | 3          | true
  gate           | "garden gate"    | 40          | 6          | 3          | true
  churn          | "milk churn"     | 15          | 5          | 2          | true
  pram           | "pram"           | 20          | 6          | 2          | true
  trolley        | "trolley"        | 25          | 4          | 2          | true
  bedspring      | "bedspring"      | 35          | 3          | 3          | true
  oil_drum       | "oil drum"       | 30          | 2          | 2          | true
  cup            | "silver cup"     | 5           | 40         | 2          | false
  bell           | "brass bell"     | 25          | 30         | 2          | false
  kettle         | "copper kettle"  | 5           | 15         | 2          | false
  boot           | "old boot"       | 5           | -2         | 2          | false
  cone           | "traffic cone"   | 10          | -5         | 2          | false
  tyre           | "tyre"           | 20          | -10        | 2          | false
}

// Any crane can lift any one piece. Otherwise some iron could never come up, and no game would end.
claim every kind: Kind { 0 < kind.weight <= smallest_limit }

// A load that's worth this many pounds is a prize, as any bicycle is by itself.
pub const prize_value = 20

pub fn pounds(value: Int) -> Text {
  if value < 0 { "−£{-value}" } else { "£{value}" }
}

expect [pounds(-5), pounds(0), pounds(20)] == ["−£5", "£0", "£20"]
