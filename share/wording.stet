// How figures are written for people.
import ./sections { Centimeters }

// Leaves out the zeros at the end of a fraction, and never rounds.
pub fn meters(distance: Centimeters) -> Text {
  (whole, hundredths) = ((distance / 100).with_commas(), distance % 100)
  if hundredths == 0 { return "{whole} m" }
  if hundredths % 10 == 0 { return "{whole}.{hundredths / 10} m" }
  "{whole}.{hundredths.zero_pad(2)} m"
}

expect [0, 105, 2_250, 120_000].map(meters) == ["0 m", "1.05 m", "22.5 m", "1,200 m"]
