// Rings, and the stacks that are made of them. Every length is in whole microns.

// A form shows the message that follows each `where`.
pub type Thickness = Int
  where 1 <= it <= 10_000, "Enter a whole number of microns, from 1 to 10,000."

pub fn microns(length: Int) -> Text { "{length.with_commas()} µm" }
