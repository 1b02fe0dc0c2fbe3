// Weights are in kilograms, and are exact to the gram.
pub type Kg = Decimal(3)

// What a scale or the stock book says. A form shows the message that follows a `where`.
pub type Weight = Kg where 0 <= it <= 1_000_000, "Enter a weight from 0 to 1,000,000 kg."

// How much of a powder goes into one batch.
pub type Portion = Kg where 0 < it <= 1_000_000, "Enter a weight from 0.001 to 1,000,000 kg."

// Shows every decimal place, so that the figures in a column line up.
pub fn figure(weight: Kg) -> Text { weight.text().with_commas() }

// For a weight in a sentence.
pub fn kg(weight: Kg) -> Text { "{weight.text().without_trailing_zeros().with_commas()} kg" }

expect figure(1250.5) == "1,250.500"
expect kg(1250.5) == "1,250.5 kg" and kg(100) == "100 kg" and kg(0) == "0 kg"
