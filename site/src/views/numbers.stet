// Numbers as the page writes them.
import ../rules/region { Points }

pub fn hours(count: Int) -> Text { "{count.with_commas()} h" }

pub fn signed(number: Int) -> Text {
  sign = if number > 0 { "+" } else if number < 0 { "−" } else { "" }
  "{sign}{number.abs().with_commas()}"
}

pub fn points(amount: Points) -> Text {
  if amount < 0 { "−{-amount}" } else if amount > 0 { "+{amount}" } else { "0" }
}

expect [points(1.5), points(0.0), points(-0.3)] == ["+1.5", "0", "−0.3"]
expect [signed(1200), signed(0), signed(-3)] == ["+1,200", "0", "−3"]
