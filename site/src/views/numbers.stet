// Numbers as the page writes them.

pub fn hours(count: Int) -> Text { "{count.with_commas()} h" }

pub fn signed(number: Int) -> Text {
  sign = if number > 0 { "+" } else if number < 0 { "−" } else { "" }
  "{sign}{number.abs().with_commas()}"
}

expect [signed(1200), signed(0), signed(-3)] == ["+1,200", "0", "−3"]
