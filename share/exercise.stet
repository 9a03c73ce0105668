// What an exercise has besides its line.

pub type Title = Text
  where not it.is_blank() and it.char_count() <= 80, "Enter a title of up to 80 characters."

// What the customer said when they reported the fault.
pub type Report = Text where it.char_count() <= 500, "Keep the report to 500 characters."

pub table Stage | label: Str {
  draft         | "Draft"
  open          | "Open"
  closed        | "Closed"
}

// What orders those with the same outcome: the minutes that they spent, or the minutes that their
// choices lost.
pub table Ranking | label: Str {
  minutes_spent   | "Minutes spent"
  method          | "Method"
}

// Where one trainee stands on one exercise. The best comes first.
pub table Outcome | label: Str {
  full            | "Full credit"
  lucky           | "Lucky guess"
  wrong           | "Wrong stretch"
  unfinished      | "Unfinished"
  working         | "Still working"
  not_started     | "Not started"
}

// Minutes, to one decimal place.
pub type Tenths = Decimal(1)
