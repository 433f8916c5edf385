// The kinds of text that people send, each with a generous size.

pub type Name = Text
  where not it.is_blank() and it.size <= 100, "must have 1 to 100 bytes, and not be blank"

pub type Note = Text
  where not it.is_blank() and it.size <= 4_000, "must have 1 to 4,000 bytes, and not be blank"
