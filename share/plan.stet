// What a plan's lead writes down. A form shows the message that follows each `where`.

pub type Title = Text
  where not it.is_blank() and it.char_count() <= 120, "Enter a title of up to 120 characters."

pub type Theorem = Text where it.char_count() <= 2_000, "Keep the theorem to 2,000 characters."

pub data Heading { title: Title, theorem: Theorem }
