// What people call a venue, a preset or a display.
pub type Name = Text
  where not it.is_blank() and it.char_count() <= 100, "must have 1 to 100 characters"
