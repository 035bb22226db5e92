// A short text that people know something by: a plugin's or a bundle's name, or a sale's reference.
pub type Label = Text
  where not it.is_blank() and it.char_count() <= 200, "must be 1 to 200 characters"
