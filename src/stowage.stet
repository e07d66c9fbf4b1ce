// A vessel's stow plan.
import unicode

pub type Vessel = Text
  where not unicode.trim(it).is_empty() and it.char_count() <= 100, "must be 1 to 100 characters"

pub data Plan { vessel: Vessel }
