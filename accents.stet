// Restores missing accents by learning ranked clues from well-written samples.

pub module

import ./letters

// Returns the text as a keyboard without accents would have it, so that "Está" becomes "Esta".
pub fn strip(text: Str) -> Text { letters.strip(text) }
