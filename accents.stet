// Restores missing accents by learning ranked clues from well-written samples.

pub module
