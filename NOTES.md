# Notes

## Open questions about the spec
None.

## Rules that must always hold
These hold with Turkish capitals and without, and with any list of house spellings.
1. Only accents change. Stripping them from the output gives the same text as stripping them from the input.
2. An accent that I typed is kept.
3. The strongest clue that matches decides.
4. A word stays as I typed it if that clue is below my threshold.
5. Every change is reported, with its clue and that clue's strength.
6. An address, a name in markup, a Greek word in capitals or a Roman numeral comes back exactly as I typed it, and teaches no spelling.
7. However a model came about, by any run of training, teaching, saving and loading, it answers alike with one trained at once on the same samples. That means the same text and decisions, field for field, for every text, threshold and list, and the same ambiguous words and ranked clues, in the same order. The one exception is in rule 10.
8. Bad bytes never crash my program, and a damaged model is never used. Bytes that were forged with care may load, but that model keeps rules 1 to 6, and no use of it panics.
9. A saved model holds none of my samples' addresses, and none of what counts as `<number>`. Swapping one for another of its kind changes no byte. The one exception is in rule 10.
10. A model that any release saved loads in every later one, and can be taught and saved again. If it was saved before the rules for paths, markup, Roman numerals and a dotted i, it keeps what it learned then, and anything that it held. README.md has to say that training again clears it.
11. A listed word never gains an accent that my list doesn't give it. With Turkish capitals, a listed i gives I its dot.
12. Words that aren't on my list get the same text and decisions as they do without it.

## Other rules
These are the rules that neither SPEC.md nor README.md gives.

### Accents and case
- An accent is any mark from U+0300 to U+036F, whether it follows its letter or is composed with it, and also what sets ł, đ, ø, ħ, ŧ and ı apart from l, d, o, h, t and i.
- A tonos may be among other accents, as in ΐ or ἄ, but a grave or a circumflex isn't one.
- With Turkish capitals, only a bare I is the capital of ı, so Î is still the capital of î.
- İ with a combining dot spells a plain i too. A typed i with that dot is a typed accent, as İ is, so a clue for ı doesn't match it. In a model that learned the dot as an accent, it still matches those spellings.
- A capital Σ that ends a word counts as ς, and elsewhere as σ. One with a combining accent is always σ, except when a word is looked up in the list of house spellings.

### Reading a text
- An apostrophe, a hyphen or a zero-width space separates words.
- Context stops at the end of a sentence or a sample, and a line break is just a space. A stop at the end of an address ends its sentence, even before a closing quote or bracket.
- A digit is a decimal one, of any script. A subscript isn't one, so "CO₂" may gain an accent.
- An accented letter isn't one from a to z, even if its accent is combining, so "llegó.él" isn't an address. The letter or digit after a path's slash or backslash may be of any script or case, the quotes before a slash are Unicode's, and `;base64,` has to be in small letters.
- A name in markup counts as a word in its neighbors' clues, but its endings don't, and it's saved without its accents. That goes for one that's in Greek capitals or is a Roman numeral too. A tag's small letter may be of any script.
- Invisible characters, a zero-width space among them, don't count when a word is said to be directly beside a mark. A decision covers those that follow its letters.

### Clues
- Each clue stands for the spelling that it was seen with most.
- Each letter of an unseen word meets the threshold by itself, so such a word can gain one accent and not another.
- Letter clues are learned from each distinct spelling once, however often the samples use it. Otherwise, a sample that's taught twice counts twice.
- Of two equally strong clues, the one whose kind comes first in `Clue` decides. Of two endings, it's the shorter. Of two windows of letters, it's the narrower, and then the one that reaches less far back. Tied clues that can't hold at the same place are listed by `rules` in the order that the samples have them.

### Saved models
- The same samples, in the same order and with the same capitals, are saved as the same bytes, however they were split between training and teaching. Saving a model that was just loaded, or was then taught no samples, gives the bytes that it came from.
- Loading looks at the first eight bytes, then at the version, and then at the rest. So a model that's cut or changed within those eight is refused as not a saved model, and one whose version was raised as a newer format, even if damage did that.
