# Notes

## Open questions about the spec
None.

## Rules that must always hold
These hold with Turkish capitals and without, and with any list of house spellings.
1. Only accents change. Stripping them from the output gives the same text as stripping them from the input.
2. An accent that I typed is kept.
3. The strongest clue that matches decides.
4. A word stays as I typed it if that clue is below my threshold.
5. Every change is reported, with its clue and that clue's strength.
6. An address, a name in markup, a Greek word in capitals or a Roman numeral comes back exactly as I typed it, and teaches no spelling.
7. However a model came about, by any run of training, teaching, saving and loading, it answers alike with one trained at once on the same samples. That means the same text and decisions, field for field, for every text, threshold and list, and the same ambiguous words and ranked clues, in the same order. The one exception is in rule 10.
8. Bad bytes never crash my program, and a damaged model is never used. Bytes that were forged with care may load, but that model keeps rules 1 to 6, and no use of it panics.
9. A saved model holds none of my samples' addresses, and none of what counts as `<number>`. Swapping one for another of its kind changes no byte. The one exception is in rule 10.
10. A model that any release saved loads in every later one, and can be taught and saved again. If it was saved before the rules for paths, markup, Roman numerals and a dotted i, it keeps what it learned then, and anything that it held. README.md has to say that training again clears it.
11. A listed word never gains an accent that my list doesn't give it.
12. Words that aren't on my list get the same text and decisions as they do without it.

## Other rules
- An accent is any mark from U+0300 to U+036F, whether it follows its letter or is composed with it, and also what sets ł, đ, ø, ħ, ŧ and ı apart from l, d, o, h, t and i. So ñ, ç and Cyrillic й are accented letters, and ß, æ and œ aren't.
- A word that has an accent may gain another, so "compañia" becomes "compañía", unless it's an unseen word that has a Greek vowel with an acute. That acute may be among other accents, as in ΐ or ἄ, but a grave or a circumflex doesn't count. A letter that has an accent is never touched, and a clue that contradicts it doesn't match.
- Each letter of an unseen word has its own deciding clue, and meets the threshold by itself. So such a word can gain one accent and not another.
- Context stops at `.`, `!`, `?` and `…`, and at the end of a sample. A line break is just a space.
- Those marks don't stop it inside an address, but they do at the end of one, even before a closing quote or bracket.
- An accented letter isn't one from a to z, even if its accent is combining, so "llegó.él" isn't an address. The letter or digit after a path's slash or backslash may be of any script or case, the quotes before a slash are Unicode's, and `;base64,` has to be in small letters.
- A digit is a decimal one, of any script. A subscript isn't one, so "CO₂" may gain an accent.
- A name in markup counts as a word in its neighbors' clues, but its endings don't, and it's saved without its accents. That goes for one that's in Greek capitals or is a Roman numeral too. A tag's small letter may be of any script.
- Invisible characters, a zero-width space among them, don't count when a word is said to be directly beside a mark.
- An apostrophe or a hyphen separates words. In a clue, typographic quotes and apostrophes count as `"` and `'`. No other mark counts as its plain form, so a clue learned beside ¿, … or — doesn't match text that leaves it out or has ... or - for it.
- An invisible character, such as a soft hyphen or a byte order mark, is kept and has no effect on any clue. A decision covers those that follow its letters. A zero-width space separates words.
- With Turkish capitals, only a bare I is the capital of ı, so Î is still the capital of î. An I of an unseen word whose clue is for ı is right as typed, and isn't reported.
- İ with a combining dot spells a plain i too. A typed i with that dot is a typed accent, as İ is, so a clue for ı doesn't match it.
- In a model that learned the dot as an accent, a typed i with that dot still matches those spellings.
- A capital Σ that ends a word counts as ς, and elsewhere as σ. One with a combining accent is always σ, except when a word is looked up in the list of house spellings.
- Each clue stands for the spelling that it was seen with most. On a tie, that's the one that sorts first by code point alone, so an accented one may win, as ή does over η.
- Of two equally strong clues, the one whose kind comes first in `Clue` decides, and of two endings, the shorter. Tied clues that can't hold at the same place are listed by `rules` in the order that the samples have them.
- A known word whose typed accents agree with no matching clue stays as typed, and isn't reported.
- A listed word whose typed accents contradict its house spelling stays as typed, and isn't reported. It gains nothing from the list, the samples or an earlier entry.
- An address, a name in markup, a Greek word in capitals or a Roman numeral lists nothing in an entry, and the list doesn't reach one in the text.
- With Turkish capitals, a listed i is a dotted one. So with "Vim" listed, "VIM" becomes "VİM", and that dot counts as given by the list.
- Of two equally strong windows of letters, the narrower decides, and then the one that reaches less far back.
- Letter clues are learned from each distinct spelling once, however often the samples use it.
- A sample that's taught twice counts twice, apart from its letter clues. Teaching no samples changes nothing.
- The same samples, in the same order and with the same capitals, are saved as the same bytes, however they were split between training and teaching. Saving a model that was just loaded gives the bytes that it came from.
- Loading looks at the first eight bytes, then at the version, and then at the rest. So a model that's cut or changed within those eight is refused as not a saved model, and one whose version was raised as a newer format, even if damage did that.
- Loading takes time and memory in proportion to the bytes given, whatever sizes they claim.
- On 20 MB of prose, loading a model, and teaching it one more sentence, each take under half as long as training it, apart from one case that the owner has accepted, which README.md has to state: any sentence that gives many of the commonest words a second spelling, whether or not the samples had accents.
- A list of 10,000 house spellings doesn't make a long text noticeably slower, unless it has the text's commonest words. The text may then take about half as long again.
