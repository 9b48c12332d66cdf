# Notes

## Open questions about the spec
- **What is an accent?** The spec doesn't say. Here it's any mark from U+0300 to U+036F, whether it follows its letter or is composed with it, and also what sets ł, đ, ø, ħ, ŧ and ı apart from l, d, o, h, t and i. So ñ and ç are accented letters. ß, æ and œ aren't, since a keyboard turns them into two letters.
- **May a word that has an accent gain another?** Here it may, so "compañia" becomes "compañía". A letter that has an accent is never touched, and a clue that contradicts it doesn't match.
- **What does the threshold hold back in an unseen word?** Here each letter has its own deciding clue, and each is held to the threshold by itself. So such a word can gain one accent and not another.

## Rules that must always hold
1. Only accents change. Stripping them from the output gives the same text as stripping them from the input.
2. An accent that I typed is kept.
3. The strongest clue that matches decides.
4. A word stays as I typed it if that clue is below my threshold.
5. Every change is reported, with its clue and that clue's strength.

## Other rules
- Context stops at `.`, `!`, `?` and `…`, and at the end of a sample. A line break is just a space.
- Those marks don't stop it inside an address, but they do at the end of one, even before a closing quote or bracket.
- An apostrophe or a hyphen separates words. In a clue, typographic quotes and apostrophes count as `"` and `'`.
- An invisible character, such as a soft hyphen or a byte order mark, is kept and has no effect on any clue. A decision covers those that follow its letters. A zero-width space separates words.
- A capital Σ that ends a word counts as ς, and elsewhere as σ.
- Each clue stands for the spelling that it was seen with most. On a tie, that's the one that sorts first by code point, so a bare letter comes before an accented one.
- Of two equally strong clues, the one whose kind comes first in `Clue` decides, and of two endings, the shorter.
- A known word whose typed accents agree with no matching clue stays as typed, and isn't reported.
- Of two equally strong windows of letters, the narrower decides, and then the one that reaches less far back.
- Letter clues are learned from each distinct spelling once, however often the samples use it.
