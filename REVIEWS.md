# Reviews

## 2027-01-09, at 62ab5a9
I found no wrong answer, panic or lost data, and one small bug, about speed.

### What I tried
All of it went through a separate program that imports the package.
- A second version, written in Python from the documented rules, on 3,000 real messages in each of nine languages, partly accented and with a house list. Each model was trained, saved, loaded and then taught. Every restored text agreed.
- Every accented letter, composed and decomposed, in each case and with both kinds of capitals, restored from a sample and from a list.
- Some 30,000 letters and marks in odd positions. Each model loaded, and teaching it gave the same bytes as training at once.
- 200,000 forged models with good checksums. The 36,479 that loaded were restored with, taught and saved without a panic.
- Paths, markup, formulas, ties, Greek headings, README.md's examples, and times on up to 21 MB.

### Bugs
1. **Teaching is over its time limit on samples that do have accents.** This is minor, since it takes under a second.
   - Input: train on two samples, "The cat sat in the sun, and it is a fine day to think of a walk. " repeated 310,000 times (20 MB), and "A café, a cafe.". Then teach "Thé á tó óf ánd ín ís.".
   - Right answer: under half as long as training. NOTES.md excepts only samples that "had no accents", and README.md says "no accents at all". These have an accent, and an ambiguous word.
   - What it did: training took 0.54 s, and teaching 0.76 s. On 20 MB made from the word pairs of English messages, with names such as São and Côte, a like sentence took 0.81 s against 0.96 s.
   - It's close to the case that the owner accepted, who may prefer to widen that exception.

### For the owner to decide
README.md or NOTES.md allows each of these, but each could hurt a user.
1. **Some paths and file names get broken.** With the sample "música canción", `../musica/cancion` is safe, but `../../musica/cancion` becomes `../../música/canción`. Accents are also added to `C:\musica\cancion`, `/2024/cancion`, `href="/musica"`, `[x](/musica)`, a path in backticks, `cancion.7z` and `CANCION.MP3`. Such text in a sample is also kept in the saved model, where an address wouldn't be.
2. **Restoring line by line with a long list is very slow,** since each call reads the list again. 51,677 lines of Spanish (2.6 MB) took 95 s with 10,000 entries, and 0.2 s with none or as one text. A caller can't read a list once and reuse it.
3. **Teaching a large corpus line by line slows down as it grows.** 5, 10 and 21 MB in twelve languages took 7, 22 and 49 s, where training at once took 2, 3 and 5 s. 20 MB of Spanish alone was fine, at 2.5 s.
4. **With Turkish capitals, listing a foreign name spoils it.** With "Intel" and "Linux" listed, "intel LINUX" becomes "ıntel LİNUX", at a strength of 1.
5. **A listed phrase rules each of its words everywhere.** With "à la carte" listed, "El va a casa" gets "à". The ticket asks for this, but README.md doesn't warn of it.
6. **A Vietnamese letter with one of its two accents never gets the other,** and nothing is reported. With "Việt" listed, "Viet" is mended and "Viêt" stays.
7. **A correct word that's unseen may gain a second accent.** With the sample "día", "médico" becomes "médíco".
8. **A subscript doesn't count as a digit.** With the sample "có", "CO2" is left alone, but "CO₂" becomes "CÓ₂". A model of real Vietnamese did the same.
9. **A list of 10,000 entries can slow a long text by about half.** 4 MB of Russian took 0.25 s with its commonest words listed, and 0.17 s with none. NOTES.md says "not noticeably", and test/long_list.stet allows twice as long.
