# Reviews

## 2027-01-09, at 62ab5a9
I found no wrong answer, panic or lost data, and one small bug, about speed.

### What I tried
All of it went through a separate program that imports the package.
- A second version, written in Python from the documented rules, on 3,000 real messages in each of nine languages, partly accented and with a house list. Each model was trained, saved, loaded and then taught. Every restored text agreed.
- Every accented letter, composed and decomposed, in each case and with both kinds of capitals, restored from a sample and from a list.
- Some 30,000 letters and marks in odd positions. Each model loaded, and teaching it gave the same bytes as training at once.
- 200,000 forged models with good checksums. The 36,479 that loaded were restored with, taught and saved without a panic.
- Paths, markup, formulas, ties, Greek headings, README.md's examples, and times on up to 21 MB.

### Bugs
1. **Teaching is over its time limit on samples that do have accents.** This is minor, since it takes under a second.
   - Input: train on two samples, "The cat sat in the sun, and it is a fine day to think of a walk. " repeated 310,000 times (20 MB), and "A café, a cafe.". Then teach "Thé á tó óf ánd ín ís.".
   - Right answer: under half as long as training. NOTES.md excepts only samples that "had no accents", and README.md says "no accents at all". These have an accent, and an ambiguous word.
   - What it did: training took 0.54 s, and teaching 0.76 s. On 20 MB made from the word pairs of English messages, with names such as São and Côte, a like sentence took 0.81 s against 0.96 s.
   - It's close to the case that the owner accepted, who may prefer to widen that exception.

### For the owner to decide
README.md or NOTES.md allows each of these, but each could hurt a user.
1. **Some paths and file names get broken.** With the sample "música canción", `../musica/cancion` is safe, but `../../musica/cancion` becomes `../../música/canción`. Accents are also added to `C:\musica\cancion`, `/2024/cancion`, `href="/musica"`, `[x](/musica)`, a path in backticks, `cancion.7z` and `CANCION.MP3`. Such text in a sample is also kept in the saved model, where an address wouldn't be.
2. **Restoring line by line with a long list is very slow,** since each call reads the list again. 51,677 lines of Spanish (2.6 MB) took 95 s with 10,000 entries, and 0.2 s with none or as one text. A caller can't read a list once and reuse it.
3. **Teaching a large corpus line by line slows down as it grows.** 5, 10 and 21 MB in twelve languages took 7, 22 and 49 s, where training at once took 2, 3 and 5 s. 20 MB of Spanish alone was fine, at 2.5 s.
4. **With Turkish capitals, listing a foreign name spoils it.** With "Intel" and "Linux" listed, "intel LINUX" becomes "ıntel LİNUX", at a strength of 1.
5. **A listed phrase rules each of its words everywhere.** With "à la carte" listed, "El va a casa" gets "à". The ticket asks for this, but README.md doesn't warn of it.
6. **A Vietnamese letter with one of its two accents never gets the other,** and nothing is reported. With "Việt" listed, "Viet" is mended and "Viêt" stays.
7. **A correct word that's unseen may gain a second accent.** With the sample "día", "médico" becomes "médíco".
8. **A subscript doesn't count as a digit.** With the sample "có", "CO2" is left alone, but "CO₂" becomes "CÓ₂". A model of real Vietnamese did the same.
9. **A list of 10,000 entries can slow a long text by about half.** 4 MB of Russian took 0.25 s with its commonest words listed, and 0.17 s with none. NOTES.md says "not noticeably", and test/long_list.stet allows twice as long.

## 2027-01-09, at 8ea2cfc
I looked where the review above didn't. I found no panic or lost data, and two minor answers that NOTES.md or README.md rules out. The code hasn't changed since that review, so its bug and its gaps still stand.

### What I tried
All of it went through a separate program that imports the package.
- Vim's tutorial in 25 languages, with models of software messages: as written, stripped, half accented, decomposed and in capitals, at three thresholds. Every text and decision agreed with the release before saving (dc62592), and with a model that 9cc0e8e saved and this release loaded and taught.
- The same tutorials with decomposed samples, with CR LF and other spaces, twice over, and with a third of their words listed. No answer changed that shouldn't. In the 19 languages where I restored the output again, it stayed.
- Some 208,000 code points, assigned or not, in eight positions and with both kinds of capitals, through training, saving, loading, restoring and the list. None panicked.
- Swapping addresses and numbers in a sample, in five contexts, and comparing the saved bytes.
- Times on seven sets of samples of 20 MB. Training was faster than at dc62592, and restoring within about 10% of it. Loading took under a third as long as training. Restoring kept in proportion up to 100 MB, and on ten kinds of repetitive text.
- One model shared by 64 tasks with different lists, teaching a copy of a model, odd thresholds, and odd words given to `rules`.

### Bugs
1. **In Greek, a tie goes to the accented spelling.** This is minor, since it changes text only at a threshold of 0.5 or less.
   - Input: train on "Η μέρα. Ή όχι.", and restore "Η ζωη" at a threshold of 0.5.
   - Right answer: "Η" stays. NOTES.md says that on a tie "a bare letter comes before an accented one", and with "El día. Él no.", "El sol" does stay.
   - What it did: `Η -> Ή: the usual spelling, strength 0.500`, which turns "the" into "or". At the default threshold, the text stays, but the decision names "ή".
   - The same goes for ά, έ and ί, and for Russian "за́мок" against "замок", but not for ό, ύ or ώ. That line of NOTES.md also says "first by code point", which the program follows. Its two halves disagree here, so the owner may prefer to reword it.
2. **Without Turkish capitals, I can get its dot.** This is minor too, and the result is good Turkish.
   - Input: train on "i\u{307}zmir", which is what Python's `lower()` makes of "İzmir". Restore "Izmir".
   - Right answer: "Izmir". README.md says "Without the option, I never gets its dot".
   - What it did: it gave "I\u{307}zmir", which shows as "İzmir". With such a sample, a correct "izmir" also gains a second dot, with either kind of capitals, though the rules allow that.

### For the owner to decide
README.md or NOTES.md allows each of these, but each could hurt a user.
1. **Placeholders, markup and inline data get broken.** With a model of real Spanish, `{numero}` becomes `{número}`, and so do `${numero}` and `%(numero)s`. With real French, `<a href="x">` becomes `<à href="x">`, and `&egrave;` becomes `&égrave;`. A `data:` URL isn't an address, so one with 40 KB of base64 got 3 accents from French and 15 from Czech, which spoils the data.
2. **Italian that's typed with an apostrophe for an accent gets both.** With a model of real Italian, "Perche' la citta'" becomes "Perché' la città'". That's a common way to type Italian on a limited keyboard.
3. **Roman numerals gain accents.** With real Turkish and Turkish capitals, "II. Mehmet" becomes "İİ. Mehmet", and "XIX." becomes "XİX.". With real Czech, "XVI." becomes "XVÍ.".
4. **Parts of a code that begins with a digit are saved.** README.md says that the bytes leave out "anything that begins with a digit", but that stops at a hyphen. From "4F7K-QWER-TYUI" they keep "qwer" and "tyui", from a UUID each group that begins with a letter, and from "12345678-Z" the "z". A reader could take such keys to be private.
5. **Romanian's two forms of ș and ț compete.** Real samples have both the comma and the older cedilla, and the output then mixes them: 92 of 1,606 such letters had a cedilla. With "ea și el. tu şi eu.", the "si" of "noi si voi" gets neither, since each has half of the cases.
