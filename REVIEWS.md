# Reviews

## 2027-01-07, at 9a77e91
No bug was found.

### What was tried
Each trial used a new program that adds the package, in a native build. JavaScript builds weren't tried.

- **Answers.** 12,700 random lists and 3.6 million searches gave the same listing, indexes, range, letters and fill as a scan that was written in Python from README.md. The lists were plain, in both layouts, and keyed, with the Latin table and with random ones. They had empty names and spellings, long runs of duplicates, names that begin others, NUL and letters of one to four bytes, and sizes on each side of 16 names, 128 names and 254 bytes.
- **Damage.** 50,900 copies were cut, added to or changed in one byte, and then given a right checksum. None caused a panic, and none that was cut or added to opened. The 3,300 that opened answered as a scan of their own names and table does.
- **Old lists.** 694 lists that were stored by three earlier versions (rows, columns and keyed) open and answer rightly.
- **A million streets,** shuffled, sorted, reversed, all alike, numbered, Cyrillic, Chinese, and with a table of 20,000 entries. Storing and opening each took at most 1.2 s, and 300,000 keystrokes at most 0.5 s, apart from item 2 below. When all of the names share 240 bytes, which no real list does, a keyed list takes 7 s to store and 8 s to open.
- **The largest input.** 17.6 million names of 254 bytes are stored in 4.4 GB of rows, which open and answer rightly. A typed text of a million letters gets the right answer too.
- Each kind of refusal to store, and the demo with empty, accented and malformed arguments.

### For the owner to decide
These all do what README.md or NOTES.md says, but could hurt a user.

1. **The Latin table leaves letters that a plain keyboard lacks.** With "O‘Connell Street" (U+2018) and "Oak Road", O offers A and ‘, and OC finds nothing. So the driver can only pick that street from the list. The same goes for "Elm Road (North)" beside "Elm Road East", the dot in "Paral·lel", and the ễ in "Nguyễn Huệ", which is only spelled as E if its accents are separate code points. Storing gives no warning. Should the table cover these, or should a caller be able to find such names?
2. **One long name makes a plain list with a large alphabet over 100 times slower.** For a million streets in 3,000 Chinese letters, 300,000 keystrokes take 0.3 s. With one name of 85 letters (255 bytes) they take 35 s, where SPEC.md asks for seconds. Only the list's first four bytes show that this has happened. Should rule 6 keep its exception?
3. **A keyed list can pass three times the plain list's bytes.** A million French streets ("Rue de la …", "Avenue du Général …"), a random half of them all in capitals, take 19.5 MB against 6.0 MB, which is 3.25 times. Data that's merged from two sources could look like that. Does rule 7 count it as ordinary?
4. **Going past the end of the list panics, and it's easy to miss in testing.** With ELM and OAK, `names_in(matches.first, matches.first + 10)` panics. `callers_index(matches.first)` panics after Z is typed, but gives OAK's index after F, though neither has a match. Should README.md's keyed example test `count()` before it makes that call?
5. **The fill stops at a whole name,** which is the open question in NOTES.md. With ELM and ELM ROAD, ELM has no fill. That seems right, since the driver could otherwise never enter ELM.

## 2027-01-07, at 2aeef62
No bug was found, unless rule 7 is meant to cover JavaScript (item 7 below). This review looked where the one above didn't: at other kinds of build, and at what a whole navigator needs of the package. That review's five points still stand.

### What was tried
- **Other builds.** 1,500 random lists and 91,500 searches gave the answers of a new scan in Python, and the same sizes and checksums, in six builds: development, plain, release, `--min`, `--no-avx512` and JavaScript. So did 300 more lists in Wasm. They had U+FEFF, U+FFFD and letters that UTF-16 sorts differently. A million streets are stored as the same bytes in JavaScript as in native code. ARM and RISC-V programs build, but weren't run.
- **Memory.** From C, 72,000 searches had the stored bytes and the typed text read-only, and right beside an unreadable page. None faulted or changed its answer, and Valgrind found nothing in 1,440 of them. Opening a keyed million 60 times leaks nothing. The compiler refuses a program that replaces the bytes while it holds a fill.
- **Driving.** Each of a million streets was reached by pressing lit keys and adding each fill, in a plain list and in a keyed one.
- **Damage as a disk does it.** All 1,122 copies were refused, across the three layouts. They were half old and half new, had a sector wiped or two swapped, were padded or doubled, or had another layout's magic.
- **A million streets in 14 shapes,** such as a few very common names, names with their towns, mixed forms of accents, a name of a megabyte, and tables for pinyin, for a phone's keypad and for all of Unicode. 300,000 keystrokes took at most 1.2 s. A keyed list only took over five seconds to store or open (up to 7.2 s) where the names averaged over 120 bytes, and only passed three times the plain list's bytes with the table of 1.1 million entries.
- **As a user.** Catching and printing each kind of failure, storing and opening a small list at build time, a caller's own claims, `stet release` and `stet publish`.

### For the owner to decide
6. **A navigator that's called once for each keystroke can't keep its list open.** A `Guide` borrows the bytes, so a record that holds both is refused (`borrow-escapes`), and so is a handle for C, Python or JavaScript (`not-exportable`). A million streets are too many to open as a constant. That leaves running the whole keyboard loop inside one call, or opening on every keystroke, which takes 10 ms for a plain million and 0.9 s and 180 MB for a keyed one. README.md says that a guide borrows, but not what follows. Should there be a guide that owns its bytes?
7. **A JavaScript build misses rule 7's five seconds.** `stet run --js --release test/keyed_million.stet` stops at "storing took more than 5s". With the limit lifted, storing takes 9.9 s and opening 11.4 s, and the answers are right. A Wasm release takes 1.9 s and 1.4 s, and passes. README.md mentions JavaScript builds, but not their speed. Is rule 7 only for native code and Wasm?
8. **A program that says `must not panic` can't be released with this package,** though README.md says "No crashes". With that line, README.md's first example is refused at `encode`, `open` and `search`, for panics and guards inside the package. With `must only panic explicitly`, it's refused at `names_in(matches.first, matches.end)` until the caller tests that range itself. A caller can write `claim never panics` instead, which is proved and releases. Should README.md say so?
9. **README.md's way to spell ü as UE misses a ü that's written as u and U+0308.** With its keyed example's table, "Mühlenweg" in that form is spelled MUHLENWEG, so neither MUE nor Mü finds it. The unaltered table spells both forms alike, and README.md suggests a keyed list for names in another form of accents. Should it say to compose the names before using such a table?

## 2027-01-07, the owner's answers
All nine points above are settled. Points 1, 4, 6, 8 and 9 were faults, and have been mended. Points 2, 3, 5 and 7 stay as they were, and NOTES.md's rules now say so.
