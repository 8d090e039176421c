# Reviews

## 2027-01-07, at 9a77e91
No bug was found.

### What was tried
Each trial used a new program that adds the package, in a native build. JavaScript builds weren't tried.

- **Answers.** 12,700 random lists and 3.6 million searches gave the same listing, indexes, range, letters and fill as a scan that was written in Python from README.md. The lists were plain, in both layouts, and keyed, with the Latin table and with random ones. They had empty names and spellings, long runs of duplicates, names that begin others, NUL and letters of one to four bytes, and sizes on each side of 16 names, 128 names and 254 bytes.
- **Damage.** 50,900 copies were cut, added to or changed in one byte, and then given a right checksum. None caused a panic, and none that was cut or added to opened. The 3,300 that opened answered as a scan of their own names and table does.
- **Old lists.** 694 lists that were stored by three earlier versions (rows, columns and keyed) open and answer rightly.
- **A million streets,** shuffled, sorted, reversed, all alike, numbered, Cyrillic, Chinese, and with a table of 20,000 entries. Storing and opening each took at most 1.2 s, and 300,000 keystrokes at most 0.5 s, apart from item 2 below. When all of the names share 240 bytes, which no real list does, a keyed list takes 7 s to store and 8 s to open.
- **The largest input.** 17.6 million names of 254 bytes are stored in 4.4 GB of rows, which open and answer rightly. A typed text of a million letters gets the right answer too.
- Each kind of refusal to store, and the demo with empty, accented and malformed arguments.

### For the owner to decide
These all do what README.md or NOTES.md says, but could hurt a user.

1. **The Latin table leaves letters that a plain keyboard lacks.** With "O‘Connell Street" (U+2018) and "Oak Road", O offers A and ‘, and OC finds nothing. So the driver can only pick that street from the list. The same goes for "Elm Road (North)" beside "Elm Road East", the dot in "Paral·lel", and the ễ in "Nguyễn Huệ", which is only spelled as E if its accents are separate code points. Storing gives no warning. Should the table cover these, or should a caller be able to find such names?
2. **One long name makes a plain list with a large alphabet over 100 times slower.** For a million streets in 3,000 Chinese letters, 300,000 keystrokes take 0.3 s. With one name of 85 letters (255 bytes) they take 35 s, where SPEC.md asks for seconds. Only the list's first four bytes show that this has happened. Should rule 6 keep its exception?
3. **A keyed list can pass three times the plain list's bytes.** A million French streets ("Rue de la …", "Avenue du Général …"), a random half of them all in capitals, take 19.5 MB against 6.0 MB, which is 3.25 times. Data that's merged from two sources could look like that. Does rule 7 count it as ordinary?
4. **Going past the end of the list panics, and it's easy to miss in testing.** With ELM and OAK, `names_in(matches.first, matches.first + 10)` panics. `callers_index(matches.first)` panics after Z is typed, but gives OAK's index after F, though neither has a match. Should README.md's keyed example test `count()` before it makes that call?
5. **The fill stops at a whole name,** which is the open question in NOTES.md. With ELM and ELM ROAD, ELM has no fill. That seems right, since the driver could otherwise never enter ELM.
