# streets
This package is for a car navigator's keyboard. As a driver types a street's name, it says which letters can come next, so that the keyboard can grey out the rest. It also gives the letters that leave no choice, and the streets that still match. It stores the names compactly, each by how it differs from the one before, and answers straight from the stored bytes, even for a million streets.

The answers are proved to be those that a scan of the names would give. Speed, the ready-made table of Latin letters and the examples here are only tested. The last sections say just what's proved and what's tested.

## Getting started
Add the package to your program with `stet add DIR local/streets`, where DIR is this folder. Put this in src/main.stet, and run it with `stet run src/main.stet`. It stores some names as they're written, keeps the list open, and answers a keystroke.

    import local/streets { OwnedGuide }

    const page_size = 10

    type Navigator { list: OwnedGuide }

    fn Navigator.show(self, typed: Str) {
      guide = @list.guide()
      matches = guide.search(typed)
      for letter in matches.letters() { Console.print("key '{letter}'") }
      Console.print("fill '{matches.fill()}'")

      // The page stops where the matches do, so it's empty if there are none.
      page_end = min(matches.first + page_size, matches.end)
      for row, name in guide.names_in(matches.first, page_end).list() {
        Console.print("{name}, index {guide.callers_index(matches.first + row)}")
      }
    }

    fn main() {
      // A map maker does this once, and ships the bytes.
      names: List<Text> = ["St. John's Road", "Mühlenweg", "Mulde", "Mühlenstraße"]
      stored = streets.encode_keyed(streets.latin_table(), names)

      // The navigator opens them when it starts, and then shows each keystroke.
      navigator = Navigator { list: OwnedGuide.open(stored) }
      navigator.show("MUH")
    }

It prints this:

    key 'L'
    fill 'LEN'
    Mühlenstraße, index 3
    Mühlenweg, index 1

The table *spells* each name on a keyboard of capitals, so MUH finds Mühlenweg. A list that has such a table is a *keyed list*. The keys are the letters to leave lit, and the *fill* is what the driver would have to type next anyway. Each index is the name's place in your own list, which can lead to its town.

The demo draws a whole keyboard after each letter of its argument. It shows the fill in brackets, as in `ST J_[OHNS ROAD]`. Run it from this folder:

    stet build demo/main.stet -o tmp/demo && tmp/demo ST JOHN

## The calls
| Call | What it does |
|-|-|
| `encode(names)` | Returns the bytes of a plain list (below). Unless the names are in the order that `sort` gives, it fails with `Unsorted`, which has the first index that's out of order. |
| `encode_keyed(table, names)` | Returns the bytes of a keyed list (below), for names in any order. It fails with `BadKeyEntry` or `LongSpelling`, each of which has the first index that's at fault. |
| `latin_table()` | Returns a key table for Latin letters, as a list of `KeyEntry { letter, spelling }` that you may alter. |
| `Guide.open(stored)` | Checks all of the bytes, and borrows them. It fails with `Damaged`. |
| `OwnedGuide.open(stored)` | Checks the bytes in the same way, and takes them, so that the list can be kept (below). |
| `owned.guide()` | Lends a `Guide` to that list, with no further check or copy. |
| `guide.search(typed)` | Returns the range of names that begin with `typed`, as `first`, `end` and `count()`. `is_whole_name` says whether `typed` is itself a name. Unless `count()` is above 0, `first` isn't a match. |
| `matches.letters()` | Goes through the letters that can come next, in order and once each. |
| `matches.fill()` | Returns the letters that the driver would have to type next anyway (below). |
| `guide.names()`, `guide.names_in(first, end)` | Go through all the names, or a range of them. These rebuild each name, and so allocate. |
| `guide.name_count()` | Says how many names there are. |
| `guide.callers_index(position)` | Returns the index in your own list of the name at that position, which can lead to its town. In a plain list, it's the position itself. |

`names_in` panics if its range is outside the list, or `first` is after `end`. `callers_index` panics if its position is outside the list. Those are checked at run time, and are the only panics that a caller can cause.

- **The alphabet** is all of Unicode, and a letter is one code point.
- **Duplicates** are kept, each with its own index.
- **The encoding** has a restart point every 16 names, where a name is stored whole. It has no limit of its own on their number or length. Its checksum catches accidents, and not tampering.

## Keeping a list open
A `Guide` borrows the stored bytes, so it can't be kept in a record with them. If your navigator is called once for each keystroke, hand the bytes over to an `OwnedGuide`, as above. You can return that, keep it in a record, or hold it in a handle for another language. Otherwise `Guide.open` is enough.

- **The bytes,** of any layout, are checked once, with the refusals of `Guide.open`. They're moved, unless you use them again afterward.
- **`guide()`** takes the same short time for any list, so call it on each keystroke.
- **A copy** of an `OwnedGuide` has its own copy of the bytes, so keep just one, and lend it.
- **For another language,** export your own record's methods, as test/owned.sh does for Python. An export may fail with `Damaged` or `Unsorted`.

## Keyed lists
A keyed list finds names from a plain keyboard, and lists them as they were written. The stored bytes hold its table too, so the navigator opens it as it would any other list. You may alter the table first, as this program does to spell ü as UE.

    import unicode
    import local/streets { Guide }

    fn main() {
      var table = streets.latin_table()
      for edit entry in table {
        if entry.letter is 'ü' | 'Ü' { entry.spelling = "UE" }
      }

      // Those entries only see a ü that's one code point, so all text is composed first.
      names: List<Text> = ["St. John's Road", "Mulde", "Mühlenweg"]
      stored = streets.encode_keyed(table, names.map(name => unicode.nfc(name)))
      guide = Guide.open(stored)

      matches = guide.search(unicode.nfc("MU"))
      for letter in matches.letters() { Console.print("key '{letter}'") }  // 'E', and then 'L'

      // A page has at most ten names, and stops where the matches do.
      page_end = min(matches.first + 10, matches.end)
      for name in guide.names_in(matches.first, page_end) { Console.print(name) }  // Mühlenweg, Mulde

      // With no match, `first` is some other street's position, or is past the end.
      if matches.count() > 0 { Console.print("index {guide.callers_index(matches.first)}") }  // 2
    }

- **A table's entry** gives one letter, and the zero to four letters that spell it. A letter without an entry spells itself. An entry is bad if it repeats an earlier entry's letter, has over four letters, or uses a letter that has an entry. So to respell a letter, change its entry, and don't add another.
- **A table that respells an accented letter** needs the names and the typed text in composed form (NFC), since a table goes by single code points. Otherwise a ü that's written as u and U+0308 is spelled U, and MUE doesn't find that Mühlenweg. The names are then listed as composed. Composing allocates, so skip it for what's typed if your keyboard can't give a separate accent.
- **To spell a text,** each letter is replaced. Then spaces at the start are dropped, and each run of spaces becomes one. A space at the end stays.
- **A name's spelling** may have from 0 to 254 bytes. The name as written, and what's typed, may be any length.
- **The order** is by spelling, then by the name as written, both by code point, and then by your index.
- **A search** spells what's typed. The range, the count, `is_whole_name` and the letters all go by spellings.

### The Latin table
The table has 690 entries. It makes capitals of a to z, and a space of `(`, `/`, the hyphen `-`, the hyphens and dashes U+2010 to U+2014, and the no-break spaces U+00A0 and U+202F. It drops these:

- Full stops, commas, `)` and `·` (U+00B7).
- `'`, `‘`, `’`, `ʻ` (U+02BB), `ʼ` (U+02BC), the grave `` ` `` (U+0060) and `´` (U+00B4).
- The quotation marks `"`, `“`, `”`, `„`, `«` and `»`.
- The combining accents U+0300 to U+036F.

The letters from U+00C0 to U+017F and U+0218 to U+021B become capitals and lose their accents. × and ÷ aren't letters, and have no entry. These do more than lose an accent:

| Letters | Spelling | Letters | Spelling |
|-|-|-|-|
| Æ æ | AE | ı | I |
| Œ œ | OE | ĸ | K |
| Ĳ ĳ | IJ | Ŀ ŀ Ł ł | L |
| Þ þ | TH | ŉ Ŋ ŋ | N |
| ẞ ß | SS | Ø ø | O |
| Ð ð Đ đ | D | ſ | S |
| Ħ ħ | H | Ŧ ŧ | T |

A letter from U+0180 to U+024F or U+1E00 to U+1EFF is spelled as its canonical decomposition is, if that comes out wholly in A to Z. So ễ is E, ư is U and ǣ is AE. Unless you alter the table, a letter that has an entry is spelled the same whether its accents are composed or separate.

**Anything else spells itself,** such as `&`, `[`, Ə (U+018F), and all of Greek and Cyrillic. Storing doesn't warn of those, and a driver can't type past one that the keyboard lacks, so add entries for any that your names have.

## The fill
The fill is the letters that leave no choice, so the navigator can add them to what's typed.

    import local/streets { Guide }

    fn main() {
      stored = streets.encode(["HIGH STREET", "STATION ROAD", "STATION WAY"])
      guide = Guide.open(stored)

      var typed = ""
      for key in "SW".chars {
        typed.push_char(key)
        typed.add(guide.search(typed).fill())
        Console.print("'{typed}'")  // 'STATION ', and then 'STATION WAY'
      }
    }

- **It stops** where the matching names differ, or where one of them ends. So with ELM and ELM ROAD, E has the fill LM, and ELM has none. Duplicates aren't a choice.
- **It has whole letters,** and may be any length. It's empty if no name matches, and there may be one before anything is typed.
- **Adding it** leaves the same names matching, and the next fill is empty. Search again for the letters to offer after it.
- **In a keyed list** it goes by spellings, so names with the same spelling aren't a choice either. With Mühlenweg and Muhlenweg, mü has the fill HLENWEG.

## Plain lists
A plain list has no table, and is smaller. Its names have to be sorted already, and it compares letters exactly, so use a keyed list unless the names are in the keyboard's case and form of accents.

    import local/streets { Guide }

    fn main() {
      stored = streets.encode(["ASH LANE", "ELM", "ELM ROAD", "ELMWOOD DRIVE", "OAK STREET"])
      guide = Guide.open(stored)

      matches = guide.search("ELM")
      for letter in matches.letters() { Console.print("key '{letter}'") }  // ' ', and then 'W'
      for name in guide.names_in(matches.first, matches.end) { Console.print(name) }  // The three ELMs
    }

## Ruling out crashes
The package is proved not to crash (below), but Stet's two usual ways to ask for that don't work with it:

- With `must not panic`, a release is refused for places inside the package. It has guards and calls of `panic`, which only its claims rule out.
- With `must only panic explicitly`, it's refused at `names_in`, even for the range that the search just gave.

Leave those lines out, and put `claim never panics` on your own function. On `main`, it covers the whole program, and `stet release` proves it:

    import local/streets { Guide }

    fn main() {
      claim never panics

      stored = streets.encode(["ASH LANE", "ELM", "ELM ROAD", "ELMWOOD DRIVE", "OAK STREET"])
      guide = Guide.open(stored)

      matches = guide.search("ELM")
      for letter in matches.letters() { Console.print("key '{letter}'") }
      for name in guide.names_in(matches.first, matches.end) { Console.print(name) }
    }

That release relies on the package's claims, which `stet prove deps` proves again. It's refused if a range or a position could be outside the list.

## Speed
bench/main.stet invents a million streets, stores them as a plain list, and gives them five million keystrokes. Each asks for the range and all of the letters, and each finished name lists its first ten matches.

    stet build bench/main.stet -o tmp/bench && tmp/bench

On one core, encoding takes 27 ms, opening 9 ms and the keystrokes 0.4 s. The list takes 9.7 MB.

A plain list is usually stored in *columns*, and then begins with the bytes `SLC2`. Even a tiny one takes about 2.6 KB. `encode` uses a slower layout, *rows*, if a name has over 254 bytes, or if a list is too large for the offsets in the columns (4 GB) or in their directory.

In rows, a keystroke's time grows with the letters that it offers. With 3,000 different Chinese letters, 300,000 keystrokes take 26 s there, and 0.3 s in columns. So if your alphabet is large, keep every name within 254 bytes.

For the million streets in mixed case of test/keyed_million.stet, a keyed list takes 23.6 MB, which is 2.6 times the plain one. Storing takes 0.6 s, opening 0.9 s and 300,000 keystrokes 0.05 s. Opening needs about 180 MB, which it frees before it returns. A name is stored by what it shares with the one before, so a list whose neighbors keep changing between capitals and small letters takes more. With a large share of names in all capitals, it may pass three times the plain list's bytes.

An `OwnedGuide` opens and answers in about the same time as a `Guide`.

**The time limits are for native builds.** They give a million streets five seconds each for storing, for opening and for 300,000 keystrokes. These builds miss them:

- **JavaScript,** even as a release. Storing a keyed million takes 10 to 15 s, and so does opening it. 300,000 keystrokes take about 2 s, but 9 s in a plain list that's in rows.
- **Wasm, when it's built for development.** Storing a keyed million takes about 6 s, and opening it up to 8 s. A Wasm release has been within the limits, but no test holds it to them.

## How it works
streets.stet has the public calls. Its parts are matches.stet, which answers a keystroke, and owned.stet, which says how an `OwnedGuide` finds the parts of its list again.

A plain list (plain.stet) is stored in columns (columns.stet), so that a scan tests 32 entries at once. A directory (directory.stet) is stored with them. It has the finished answer for each beginning that more than 128 names share, and narrows any other search to at most 128 names. The search then bisects their restart points and scans forward (column_search.stet), and hops from one next letter to another (hops.stet). A list that doesn't fit in columns has each entry in one piece (rows.stet, row_search.stet).

A fill is only worked out when you ask for it (fills.stet). That reads at most 17 entries, and returns a part of the stored bytes.

A keyed list (keyed.stet) holds its table (keys.stet), a plain list of the spellings, the names as written in rows, and your indexes (indexes.stet). A keystroke is spelled into a buffer on the stack, and then sought among the spellings. Opening reads back the table and the names, stores them again and compares the bytes.

## Earlier versions
Every list that an earlier version stored still opens, and gives the same answers.

- **The first version** stored every list in rows, and can't open one that's in columns. Its lists are searched as they were then, so encode them again to get the speed above. It stored the bench's streets in 8.7 MB, and took 39 ms to encode them, 27 ms to open them and 4.5 s for the keystrokes.
- **Versions without keyed lists** refuse one as `not_a_list`. Their `Damaged` also lacks the case `bad_keyed_list`.
- **The Latin table** used to have fewer entries. A list keeps the table that it was stored with, so store it again to get the rest. If you added any of them yourself, take your entries out, since they're now repeats. An entry of yours is also bad if it spells with one of them, such as `/`.

## What's proved
These hold in every layout, for every list and whatever is typed. In a plain list, a name's spelling is the name itself. The claims are in streets.stet and its parts, and proved.stet follows a list through the real calls. model/ says what a scan gives, what spellings and their order are, and how rows, columns and tables are laid out. proofs/ has the lemmas.

- **Storing.** `encode` refuses exactly the lists that are out of order. Whatever it returns opens, and lists the original names in order. `names_in` lists just its range of them.
- **Storing a keyed list.** `encode_keyed` refuses exactly the tables with a bad entry, and then the lists with a spelling of over 254 bytes, and names the first. Whatever it returns opens, and lists every name exactly once, as written, in the order above, and with the index that you gave it.
- **Searching.** The range, its `count()`, `is_whole_name` and the letters are those that a scan of the spellings gives, and the letters come in order and once each. So each next letter of a spelling is offered, every letter that's offered leads to a name, and typing a name as it's written finds it. Nothing checks that your keyboard has those letters: the Latin table leaves `&` and Ə as they are, for example.
- **The fill** is all of the whole letters that every matching spelling has next, and is empty if no name matches. So there's a fill just when one key is lit and what's typed isn't a whole name, and it begins with that key. Adding it to what's typed leaves the same range of names, and the next fill is empty.
- **Opening.** `Guide.open` accepts a plain list just when it's well formed and sorted, and has the right checksum and, in columns, the right directory. It accepts a keyed list just when `encode_keyed` could have given those bytes, which it checks on every call by storing the list again. The guide then answers as a scan of that list does, whoever wrote the bytes.
- **Owning the bytes.** `OwnedGuide.open` accepts just the bytes that `Guide.open` does, and refuses the rest with the same failure. `guide()` then gives the very guide that `Guide.open` would, so all of this holds for it too. That it doesn't check the list again is only tested, by its speed.
- **Damage.** A list that opens is refused if any one of its bytes is changed. It's also refused if it's cut short or added to, even if the checksum is then mended. The failure is `not_a_list` just when the header is missing or has an unknown magic, and `bad_checksum` just when it's there and its checksum is wrong.
- **No crashes.** Encoding, opening, lending a guide, searching, asking for a fill or an index, and going through the letters or the names never panic, unless you give a range or a position that's outside the list (above). A caller makes use of that by `claim never panics`, and not by `must not panic` (above). Each call that encodes, opens, searches, or gives a guide, a fill, an index or the next letter or name always ends.
- **No allocation.** Lending a guide, searching, counting the matches, going through the letters, `fill` and `callers_index` never allocate. The compiler checks that in native code, and not in a JavaScript build.

The proofs take the standard library's claims as given, and don't cover running out of memory. Damage to several bytes that leaves a right checksum and a well-formed list can't be noticed: that list opens, with its own names.

## What's only tested
- That the layouts are the ones that earlier versions wrote. golden/ has whole lists that they stored, which have to open, give a scan's answers and be written again byte for byte. One more has an earlier Latin table, and has to go on answering by that. The million streets have to keep their size and checksum in each layout (test/million.stet, test/keyed_million.stet).
- That the Latin table has the entries above, and none that's bad, and that it spells composed and separate accents alike. That's tried for each letter in Unicode.
- Speed, in a native build: in each layout, opening a million streets in Latin letters has to take under five seconds, and so do 300,000 keystrokes with their fills. So does storing a keyed list of them, which may take at most three times the plain list's bytes. That list is timed both borrowed and owned (test/keyed_million.stet).
- That `encode` chooses columns for an ordinary list, and rows for a name of over 254 bytes or a list that's too large for the directory's offsets (test/full_directory.stet). No test has a list of over 4 GB, which takes 13 GB to encode, though the proofs cover its answers.
- Which case of `Damaged` a refused list gets if its checksum is right.
- That a new program can add the package, run the examples above, and answer a keystroke without allocating. The examples are also given drawn names and text, and have to show the names that a scan finds, and the first one its keys and its fill too (test/readme.sh).
- That a new program can keep a list in a record, and in a handle for Python (test/owned.sh).
- That the program which rules out crashes is released (slow/no_crashes.sh). That takes minutes the first time, so `stet test --scripts` doesn't run it.

The tests also compare the answers with a scan of their own (slow_scan.tests), which shares nothing with model/.
