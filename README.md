# streets
Stores sorted street names in front-coded form, and tells a car navigator which letters can follow whatever the driver has typed, so that its keyboard can grey out the rest.

Add the package with `stet add DIR local/streets`, where DIR is this folder.

    import local/streets { Guide }

    fn main() {
      stored = streets.encode(["ASH LANE", "ELM", "ELM ROAD", "ELMWOOD DRIVE", "OAK STREET"])
      guide = Guide.open(stored)

      matches = guide.search("ELM")
      for letter in matches.letters() { Console.print("key '{letter}'") }  // ' ', and then 'W'
      for name in guide.names_in(matches.first, matches.end) { Console.print(name) }  // The three ELMs
    }

| Call | What it does |
|-|-|
| `encode(names)` | Returns the bytes to store. Unless the names are in the order that `sort` gives, it fails with `Unsorted`, which has the first index that's out of order. |
| `Guide.open(stored)` | Checks all of the bytes, and borrows them. It fails with `Damaged`. |
| `guide.search(typed)` | Returns the range of names that begin with `typed`, as `first`, `end` and `count()`. `is_whole_name` says whether `typed` is itself a name. |
| `matches.letters()` | Goes through the letters that can come next, in order and once each. |
| `guide.names()`, `guide.names_in(first, end)` | Go through all the names, or a range of them. These rebuild each name, and so allocate. |
| `guide.name_count()` | Says how many names there are. |

- **The alphabet** is all of Unicode, and a letter is one code point. Letters are compared exactly, so put the names in the keyboard's case and form of accents before you sort them.
- **Duplicates** are kept, so a name's index is its index in your own list, and can lead to its town or position.
- **The encoding** has a restart point every 16 names, and no limit of its own on their number or length. Its checksum catches accidents, and not tampering.

demo/main.stet draws a keyboard after each letter of its argument:

    stet build demo/main.stet -o tmp/demo && tmp/demo MARKET

## How it works
The entries are stored in columns (columns.stet), so that a scan tests 32 of them at once. A directory (directory.stet) is stored with them. It has the finished answer for each beginning that more than 128 names share, and narrows any other search to at most 128 names. The search then bisects their restart points and scans forward (column_search.stet), and hops from one next letter to another (hops.stet).

The first version stored each entry in one piece (rows.stet). Those lists still open, and are searched as they were then, so encode them again to get the speed below. `encode` also uses that layout if a name has over 254 bytes, or if a list is too large for the offsets in the columns (4 GB) or in their directory. The first version can't open a list that's in columns.

## Speed
bench/main.stet invents a million streets, and gives them five million keystrokes. Each asks for the range and all of the letters, and each finished name lists its first ten matches.

    stet build bench/main.stet -o tmp/bench && tmp/bench

| On one core | In columns | The first version |
|-|-|-|
| Encoding | 27 ms | 39 ms |
| Opening | 9 ms | 27 ms |
| Five million keystrokes | 0.4 s | 4.5 s |
| Stored size | 9.7 MB | 8.7 MB |

Even a tiny list takes about 2.6 KB in columns.

In rows, a keystroke's time grows with the letters that it offers. With 3,000 different Chinese letters, 300,000 keystrokes take 26 s there, and 0.3 s in columns. So if your alphabet is large, keep every name within 254 bytes. A list in columns begins with the bytes `SLC2`.

## What's proved
These hold in both layouts, for every list and whatever is typed. The claims are in streets.stet, and proved.stet follows a list through the real calls. model/ says what a scan gives and what each layout is, and proofs/ has the lemmas.

- **Storing.** `encode` refuses exactly the lists that are out of order. Whatever it returns opens, and lists the original names in order. `names_in` lists just its range of them.
- **Searching.** The range, its `count()`, `is_whole_name` and the letters are those that a scan of the plain list gives, and the letters come in order and once each. So a driver who spells a name never meets a grey key, and a lit key never leads to no names.
- **Opening.** `Guide.open` accepts exactly the bytes that hold a sorted list in one of the two layouts, with the right checksum and, in columns, the right directory. The guide then answers as a scan of that list does, whoever wrote the bytes.
- **Damage.** A list that opens is refused if any one of its bytes is changed. It's also refused if it's cut short or added to, even if the checksum is then mended. The failure is `not_a_list` just when the header is missing or has an unknown magic, and `bad_checksum` just when it's there and its checksum is wrong.
- **No crashes.** Encoding, opening, searching, and going through the letters or the names never panic. Each call that encodes, opens, searches, or gives the next letter or name always ends.
- **No allocation.** Searching, counting the matches and going through the letters never allocate. The compiler checks that in native code, and not in a JavaScript build.

The proofs take the standard library's claims as given, and don't cover running out of memory. Damage to several bytes that leaves a right checksum and a well-formed list can't be noticed: that list opens, with its own names.

## What's checked at run time
- `names_in` panics if its range is outside the list, or `first` is after `end`. That's the one panic that a caller can cause.

## What's only tested
- That the layouts in model/ are the ones that earlier versions wrote. golden/ has whole lists that they stored, which have to open, give a scan's answers and be written again byte for byte. The million streets have to keep their size and checksum in each layout (test/million.stet).
- Speed: in each layout, opening a million streets in Latin letters has to take under five seconds, and so do 300,000 keystrokes.
- That `encode` chooses columns for an ordinary list, and rows for a name of over 254 bytes or a list that's too large for the directory's offsets (test/full_directory.stet). No test has a list of over 4 GB, which takes 13 GB to encode, though the proofs cover its answers.
- Which case of `Damaged` a refused list gets if its checksum is right.
- That a new program can add the package, run the example above, and answer a keystroke without allocating (test/readme.sh).

The tests also compare the answers with a scan of their own, which shares nothing with model/.
