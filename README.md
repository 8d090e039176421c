# streets
Stores sorted street names in front-coded form, and tells a car navigator which letters can follow whatever the driver has typed, so that its keyboard can grey out the rest.

Add the package with `stet add DIR local/streets`, where DIR is this folder.

    import local/streets { Guide }

    fn main() {
      stored = streets.encode(["ASH LANE", "ELM", "ELM ROAD", "ELMWOOD DRIVE", "OAK STREET"])
      guide = Guide.open(stored)

      matches = guide.search("ELM")
      for letter in matches.letters() { Console.print("key '{letter}'") }  // ' ', and then 'W'
      for name in guide.names_in(matches.first, matches.end) { Console.print(name) }  // The three ELMs
    }

| Call | What it does |
|-|-|
| `encode(names)` | Returns the bytes to store. It fails with `Unsorted` unless the names are in the order that `sort` gives. |
| `Guide.open(stored)` | Checks all of the bytes, and borrows them. It fails with `Damaged`. |
| `guide.search(typed)` | Returns the range of names that begin with `typed`, as `first`, `end` and `count()`. `is_whole_name` says whether `typed` is itself a name. |
| `matches.letters()` | Goes through the letters that can come next, in order and once each. |
| `guide.names()`, `guide.names_in(first, end)` | Go through all the names, or a range of them. These rebuild each name, and so allocate. |
| `guide.name_count()` | Says how many names there are. |

- **The alphabet** is all of Unicode, and a letter is one code point. Letters are compared exactly, so put the names in the keyboard's case and form of accents before you sort them.
- **Duplicates** are kept, so a name's index is its index in your own list, and can lead to its town or position.
- **The encoding** has a restart point every 16 names, and no limit of its own on their number or length. The top of rows.stet describes it. Its checksum catches accidents, and not tampering.

demo/main.stet draws a keyboard after each letter of its argument:

    stet build demo/main.stet -o tmp/demo && tmp/demo MARKET

## Speed
test/million.stet invents a million streets, whose 14.6 MB are stored in 9.4 MB. On one core they open in about 20 ms, and 300,000 keystrokes, with all of their letters, take about 0.2 s.

## What's proved
- Searching and going through the letters never allocate, and always end.
- Opening never panics and always ends, whatever the bytes.
- A list that opens has the right checksum, and is refused if any one of its bytes is changed (proved.stet).
- `encode` refuses exactly the lists that are out of order.

## What's only tested
- The letters and the range are those that a scan of the plain list gives. They're compared on generated lists, on lists full of duplicates and of names that begin others, and on the million streets.
- What `encode` writes can be opened, and lists the original names in order.
- A list is refused if it's cut short or added to, or has a right checksum but malformed or unsorted entries.
- Searching and listing an opened list don't panic. Their indexes are checked at run time. `names_in` panics if its range is outside the list.
