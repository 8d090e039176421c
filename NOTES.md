# Notes

## Rules that must always hold
In a plain list, each name and whatever is typed is its own spelling.

1. The range of matching names and the letters that are offered are exactly those that a scan of the spellings would give, even when one is the beginning of another. So every name can be reached on lit keys.
2. The fill is all of the whole letters that every matching spelling has next, however many, and is empty if no name matches. A whole name is a choice, so the fill stops at ELM when there's also ELM ROAD. Adding the fill to what's typed loses none of the matching names, and the next fill is then empty.
3. Listing everything gives back each name that was stored exactly once, as written, in the list's order, and with the index that the caller gave it.
4. A damaged list is refused when it's opened, and so is a keyed list that storing couldn't have made. A list that opens never crashes the navigator.
5. A list that owns its bytes answers and refuses exactly as one that borrows them. It's checked once, and its bytes aren't copied.
6. A keystroke is answered straight from the stored bytes, without allocating, whether they're owned or borrowed. That includes its fill, and a request for a caller's index.
7. In a native build with a million streets, a few hundred thousand keystrokes are answered in seconds, with their fills, though a plain list with a name of over 254 bytes may be slower. If they're ordinary streets in mixed case, storing a keyed list, opening it and 300,000 keystrokes each take under five seconds, and it has at most three times the plain list's bytes. A list with a large share of names in all capitals isn't ordinary.
8. A list that an earlier version stored opens, and gives the same answers. A directory, and all of a keyed list, is checked by making it again, so any change to how one is made needs a new layout, with a magic of its own.
9. With the unaltered Latin table, a letter that has an entry is spelled the same whether its accents are composed or separate.

## Other rules
- When no name matches, `first` and `end` are both the index at which such a name would be inserted.
- An empty list is allowed, and so is an empty name.
- Typing nothing, or anything whose spelling is empty, matches every name.
- A plain list whose directory doesn't match its names, though its checksum is right, is refused as `trailing_bytes`.
- The order of a key table's entries makes no difference to the stored bytes.
- A space may have an entry, like any other letter. Only U+0020 counts as a space in a spelling.
