# Notes

## Open questions
- Does the spec's speed have to hold for a list in rows with thousands of different letters? Today it doesn't. One name of over 254 bytes puts a whole list in rows, which have no directory, so each letter that's offered costs a hop. For a million streets in 3,000 Chinese letters, 300,000 keystrokes then take 26 s, against 0.3 s in columns. That's still about 0.1 ms a keystroke, so it's left as it is. The alternatives are a third layout, or an `encode` that refuses such names.
- SPEC.md says "The builder decides the alphabet, restart spacing, encoding and handling of duplicates". That's read as whoever builds this package, so they're fixed choices, and not options of `encode`.
- SPEC.md says that a search bisects the restart points, scans and hops. That's read as allowing a stored directory in front of it, which narrows the restart points to bisect, and has the results of the hops for the blank screen and for beginnings that over 128 names share.

## Rules that must always hold
1. The keyboard offers exactly the letters that a scan of the plain list would, even when one name is the beginning of another.
2. The range of matching names is exactly the one that a scan of the plain list would give.
3. Listing everything gives back the names that were stored, in their order.
4. A damaged list is refused when it's opened, and a list that opens never crashes the navigator.
5. A keystroke is answered straight from the stored bytes, without allocating.
6. With a million streets, a few hundred thousand keystrokes are answered in seconds. The first open question has a case where they aren't.
7. A list that an earlier version stored still opens, and gives the same answers. A directory is checked by making it again, so any change to how one is made needs a new layout, with a magic of its own.

## Other rules
- When no name matches, `first` and `end` are both the index at which such a name would be inserted.
- An empty list is allowed, and so is an empty name.
- Typing nothing matches every name.
- A list whose directory doesn't match its names, though its checksum is right, is refused as `trailing_bytes`. A new case of `Damaged` would break callers that match on it.
