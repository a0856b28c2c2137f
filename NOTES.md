# Notes

## Open questions about the spec
- **What if a footpath already touches or runs through a building,** as at a door or an arcade? The spec rejects any squaring or copying that covers a footpath, so such a building is stored exactly unless a changed outline is clear of the path. That's safe, but it takes more bytes.
- **Which unmarked courtyards may go?** The spec only protects the important ones. Those up to an area that the caller chooses are filled in, and the tolerance doesn't apply to that.
- **What if a supplied outline crosses itself?** Any repair would be a guess, so the map is refused, and the failure names the building.

## Rules that must always hold
1. Every building that I put in comes back once, under its own identifier.
2. Every outline that comes back is closed, and doesn't cross or touch itself.
3. No wall is further than the tolerance from where I drew it, and no part of a wall that I drew is further than that from what comes back.
4. A building whose shape was changed never covers a footpath that I supplied.
5. A courtyard that I marked as important is always there.
6. A tile can be read without any other, and a view gets exactly the buildings that are in it.
7. A damaged tile is refused, and never crashes the phone.
