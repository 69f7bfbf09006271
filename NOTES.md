# Notes

## Open questions
SPEC.md is a short brief, so these were decided without the owner.
- **Can a village lose a piece?** Assumed so, since school computers break. A receipt lists all that the village holds of each book that it names, so a newer receipt can take pieces back.
- **How long may a delivery stay unconfirmed?** Assumed 60 days. After that, its pieces are planned again.
- **Does the server hold the books themselves?** Assumed not. It knows their sizes, and the card's reader copies the pieces on the loading list.

## Rules that must always hold
1. The load never exceeds the card.
2. A piece that several villages want takes space once.
3. A piece counts as delivered only on that village's receipt.
4. An old receipt that arrives late never undoes newer knowledge.
5. A school is promised a whole book only if every piece is on its receipt or on the card.
6. Nothing that the server answered OK is lost in a power cut, and sending it again does no harm.
