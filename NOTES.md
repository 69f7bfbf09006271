# Notes

## Open questions
SPEC.md is a short brief, so these were decided without the owner.
- **Can a village lose a piece?** Assumed so, since school computers break. A receipt lists all that the village holds of each book that it names, so a newer receipt can take pieces back.
- **How long may a delivery stay unconfirmed?** Assumed 60 days. After that, its pieces are planned again.
- **Does the server hold the books themselves?** Assumed not. It knows their sizes, and the card's reader copies the pieces on the loading list.
- **Should a request that's made again keep its place in line?** Assumed not, once the village has had a visit without it.
- **May two readers send opposite requests?** Assumed not. WANT and CANCEL have no serial, so the last to arrive wins, even if it's a WANT that's sent again after another reader's CANCEL.
- **Should a school that loses everything keep first place in line?** Assumed so. If its disk is full, it gets the same half of every card, and a large book that has waited less never gets that half. CANCEL ends it. The alternative is for long waits to take turns.
- **Can a school's serial start again between two visits?** Assumed not. If it does, the school's new receipts look stale until its next visit, and an old one that arrives late replaces them. The alternative is for a receipt to name the installation that wrote it.
- **May a receipt name a trip that didn't stop at the village?** Assumed so, since the donkey may make an extra stop. But a trip number that's too high by mistake then makes true receipts stale until the next visit. The alternative is to refuse it.
- **Is only one card on the road to a village at a time?** Assumed so. If trip 2 overtakes trip 1, its receipt makes trip 1's pieces look lost, and they're carried again.
- **Can 100 trips be loaded within the patience?** Assumed not. If they are, pieces become overdue early, and may be carried twice. The alternative is to keep each delivery's date.
- **Should a book be refused if its pieces are larger than the card?** Assumed not, since cards differ. The list only says `unfinished`, and the book can't be cut again, so it needs a new title.

## Rules that must always hold
1. The load never exceeds the card.
2. A piece that several villages want takes space once.
3. A piece counts as delivered only on that village's receipt.
4. An old receipt that arrives late never undoes newer knowledge.
5. A school is promised a whole book only if every piece is on its receipt or on the card.
6. Nothing that the server answered OK is lost in a power cut, and sending it again does no harm, unless it's a WANT or CANCEL that another reader has reversed.

## Other rules
- A request stands until it's canceled, even once the book is confirmed. So a book that a later receipt reports as lost is sent again.
- A list leaves out the books that a stop has confirmed in full.
- A book can't be cut another way, or removed. A new edition needs a new title. Villages aren't removed either.
- A piece that's larger than the card is never loaded, and its book stays `unfinished`.
- A village may confirm a book that it hasn't asked for.
- A receipt is refused whole if it names an unknown book or piece, a trip that hasn't been loaded, or other pieces than the receipt on record with the same trip and serial.
- Sending a piece again, even in spare room, starts its wait again.
- A trip that's dated more than the patience ahead of the clock isn't waited for.
- A tie goes to the book that's asked for first, by the route's order and then by each village's order of requests, and then to the lower piece. Equal waits are served in that order too.
- The half of the card that's for long waits takes no overdue pieces. Spare room takes awaited pieces that finish a book first, and then the most wanted.
- A visit at which a book was canceled or complete ends its long wait. A missed visit neither counts toward the wait nor ends it, and a request that's canceled and made again between two visits keeps its wait.
- MISSED can't be taken back. At worst, it has pieces carried twice, and miscounts a wait.
- Only the last 100 trips are kept. An earlier one's unconfirmed pieces are overdue and no longer awaited. Its visits still count toward a wait, and its receipts still count.
- Every token may use every command.
- The quotas are 10,000 books of up to 1,000 pieces, 1,000 villages with up to 1,000 requests each, and 32 stops on a route. A name has at most 64 bytes, a request 64 KiB, and a book or a card 16 TiB. A longer receipt can be split by book into lines with the same trip and serial.
- Other readers wait while a route is planned. At the quotas that takes 2 to 3 seconds, and 100 kept trips take up to 1.4 GB of memory. A request that computes for 10 seconds is cut off.
