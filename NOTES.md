# Notes

## Open questions
In two corners, the ticket's exact rules fall short of its rule 7. The program follows the exact rules.
- **Should a school start afresh before it has kept a piece?** For now it does. So a far school with a full disk takes every shared card if, between any two of them, all its requests are canceled, it's visited without its neighbor, and it asks again. Keeping the village's hold until a piece is kept would close that.
- **Should an overdue piece end a wait that isn't long yet?** For now it does. So a school that never answers, and whose visits are further apart than the patience, can get a book's short last piece every time and never the rest. One receipt for that piece ends this.

## Rules that must always hold
1. The load never exceeds the card.
2. A piece that several villages want takes space once.
3. A piece counts as delivered only on that village's receipt.
4. An old receipt that arrives late never undoes newer knowledge.
5. A school is promised a whole book only if every piece is on its receipt or on the card.
6. Nothing that the server answered OK is lost in a power cut, and sending it again does no harm, unless it's a WANT, CANCEL, DUE or FAR that another reader has since overruled.
7. A school that keeps nothing, and says so before its trips are dropped, can't keep another school's book off the card forever, even if that book is overdue, unless the owner keeps giving it new dates or marks.
8. Where no piece is ever lost, the rule on lost visits changes no list.
9. A dated request that isn't held never loses room for a missing piece that isn't overdue to an undated request, even a far one, or to a later date.
10. Far marks change no list for a route that has no far village.
11. One visit that's all lost is enough to hold a far request.
12. Within the quotas, the next trip can always be loaded.

## Other rules
- A request stands until it's canceled, even once the book is confirmed. A newer receipt can take pieces back, and they're then sent again.
- Of a WANT and a CANCEL for the same book, the last to arrive wins, whichever reader sent it.
- Of two DUEs for the same request, the last to arrive wins too. CANCEL removes the date. A repeated WANT or a confirmed book keeps it, and it still counts toward the quota.
- A malformed date is refused before the village and the book are looked up. At the quota, a date can still be changed or removed.
- A date that's removed and set again is a new date, so that lifts a hold too.
- FAR's last word is checked before the village's name is.
- A request's date and its village's mark are held separately, each by the trips that were loaded after it was set. DUES shows only the date's hold.
- A visit is judged one last time as its trip is dropped, and no later receipt changes that verdict. Visits that were dropped before the server did so still count toward the wait. Those that were dropped before it judged whole visits are neither kept nor wasted.
- A visit that starts a book or a village afresh also lifts a hold from dropped trips. One that was itself dropped before the server did so lifts nothing.
- A book counts toward a whole visit's verdict even if it has since been canceled.
- A list leaves out the books that a stop has confirmed in full.
- A book can't be cut another way, or removed. A new edition needs a new title. Villages aren't removed either.
- A book is accepted even if its pieces are larger than the card, since cards differ. Such a piece is never loaded, and its book stays `unfinished`.
- A village may confirm a book that it hasn't asked for.
- A receipt may name a trip that didn't stop at the village, since the donkey may make an extra stop.
- Only one card is taken to be on the road to a village at a time. If trip 2 overtakes trip 1, its receipt makes trip 1's pieces look lost, which ends the wait and has them carried again.
- A receipt is refused whole if it names an unknown book or piece, a trip that hasn't been loaded, or other pieces than the receipt on record with the same trip and serial.
- Sending a piece again, even in spare room, starts its wait again.
- A trip that's dated more than the patience ahead of the clock isn't waited for.
- A tie goes to the book that's asked for first, by the route's order and then by each village's order of requests, and then to the lower piece. Equal waits are served in that order too.
- An overdue piece ends no wait if its trip was loaded before the server recorded such pieces.
- Spare room takes dated requests' awaited pieces first, then those that finish a book, and then the most wanted.
- A visit at which a book was canceled or complete ends its long wait. A missed visit neither counts toward the wait nor ends it, even if MISSED comes after the receipt. A request that's canceled and made again between two visits keeps its wait.
- MISSED can't be taken back. At worst, it has pieces carried twice, miscounts a wait, and makes or lifts a hold.
- Only the last 100 trips are kept. An earlier one's unconfirmed pieces are overdue even within the patience, so they may be carried twice. Its receipts still count.
- Every token may use every command.
- The quotas are 10,000 books of up to 1,000 pieces, 1,000 villages with up to 1,000 requests each, 10,000 dated requests in all, and 32 stops on a route. A name has at most 64 bytes, a request 64 KiB, and a book or a card 16 TiB. A longer receipt can be split by book into lines with the same trip and serial.
- Other readers wait while a route is planned. At the quotas that takes 2 to 6 seconds, and 100 kept trips take up to 1.7 GB of memory. A request that computes for 60 seconds is cut off.
