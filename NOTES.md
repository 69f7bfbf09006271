# Notes
README.md explains the terms. Two are easy to confuse: a piece is *awaited* for up to 60 days after it's sent, while a request's *wait* is a count of visits that sets its place in line.

## Rules that must always hold
1. The load never exceeds the card.
2. A piece that several villages want takes space once.
3. A piece counts as delivered only on that village's receipt.
4. An old receipt that arrives late never undoes newer knowledge.
5. A school is promised a whole book only if every piece is on its receipt or on the card.
6. Nothing that the server answered OK is lost in a power cut, and sending it again does no harm, unless it's a WANT, CANCEL, DUE or FAR that another reader has since overruled.
7. A school that keeps nothing, and says so before its trips are dropped, can't keep another school's book off the card forever, even if that book is overdue, unless the owner keeps giving it new dates or marks. There are two more exceptions, which README.md gives among its known limits: a school that keeps nothing can start afresh again and again, and a school that never answers can get the same overdue pieces at every visit.
8. A dated request that isn't held never loses room for a missing piece that isn't overdue to an undated request, even a far one, or to a later date.
9. Far marks change no list for a route that has no far village.
10. One visit that's all lost is enough to hold a far request.
11. Within the quotas, the next trip can always be loaded.

## Other rules
### Requests
- A request stands until it's canceled, even once the book is confirmed. A newer receipt can take pieces back, and they're then sent again.
- When a WANT, CANCEL, DUE or FAR disagrees with another about the same request or mark, the last to arrive wins, whichever reader sent it.
- A repeated WANT or a confirmed book keeps the request's date, which still counts toward the quota. At the quota, a date can still be changed or removed.
- A malformed date is refused before the village and the book are looked up, and FAR's last word is checked before the village's name is.

### Receipts and trips
- A village may confirm a book that it hasn't asked for.
- A receipt may name a trip that didn't stop at the village, since the donkey may make an extra stop.
- A piece that's sent again, even in spare room, is awaited anew from that trip.

### The order of choice
- A tie goes to the book that's asked for first, by the route's order and then by each village's order of requests, and then to the lower piece. Equal waits are served in that order too.
- After dated requests' awaited pieces, spare room takes those that finish a book, and then the most wanted.
- A missed stop neither counts toward a wait nor ends it, even if MISSED comes after the receipt.
- A request that's canceled and made again between two visits keeps its wait.
- A date that's removed and set again is a new date, so that lifts a hold too.
- A visit that starts a book or a village afresh also lifts a hold from dropped trips.
- A book counts toward a whole visit's verdict even if it has since been canceled.

### The server
- Data from earlier releases opens, and what they didn't record counts for nothing. So an overdue piece ends no wait if its trip was loaded before the server recorded such pieces. A visit that was dropped before the server judged lost books, whole visits or fresh starts isn't all lost, kept, wasted or a fresh start by that later rule, and it counts toward the wait as it did then.
- Every token may use every command.
- The quotas are 10,000 books of up to 1,000 pieces, 1,000 villages with up to 1,000 requests each, 10,000 dated requests in all, and 32 stops on a route. A name has at most 64 bytes, a command 64 KiB, and a book or a card 16 TiB. A longer receipt can be split by book into lines with the same trip and serial.
- No other reader is answered while a route is planned. At the quotas that takes 2 to 6 seconds, and 100 kept trips take up to 1.7 GB of memory. A command that computes for 60 seconds is cut off.
