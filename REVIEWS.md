# Reviews

## 2027-01-08, at c9e416f
I found two bugs. I found no way to overfill the card, count a shared piece twice, or confirm a piece without that village's receipt.

### Bugs
**1. A school that keeps nothing can keep another school's book off the card for good, if one of that other school's receipts goes missing.**

    BOOK comic 200 100
    BOOK tales 300 150
    VILLAGE alto
    VILLAGE bajo
    WANT alto comic
    WANT bajo tales
    LOAD 1 300 bajo

No receipt comes for trip 1. Then, for each n from 2 to 501:

    LOAD n 300 alto bajo
    RECEIPT alto n n comic:none

- **Right answer:** tales goes on the card again, at some time after its pieces are overdue (from trip 102 here). Alto keeps nothing and says so at once, so rule 7 in NOTES.md applies. The rule makes no exception for a school that hasn't answered, and nor do the limits in README.md.
- **What it did:** all 500 cards carried the comic and none carried tales. The last list still has `DROP bajo tales none unfinished`. It's the same with the route reversed, and with `FAR bajo yes` and `DUE bajo tales 2027-03-01` sent before trip 1. If Alto keeps its comic, tales is carried from trip 3.
- A receipt from Bajo that names tales ends it. But receipts are written after copying, and Bajo is never again left anything to copy.

**2. Within the quotas, LOAD can start to fail for good, on every route.** It takes a library far larger than one donkey's.

Add books b0 to b999, each as `BOOK b0 1000000 1000`, and villages v0 to v31, which each want them all. For each n from 1 to 40, send `LOAD n 1000000000 v0 … v31`, and then from each village `RECEIPT village n n b0:0-k … b999:0-k`, where k is 949 + n. From trip 41 on, send `LOAD n 1000 v0`.

- **Right answer:** each LOAD gives its list, as PLAN does. No quota is passed, and README.md says that the next trip is accepted if its villages and books exist.
- **What it did:** `LOAD 132 1000 v0` gave `ERR down that may not have been saved, so send it again later`, and the log said `a change can write at most 67108864 bytes`. Sending it again gave the same, and so did a restart. So did `LOAD 132 1 new`, for a new village that wants nothing. A false `MISSED 32` for every stop let trip 132 through, and then trip 133 failed.

### For the owner to decide
README.md or NOTES.md already names each of these. I ran them all, and each could hurt a school. The first four start from the ticket's books, villages and requests.
1. **Any date beats a far mark, however distant the date.** After `FAR alto yes` and `DUE bajo bio 2099-12-31`, `PLAN 650 alto bajo` carries only bio. The ticket says that far villages get the room first.
2. **One lost piece costs a far book its place, and no reply says so.** After `FAR alto yes`, `LOAD 1 100 alto bajo` and `RECEIPT alto 1 1 math:none`, `PLAN 850 alto bajo` has nothing for Alto, while STATUS still says `FAR`. With three new small books for Bajo on each 600-byte card, Alto got one piece in its next three visits. At four visits a year, that's nine months.
3. **A far school that keeps only its latest visit's pieces takes every card.** Bajo got nothing in 200 trips of 500 bytes. You accepted this for dates.
4. **A wiped school whose serial starts again can be left off every list.** After `LOAD 1 1000 alto` and `RECEIPT alto 1 7 math:0-9`, `RECEIPT alto 1 1 math:none` is `stale`. The next list is empty, and DUES leaves the book out. Only a receipt from a later trip puts it right, so the donkey has to call with nothing to drop.
5. **A far school that keeps nothing, and whose receipts take 100 trips, takes every card.** With a 1,000-piece book there, Bajo got nothing in 400 trips.
6. **A receipt that names too high a trip hides the true one.** The true one was `stale`, and six pieces that had arrived were planned again.
7. **A piece that's larger than the card is never loaded,** and the list says only `unfinished`, as it does for a book that's waiting its turn.

### What else I tried, with no bug found
- **The rules together.** I wrote a model of my own, and compared PLAN, LOAD, TRIP, STATUS, DUES and receipts' verdicts over 60 random seasons (20,761 trips). They had dates, far marks, losses, late and repeated receipts, MISSED, dropped trips, kills and restarts. Pieces became overdue only by the 100-trip limit, as I didn't move the clock.
- **Odd input.** Numbers, dates, names and lines at and past their limits, stray bytes, CRLF, half a line, a book named twice in a receipt, and extreme `--patience-days`.
- **Callers.** Wrong and missing tokens, eight readers racing LOADs and receipts, and a second server on the same data, which is refused.
- **The data folder,** through a link, and with each file cut, damaged or removed. The server kept the data or refused to start, except that after a kill it drops a cut last record, and logs that. If the folder is swapped for a copy while the server runs, later changes are answered OK with no warning, and aren't in the copy. I count both as the store's ways.
- **Speed.** With 32 far stops, 1,000 books each, 10,000 dates and 100 kept trips, PLAN took 4.3 s and LOAD 4.9 s. NOTES.md says 2 to 4.
