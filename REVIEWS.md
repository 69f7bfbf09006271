# Reviews

## 2027-01-08, at c9e416f
I found two bugs. I found no way to overfill the card, count a shared piece twice, or confirm a piece without that village's receipt.

### Bugs
**1. A school that keeps nothing can keep another school's book off the card for good, if one of that other school's receipts goes missing.**

    BOOK comic 200 100
    BOOK tales 300 150
    VILLAGE alto
    VILLAGE bajo
    WANT alto comic
    WANT bajo tales
    LOAD 1 300 bajo

No receipt comes for trip 1. Then, for each n from 2 to 501:

    LOAD n 300 alto bajo
    RECEIPT alto n n comic:none

- **Right answer:** tales goes on the card again, at some time after its pieces are overdue (from trip 102 here). Alto keeps nothing and says so at once, so rule 7 in NOTES.md applies. The rule makes no exception for a school that hasn't answered, and nor do the limits in README.md.
- **What it did:** all 500 cards carried the comic and none carried tales. The last list still has `DROP bajo tales none unfinished`. It's the same with the route reversed, and with `FAR bajo yes` and `DUE bajo tales 2027-03-01` sent before trip 1. If Alto keeps its comic, tales is carried from trip 3.
- A receipt from Bajo that names tales ends it. But receipts are written after copying, and Bajo is never again left anything to copy.

**2. Within the quotas, LOAD can start to fail for good, on every route.** It takes a library far larger than one donkey's.

Add books b0 to b999, each as `BOOK b0 1000000 1000`, and villages v0 to v31, which each want them all. For each n from 1 to 40, send `LOAD n 1000000000 v0 … v31`, and then from each village `RECEIPT village n n b0:0-k … b999:0-k`, where k is 949 + n. From trip 41 on, send `LOAD n 1000 v0`.

- **Right answer:** each LOAD gives its list, as PLAN does. No quota is passed, and README.md says that the next trip is accepted if its villages and books exist.
- **What it did:** `LOAD 132 1000 v0` gave `ERR down that may not have been saved, so send it again later`, and the log said `a change can write at most 67108864 bytes`. Sending it again gave the same, and so did a restart. So did `LOAD 132 1 new`, for a new village that wants nothing. A false `MISSED 32` for every stop let trip 132 through, and then trip 133 failed.

### For the owner to decide
README.md or NOTES.md already names each of these. I ran them all, and each could hurt a school. The first four start from the ticket's books, villages and requests.
1. **Any date beats a far mark, however distant the date.** After `FAR alto yes` and `DUE bajo bio 2099-12-31`, `PLAN 650 alto bajo` carries only bio. The ticket says that far villages get the room first.
2. **One lost piece costs a far book its place, and no reply says so.** After `FAR alto yes`, `LOAD 1 100 alto bajo` and `RECEIPT alto 1 1 math:none`, `PLAN 850 alto bajo` has nothing for Alto, while STATUS still says `FAR`. With three new small books for Bajo on each 600-byte card, Alto got one piece in its next three visits. At four visits a year, that's nine months.
3. **A far school that keeps only its latest visit's pieces takes every card.** Bajo got nothing in 200 trips of 500 bytes. You accepted this for dates.
4. **A wiped school whose serial starts again can be left off every list.** After `LOAD 1 1000 alto` and `RECEIPT alto 1 7 math:0-9`, `RECEIPT alto 1 1 math:none` is `stale`. The next list is empty, and DUES leaves the book out. Only a receipt from a later trip puts it right, so the donkey has to call with nothing to drop.
5. **A far school that keeps nothing, and whose receipts take 100 trips, takes every card.** With a 1,000-piece book there, Bajo got nothing in 400 trips.
6. **A receipt that names too high a trip hides the true one.** The true one was `stale`, and six pieces that had arrived were planned again.
7. **A piece that's larger than the card is never loaded,** and the list says only `unfinished`, as it does for a book that's waiting its turn.

### What else I tried, with no bug found
- **The rules together.** I wrote a model of my own, and compared PLAN, LOAD, TRIP, STATUS, DUES and receipts' verdicts over 60 random seasons (20,761 trips). They had dates, far marks, losses, late and repeated receipts, MISSED, dropped trips, kills and restarts. Pieces became overdue only by the 100-trip limit, as I didn't move the clock.
- **Odd input.** Numbers, dates, names and lines at and past their limits, stray bytes, CRLF, half a line, a book named twice in a receipt, and extreme `--patience-days`.
- **Callers.** Wrong and missing tokens, eight readers racing LOADs and receipts, and a second server on the same data, which is refused.
- **The data folder,** through a link, and with each file cut, damaged or removed. The server kept the data or refused to start, except that after a kill it drops a cut last record, and logs that. If the folder is swapped for a copy while the server runs, later changes are answered OK with no warning, and aren't in the copy. I count both as the store's ways.
- **Speed.** With 32 far stops, 1,000 books each, 10,000 dates and 100 kept trips, PLAN took 4.3 s and LOAD 4.9 s. NOTES.md says 2 to 4.

## 2027-01-08, a second review, at 9d6ae63
I looked where the first review didn't, and found one small bug. The code hasn't changed, so the two above still stand. Gaps 1 and 2 below could hurt a school more than the new bug could. Unless it says otherwise, each case starts from the ticket's books, villages and requests.

### Bug
**3. A MISSED that's sent by mistake can cost a dated book its place, which NOTES.md rules out.**

    DUE alto math 2027-03-01
    LOAD 1 400 alto bajo
    LOAD 2 400 alto bajo
    RECEIPT alto 2 1 math:4-7
    MISSED 2 alto

- **Right answer:** the date stays `open`, and `PLAN 600 alto bajo` carries math 0-3,8-9 and finishes the book, as it did before the MISSED. NOTES.md says that at worst a MISSED "has pieces carried twice, and miscounts a wait".
- **What it did:** DUES said `held`, and the plan carried bio 0-2, poems 0-1 and only math 0. `RECEIPT alto 2 2 math:4-7` didn't lift the hold.
- The program follows README.md's "Missed visits don't count", so the promise may be what's wrong.

### For the owner to decide
Each of these follows from README.md as it's written. I ran them all.
1. **Once a receipt is 60 days late, neither a mark nor a date helps those pieces.** A far school's visits are about 91 days apart, so by default this happens whenever its receipt waits for the next visit. After `FAR alto yes`, `DUE alto math 2027-03-01`, `LOAD 1 1000 alto bajo` and 91 days, `LOAD 2 850 alto bajo` has nothing for Alto, while DUES says `open`. **So bug 1 needs neither a full disk nor 100 trips.** When a sound Bajo asked only for two new 500-byte books before each 1,000-byte card, far Alto's unanswered math was on none of the next 40 cards, over ten years.
2. **A far school with a full disk takes every card while it keeps asking for books,** since each book is held separately. On a fresh server, Bajo wants only poems, and Alto is far. Before each `LOAD n 1000 bajo alto`, Alto asks for one more book, cut as `2000 100`. After it, both schools report `none` of everything. Poems was on none of 500 cards, though without the mark it's on the first. Dates in place of the mark do the same. With just 12 such books, asked for at the start, poems first goes on trip 13, or on trip 25 if Alto's receipts are one trip late. Rule 7's "forever" permits this, as the quotas would end it.
3. **A new request can be held from the start, by a canceled one's loss.** Send `FAR alto yes`, `LOAD 1 100 alto`, `RECEIPT alto 1 1 math:none` and `CANCEL alto math`. Alto then shows that its disk works, with `WANT alto poems`, `LOAD 2 200 alto` and `RECEIPT alto 2 2 poems:0-1`. After `WANT alto math`, `PLAN 850 alto bajo` has no math, and STATUS shows no hold.
4. **A wiped school's book is held, though no copy ever failed.** Send `FAR alto yes`, `DUE alto math 2027-03-01`, `LOAD 1 1000 alto`, `RECEIPT alto 1 1 math:0-9`, `LOAD 2 1000 alto` and `RECEIPT alto 2 2 math:none`. Trip 1 now counts as all lost, so both the date and the mark are held, and `PLAN 850 alto bajo` has no math.
5. **A far or dated stop that the donkey keeps missing takes every card, while it's left on the route.** With Alto far, or its math dated, I sent `LOAD n 600 bajo alto` and `MISSED n alto` 200 times. Bajo answered each visit, and got nothing.

### What else I tried, with no bug found
- **The clock,** in scenes that I didn't commit. A minute before the patience runs out and just after, and trips loaded with the clock ten years fast or slow and then put right. PLAN and LOAD agreed.
- **Old data.** I built the server at each of the three earlier saved layouts, and played eight random seasons of 40 or 130 trips on each. Today's build opened them all, after a kill or a clean stop, gave the same TRIPS, TRIP and STATUS replies, and ran 120 more trips. On routes with no far village, its replies matched those of the build before FAR. Each old build refused to open data that had a mark.
- **Starvation, with no model of the planner.** 2,000 random seasons (24,553 trips) had fixed requests, pieces as large as the card, several routes, missed stops, receipts up to 12 trips late, dates, marks, and disks that were full or filled up. Every sound school had its books by trip 93.
- **Batches and failures.** 5,000 commands and then a half-close, a blank line in a batch, a hang-up before LOAD's reply, and 32 seconds of PLANs sent at once. After a refused disk write, and after SIGTERM during a large LOAD, the reply was `ERR down`, and sending it again worked.
- **Speed.** With 64-byte titles, 32 far stops that each lack different pieces of 1,000 books, 10,000 dates and 100 kept trips, PLAN took up to 6.2 s and LOAD 6.1 s. NOTES.md says 2 to 4, and the cutoff is 10. A restart took 3 s, and memory peaked at 1.1 GB.
