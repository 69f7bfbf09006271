# Books Carried by Donkey

A librarian visits village schools by donkey, carrying digital books on one small memory card. This TCP server plans what goes on that card. Books are cut into pieces, so a large one can arrive over several visits, and a piece that several villages want takes space once.

At home base, a program called the *reader* tells the server which books the villages have asked for, and passes on their receipts for what they've got, which may be weeks old. The server replies with what to load for the next route, and which books each stop should be able to finish. It knows only the books' sizes, and the reader does the copying.

## Try it
Build the server, and start it with a secret token for each reader. The connection isn't encrypted, so keep it on one machine or a trusted network.

    stet build
    TOKENS=reader:put-16-random-bytes-here tmp/main --listen 127.0.0.1:7000 --data data

Then play the reader, in bash in another terminal. This adds two books in pieces of 100 bytes, and two villages that want them. It loads a card of 500 bytes, passes on a receipt from Plato, and loads a card of 300.

    exec 3<> /dev/tcp/127.0.0.1/7000
    cat >&3 << END
    HELLO put-16-random-bytes-here
    BOOK atlas 450 100
    BOOK poems 200 100
    VILLAGE gloria
    VILLAGE plato
    WANT gloria atlas
    WANT gloria poems
    WANT plato poems
    LOAD 1 500 gloria plato
    RECEIPT plato 1 1 poems:0
    LOAD 2 300 gloria plato
    END
    timeout 1 cat <&3 | grep -v '^OK'

It prints the lines below. On the first card, both villages share the poems. Plato's receipt shows that one piece was lost, so that goes again on the second. Gloria hasn't answered yet, so it gets the rest of the atlas, and will likely finish it.

    CARD 500 of 500
    CARRY poems 0-1 200
    CARRY atlas 0-2 300
    DROP gloria atlas 0-2 unfinished
    DROP gloria poems 0-1 finishes
    DROP plato poems 0-1 finishes
    BOOK poems recorded
    CARD 250 of 300
    CARRY poems 1 100
    CARRY atlas 3-4 150
    DROP gloria atlas 3-4 likely
    DROP gloria poems 1 likely
    DROP plato poems 1 finishes

## Terms
A **request** is one village's wish for one book. You can move it up by giving it a **date** by which it's needed. You can also **mark** a village as **far** if the donkey seldom gets there, which moves up all of its requests. When a school loses what it's given, a date or a mark can be **held**: it stays on record, but the request is planned as if it weren't there.

A **trip** is one loaded card and its route. Trips are numbered 1, 2, 3 and so on. The server keeps the last 100, and an earlier one is **dropped**, which leaves only a summary of it. A trip's stop at a village is a **visit**, unless you report that it was **missed**. A missed stop counts for nothing in the rules below.

A **receipt** is written at the school, after copying, and lists *all* the pieces that the school has of each book that it names. It gives the highest-numbered trip whose card the school has seen, or 0, and a **serial** that goes up with each receipt that the school writes. For each book, the server believes the **newest** receipt, which has the highest trip and then the highest serial. That receipt **answers** the visits of its own trip and all earlier ones, for that book.

At each village, a piece is in one of three states:
- It's **confirmed** if the newest receipt lists it.
- Otherwise it's **awaited** if a recent visit left it and hasn't been answered. A visit is recent until its trip is dropped or 60 days have passed. `--patience-days` changes the 60.
- Otherwise it's **missing**. A missing piece is also **overdue** if an older visit left it, and still hasn't been answered.

## The protocol
A command is one line of words. The reply is `OK n` and then n lines, or `ERR code message`. Names use a-z, 0-9 and `-`. Pieces are numbered from 0, and listed as in `0-2,7` or `none`.

| Command | What it does |
|-|-|
| `HELLO token` | Signs in. It comes first. |
| `BOOK title bytes piece-bytes` | Adds a book. Its last piece may be short. A new edition needs a new title. |
| `VILLAGE village` | Adds a village. Sending it again changes nothing. |
| `FAR village yes`, `FAR village no` | Marks a village as far, or removes the mark. |
| `WANT village title`, `CANCEL village title` | Makes a request, or withdraws it along with its date. |
| `DUE village title date` | Gives a request a date, from `2000-01-01` to `2099-12-31`, or removes it with `none`. |
| `RECEIPT village trip serial title:pieces …` | Passes on a receipt, even for a dropped trip. It should say `title:none` for a wanted book of which the school has nothing. For each book, the reply is `BOOK title` and then `recorded`, `stale` if a newer receipt has come, or `repeated`. |
| `PLAN card-bytes village …` | Shows the loading list for a route, and records nothing. `card-bytes` is the room for pieces, so take off the file system's overhead. |
| `LOAD trip card-bytes village …` | Gives the same list, and records that it's on its way. |
| `MISSED trip village` | Says that the card never got there. |
| `STATUS village` | Lists `WANTS title confirmed pieces awaited pieces missing pieces`, then `due date` if the request has one, and then `far-held` if the village's mark is held for that book and it isn't confirmed in full. A far village's reply ends with the line `FAR`. |
| `DUES` | Lists `DUE village title date missing-bytes awaited-bytes state` for each dated request that isn't confirmed in full, by date, village and title. The state is `held` if the date is held, and otherwise `open`. |
| `TRIPS` | Lists `TRIP trip time card-bytes village …`, oldest first. |
| `TRIP trip` | Gives a trip's list again, just as it was, whatever has happened since. |

A **list** has four kinds of line, in this order:
1. `CARD used of card-bytes` says how full the card is.
2. `CARRY title pieces bytes` says what to load.
3. `DROP village title pieces outlook` says what to leave at a stop. There's one, in the route's order, for each request that isn't confirmed in full. The outlook is `finishes`, `likely` (if the awaited pieces did arrive) or `unfinished`.
4. `SHORT village title date bytes` follows, in the same order, for each dated request that's `unfinished`, held or not. The bytes are those of its missing pieces, overdue ones included, that aren't on the card.

A refused command changes nothing. After `ERR down` or no reply it may have been saved, so send it again. That's safe, except that a WANT, CANCEL, DUE or FAR can undo what another reader has done to that request or mark meanwhile. The server closes the connection after `denied`, `busy`, `too_long`, `unknown_command` and `down`. src/rejection.stet has the other codes.

## How pieces are chosen
The card is filled in six steps:
1. **Dated requests** go first, starting with the earliest date, whether or not it's past. Each takes its missing pieces that aren't overdue, lowest first, and skips any that doesn't fit. On equal dates, far villages go first, and then the request with fewer bytes of such pieces before loading begins.
2. **Far villages'** other requests take their pieces in the same way, starting with the one that has the fewest such bytes.
3. **Long waits** get up to about half of what's left, longest first. A request's **wait** is the number of visits in a row that have left it `unfinished`, and it's long from two on. Each takes its missing pieces that aren't overdue and then its overdue ones, lowest first.
4. **Whole books** come next, starting with those that take the fewest bytes for each village that gets to finish one. Awaited pieces are assumed to be there.
5. **Other missing pieces** follow, starting with those that the most villages want. Overdue ones come last.
6. **Spare room** carries awaited pieces again, in case they were lost. Those of dated requests go first, in step 1's order but with no regard to which villages are far.

### Lost pieces
Waits and holds both depend on what became of a visit's pieces.
- A visit is **all lost** for a book if it left at least one piece of it, and the newest receipt answers the visit and lists none of those pieces.
- A visit is also **judged** as a whole. It's **kept** if, for any book, the newest receipt answers it and lists a piece that it left. It's **wasted** if it isn't kept, and was all lost for some book. Any other visit isn't judged.

A newer receipt can change these verdicts until the visit's trip is dropped, and then they stand for good. A visit that's still unanswered then is never counted as lost or as kept, so it neither makes a hold nor lifts one.

### Waits
Each visit adds one to a request's wait, unless it ends the wait and sends the request to the back of the line. It does so in three cases:
- Its outlook for the book is `finishes` or `likely`, or the book was complete or not wanted then.
- It leaves any piece that was overdue at loading, so that a silent school doesn't stay first.
- It's all lost for that book, so that a school with a full disk doesn't stay first.

The count starts again with the next visit. Other books and other villages keep their waits.

### Holds
A request's date and its village's mark are held separately, by the same rules. Only trips that were loaded after the date or the mark was set count against it. There are two causes:
- **The book was lost.** The latest answered visit that left a piece of it was all lost. This holds the date or the mark for that book alone.
- **The village's visits were wasted.** Its latest two judged visits were both wasted. This holds all of its dates, and its mark for every book.

A hold is lifted in three ways:
- **A receipt removes its cause,** by showing that the school kept a piece from that visit or a later one.
- **You set the date or the mark anew,** as you should after a repair. Change the date, or send `FAR village no` and then `yes`. Sending the same date or `yes` again changes nothing.
- **A visit starts the book or the village afresh,** so that earlier visits no longer count toward that cause. A book starts afresh at a visit with no DROP line for it, because it was complete or not wanted. A village does at a visit with no DROP line for it at all. A DROP of `none` does neither.

## Known limits
### One school can take every card
| When it happens | What you can do |
|-|-|
| A school keeps only its latest visit's pieces. It's never held, so a large dated or far book there goes first every time. | Remove the date or the mark. |
| A school keeps nothing, and you keep giving it new dates or marks. | Give it no more until it's repaired. |
| A school keeps nothing, and keeps starting afresh. If you cancel all of its requests and then visit it, it gets its place back when it asks again, repaired or not. | Leave its requests canceled until it's repaired. |
| A school keeps nothing, and its receipts take 100 trips to come, so no visit is counted as lost. | Cancel its requests until it's repaired. |
| The donkey keeps missing a stop that has a date or a mark. | Leave it off the route until you can get there. |

### A book can be slow to arrive
| When it happens | What you can do |
|-|-|
| A school never answers, and its pieces are overdue by each visit. An overdue piece ends even a wait that isn't long yet, so the school can get the same pieces every time, even just a short last one, and never the rest. | Bring home a receipt for those pieces. Or mark the village as far, which hurries the pieces that it hasn't been sent. |
| A dated or far book's receipt is late. Dates and marks don't hurry overdue pieces, so the book can be left behind at two visits before it has a long wait. | Bring home a receipt that names the book, and lift any hold that it causes. If the card never got there, send MISSED. |
| A book's pieces are larger than the card. The book is accepted, since cards differ, but such a piece is never loaded, and the list says only `unfinished`. | Use a larger card, or add the book under a new title with smaller pieces. |
| The six steps are greedy, so another load could sometimes finish more books. | Look at PLAN first, and give a date to a book that matters. |

### The server can be misled
The server can't tell these from the truth. In the first three, the receipt from the school's next visit puts right what's confirmed of each book that it names, since its trip is higher.

| When it happens | What you can do |
|-|-|
| A school's serial starts again between two visits, or a wiped school reports trip 0. Its new receipts are `stale`, or get `ERR receipt_differs` if one has the same numbers as the receipt on record and other pieces. STATUS still shows what the school had before, so pieces that it has lost aren't sent. An old receipt that arrives late can even be `recorded` in place of a new one. | Visit the school with a new trip's card, even if there's nothing to leave, and bring home its receipt. |
| A receipt names too high a trip. If that trip has been loaded, the receipt is `recorded`, and the school's true ones are `stale`. Pieces sent up to that trip that it doesn't list are carried again, and the school may lose its place in line. | If you get `ERR unknown_trip`, correct the number. Otherwise bring home a receipt from a trip after the one that it names. |
| One card overtakes another on the way to a village. Its receipt makes the earlier card's pieces look lost, which ends the request's wait and has them carried again. | Have only one card on the road to a village at a time. |
| You send MISSED by mistake, and it can't be taken back. At worst, it has pieces carried twice, miscounts a wait, and makes or lifts a hold. | Pass on the visit's receipt, which still confirms its pieces. Look at STATUS and DUES, and lift any hold that's wrong. |

## What's proved
The compiler proves the statements in this section for every input.

**These are true of every plan that PLAN or LOAD makes:**
- Its pieces, at their sizes in the catalog, never add up to more than the card, and the space that it reports counts each piece once.
- If a stop wants a piece and hasn't confirmed it, that piece is left behind only if it doesn't fit in the room that's left.
- Each stop has a DROP for just the books that it wants and hasn't confirmed in full. It has every piece of that book on the card that isn't on that village's newest receipt.
- The outlook is `finishes` exactly when each piece is on that village's receipt or on the card, and `unfinished` exactly when some other piece isn't even awaited.
- An unconfirmed piece is awaited exactly when one of the last 100 trips had it for that village, didn't miss the village, hasn't been answered for that book, and is dated within `--patience-days` of now, before or after. That goes for STATUS too.

**These are true of the order of choice:**
- Some stop lacks each piece that's chosen, and awaited pieces get only the room in which no missing piece fits.
- A dated request loses room only to requests with the same date or an earlier one.
- A far request loses room only to dated requests, whatever their dates, and to other far requests.

The last two cover a request that isn't held, and only its missing pieces that aren't overdue. Such a piece is still skipped if it's too large for the room that those other requests and its own pieces leave. All three are proved of the planner alone, given which requests are far or held and which pieces are overdue. Working those out, and putting the planner's choice in the list, are only tested.

**These are true of a request's wait and holds,** once its visits have been found and put in order, and those of dropped trips have been summed up:
- Its wait is exactly the number of visits in a row, up to the latest, that left the book unfinished, left no overdue piece and weren't all lost.
- Its date is held in exactly two cases. Either the latest answered visit that left it a piece was all lost, or its village's latest two judged visits were wasted. Those visits have to be loaded after the date was set, and after the last fresh start, which is the book's in the first case and the village's in the second. The same goes for its village's far mark.

The compact form in which dropped trips' pieces are kept gives back exactly those that were last sent after any given trip.

**These are true of commands:**
- What a village has confirmed of a book changes only by a newer RECEIPT from that village, and then to just what that receipt lists for the book.
- A RECEIPT that names each book once is accepted exactly when its village, books and pieces exist, its trip isn't still to come, and it doesn't contradict the receipt on record with the same trip and serial. It's then believed about each book for which it's newer.
- A PLAN, or a LOAD of the next trip, gets a plan if its villages and the books that they want exist. LOAD records the plan that it returns. A repeated LOAD changes nothing, and if it's accepted, it returns the recorded plan.
- An accepted DUE sets or removes just that request's date, and the same date again leaves it as it was. An accepted CANCEL removes just that request's date.
- FAR is accepted exactly when its village exists. It sets or removes just that village's mark, and `yes` again leaves the mark as it was. No other command changes a mark.
- MISSED marks just that stop of that trip. Only it and LOAD change the trips.
- No command is carried out before a valid token, and no change succeeds unless the store reports that it was saved.

**These are true of every change to the saved data,** and are checked again at run time. A receipt gives way only to a newer one, and none is from a trip that's still to come. No book is cut again, and no book or village is removed. No trip's number is used twice, and a trip keeps its list, date and missed stops until 100 more have been loaded.

**The proofs have limits:**
- They cover neither reading a command nor writing its reply. Except for RECEIPT, they also leave out the step that hands a command to its code.
- They don't rule out a panic, a command that never ends, or a change that the store can't save.
- They don't say that a request ever gets its turn.
- They take a reader's word for which village wrote a receipt, and when, and they assume that the store and the token check work as documented.

## What's only tested
- The server reads commands and writes replies as described here, and passes each command, the time and `--patience-days` to the proved functions.
- BOOK, VILLAGE and WANT record what they should, CANCEL withdraws the request, and DUE is refused when it should be. A receipt that names a book twice can't record two things about it, and the store discards a change that's refused partway.
- The rest of the order of choice is followed. That includes what a wait is counted from, which pieces are overdue, and that both outlast a trip that's dropped. The planner is compared with a plain one on random requests, and through whole seasons of lost pieces, missed stops and late receipts.
- A visit's verdicts are saved as its trip is dropped, and each request's holds are worked out from its own village's visits and mark. The SHORT, DUES and FAR lines are right, and so is `far-held`.
- What's remembered of dropped trips stays small, and earlier releases' rows convert to it.
- Marks change nothing on a route with no far village.
- Apart from the known limits, schools that keep nothing don't keep another school's books off the card. That's tried with dates and far marks and without, on random routes and on two long ones. In some they keep asking for new books, and in others the other school's pieces are overdue.
- Each kind of change survives a crash or a power cut once it's acknowledged, is made whole or not at all, and can be sent again. Other tests have several readers call at once.
- The next trip can be loaded within the quotas, which NOTES.md gives. The scripts in test/ run the built server at them, with receipts and without. The data has to fit on the disk, and in three quarters of the machine's memory.

To check all of this, run `stet prove --thorough` and then `stet test --thorough --scripts`. NOTES.md has the finer rules, and AGENTS.md has a map of the code.
