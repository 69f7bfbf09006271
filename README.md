# Books Carried by Donkey

A TCP server that plans which pieces of which books go on a traveling library's memory card. At home base, the card's reader tells it the villages' new requests and their receipts, which may be weeks old. It replies with a loading list for the next route, and the books that each stop should be able to finish. The server knows only the books' sizes, and the reader does the copying.

## Try it
Build it with `stet build`, and start it with a secret token for each reader. The connection isn't encrypted, so keep it on one machine or a trusted network.

    TOKENS=reader:put-16-random-bytes-here tmp/main --listen 127.0.0.1:7000 --data data

Then play the reader, in bash:

    exec 3<> /dev/tcp/127.0.0.1/7000
    cat >&3 << END
    HELLO put-16-random-bytes-here
    BOOK atlas 450 100
    BOOK poems 200 100
    VILLAGE gloria
    VILLAGE plato
    WANT gloria atlas
    WANT gloria poems
    WANT plato poems
    LOAD 1 500 gloria plato
    RECEIPT plato 1 1 poems:0
    LOAD 2 300 gloria plato
    END
    timeout 1 cat <&3 | grep -v '^OK'

Both villages share the poems. Plato's receipt shows that one piece was lost, so it goes again. Gloria hasn't answered yet, so it gets the rest of the atlas, and will likely finish it.

    CARD 500 of 500
    CARRY poems 0-1 200
    CARRY atlas 0-2 300
    DROP gloria atlas 0-2 unfinished
    DROP gloria poems 0-1 finishes
    DROP plato poems 0-1 finishes
    BOOK poems recorded
    CARD 250 of 300
    CARRY poems 1 100
    CARRY atlas 3-4 150
    DROP gloria atlas 3-4 likely
    DROP gloria poems 1 likely
    DROP plato poems 1 finishes

## The protocol
A request is one line of words. The reply is `OK n` and then n lines, or `ERR code message`. Names use a-z, 0-9 and `-`. Pieces are numbered from 0, and listed as in `0-2,7` or `none`.

| Request | What it does |
|-|-|
| `HELLO token` | Signs in. It comes first. |
| `BOOK title bytes piece-bytes` | Adds a book. Its last piece may be short. |
| `VILLAGE village` | Adds a village. |
| `FAR village yes`, `FAR village no` | Marks a village as far, or removes the mark. The last to arrive wins, and a repeated VILLAGE keeps the mark. |
| `WANT village title`, `CANCEL village title` | Makes or withdraws a request. |
| `DUE village title date` | Gives a request a date, from `2000-01-01` to `2099-12-31`, or removes it with `none`. |
| `RECEIPT village trip serial title:pieces …` | Passes on a receipt. For each book, the reply is `BOOK title` and `recorded`, `stale` or `repeated`. |
| `PLAN card-bytes village …` | Shows the list for a route, and records nothing. `card-bytes` is the room for pieces, so take off the file system's overhead. |
| `LOAD trip card-bytes village …` | Gives the same list, and records that it's on its way. Trips are numbered 1, 2, 3 and so on. |
| `MISSED trip village` | Says that the card never got there. |
| `STATUS village` | Lists `WANTS title confirmed pieces awaited pieces missing pieces`, then `due date` if the request has one, and then `far-held` if the village's mark is held for that book and it isn't confirmed in full. A far village's reply ends with the line `FAR`. |
| `DUES` | Lists `DUE village title date missing-bytes awaited-bytes state` for each dated request that isn't confirmed in full, by date, village and title. The state is `open` or `held`. |
| `TRIPS` | Lists `TRIP trip time card-bytes village …`, oldest first. |
| `TRIP trip` | Gives a trip's list again. |

A **list** has `CARD used of card-bytes`, then `CARRY title pieces bytes` for what to load, and then, in the route's order, `DROP village title pieces outlook` for what to leave at each stop. The outlook is `finishes`, `likely` (if earlier pieces that aren't confirmed did arrive) or `unfinished`. Last, and in the same order, comes `SHORT village title date bytes` for each dated request that's `unfinished`, held or not. The bytes are those of its missing pieces, overdue ones included, that aren't on the card. A trip's list stays as it was, whatever happens to dates and marks.

A **receipt** is written at the school, after copying. It lists *all* the pieces that the school holds of each book that it names, and should say `title:none` for a wanted book of which it has none. `trip` is the highest-numbered trip whose card the school has seen, or 0, and `serial` goes up with each receipt that the school writes. For each book, the receipt with the highest trip, and then the highest serial, is believed.

A refused request changes nothing. After `ERR down` or no reply it may have been saved, so send it again. That's safe, except that a WANT, CANCEL, DUE or FAR can undo what another reader has done to that request or mark meanwhile. The server closes the connection after `denied`, `busy`, `too_long`, `unknown_command` and `down`. src/rejection.stet has the other codes.

### When a receipt's numbers are wrong
The server can't tell these two mistakes from true receipts. In both, the receipt from the school's next visit puts things right for each book that it names, since its trip is higher.
- **A school's serial starts again between two visits,** or a wiped school reports trip 0. You'll see its new receipts answered `stale`, or `ERR receipt_differs` if one has the same numbers as the receipt on record and other pieces. STATUS still shows what the school had before, so pieces that it has lost aren't sent. An old receipt that arrives late can even be `recorded` in place of a new one.
- **A receipt names too high a trip.** If that trip hasn't been loaded, you'll see `ERR unknown_trip`, and can correct it. Otherwise it's `recorded`, and the school's true receipts are `stale`. Pieces sent up to that trip that it doesn't list show as `missing` and are carried again, and the school may lose its place in line. A card that was loaded before the trip that it names doesn't count as the next visit.

## How pieces are chosen
A piece that was sent is *awaited* until a receipt from that trip or a later one names its book, 60 days pass (`--patience-days`), or 100 more trips are loaded. If no receipt has come by then, it's *overdue*. The card is filled in this order:
1. Dated requests, earliest date first, whether or not it's past. Each takes its missing pieces that aren't overdue, lowest first, and skips any that doesn't fit. On equal dates, far villages go first, and then the request with fewer bytes of such pieces before loading begins.
2. Far villages' other requests, which take their pieces in the same way, starting with the one that has the fewest such bytes.
3. Up to about half of what's left goes to the requests that have waited longest, if two visits in a row have left them unfinished. Each takes its missing pieces that aren't overdue and then its overdue ones, lowest first.
4. Whole books, starting with those that take the fewest bytes for each village that gets to finish one. Awaited pieces are assumed to be there.
5. Other missing pieces, starting with those that the most villages want. Those whose receipt is merely overdue come last.
6. Awaited pieces, in case they were lost, starting with those of dated requests in step 1's order, but with no regard to which villages are far.

This is greedy, so another load could sometimes finish more books.

A visit that leaves a request any piece that was **overdue** at loading ends its wait, so a silent school goes to the back of the line. Dates and marks don't hurry overdue pieces. So if a far school's receipt is late, its book can be left behind at two visits before it even has a long wait, whatever its date. A school that never answers can get the same overdue pieces at each turn, even just a short last one, and never the rest.

A visit whose pieces of a book were **all lost** also ends that request's wait, so a school with a full disk goes to the back of the line. That's when the DROP had at least one piece, and the village's newest receipt for the book is from that trip or a later one and lists none of them. The wait starts again with the next visit, and the lost pieces are sent in the usual order. If a newer receipt lists one of them after all, the visit counts again. Other books and other villages keep their waits.

A dated request is **held** when the latest visit that left it a piece, and that a receipt has answered, was all lost. Missed visits don't count, nor do trips that were loaded before it got its present date. A held request keeps its date, but is planned as if it had none. A newer receipt can lift the hold, and after a repair you can lift it by changing the date. Sending the same date again changes nothing. A school that keeps only its latest visit's pieces is never held, and a large dated book there can take every card until you remove the date.

A far village's request is held in the same way, counting the trips that were loaded since the village was marked. It's then planned as if the village weren't far, and STATUS says `far-held`, while the village's other books keep their place. After a repair, you can lift the hold with `FAR village no` and then `yes`. Sending `yes` again changes nothing. The same limit applies: a far school that keeps only its latest visit's pieces can take every card until you remove the mark.

Each visit is also judged as a whole. It's *kept* if, for any book, the newest receipt answers it and lists a piece that it left. It's **wasted** if it isn't kept, and some book's pieces were all lost. Other visits are skipped, and so are missed ones. When a village's latest two judged visits are both wasted, each of its dates that was set before both were loaded is held. So is its mark, for every book, if it was set before both were loaded. This hold has the same effect as a book's own, and is lifted in the same ways. So a school that you keep giving new dates or marks can still take every card.

A visit with no DROP line for a book, because it was complete or not wanted, starts that book **afresh**: earlier visits no longer count toward its own hold. A visit with no DROP line for the village at all does the same for the village's hold. A missed visit does neither, nor does a DROP of `none`. So if you cancel all of a full school's requests and then visit it, it gets its place back when it asks again, repaired or not.

A visit is **judged one last time** as its trip is dropped, when 100 more have been loaded, and that verdict stands for waits and holds alike. If no receipt has answered it by then, it counts toward the wait even if it was all lost, and never decides a hold. So a school that keeps nothing can still take every card if its receipts take 100 trips to come. CANCEL its requests until it's repaired.

## What's proved
**Of every plan that PLAN or LOAD makes:**
- Its pieces, at their sizes in the catalog, never add up to more than the card, and the space that it reports counts each piece once.
- If a stop wants a piece and hasn't confirmed it, that piece is left behind only if it doesn't fit in the room that's left.
- Each stop has a drop for just the books that it wants and hasn't confirmed in full. The drop is every piece of that book on the card that isn't on that village's newest receipt.
- The outlook is `finishes` exactly when each piece is on that village's receipt or on the card, and `unfinished` exactly when some other piece isn't even awaited.
- An unconfirmed piece is awaited exactly when one of the last 100 trips had it for that village, and that trip is still waited for. That means that it didn't miss the village, it's dated within `--patience-days` of now, and no receipt for the book has come from it or a later trip. That goes for STATUS too.

**Of the order of choice:**
- Some stop lacks each piece that's chosen, and awaited pieces get only the room in which no missing piece fits.
- A dated request loses room only to requests with the same date or an earlier one.
- A far request loses room only to dated requests, whatever their dates, and to other far requests.

The last two cover a request that isn't held, and only its missing pieces that aren't overdue. Such a piece is still skipped if it's too large for the room that those other requests and its own pieces leave. All three are proved of the planner alone, given which requests are far or held and which pieces are overdue. Working those out, and putting the planner's choice in the list, are only tested.

**Of waits and holds,** once a request's visits have been found and put in order, and those that are no longer kept have been summed up:
- Its wait is exactly the number of visits in a row, up to the latest, that left the book unfinished, left no overdue piece and weren't all lost.
- Its date is held in exactly two cases. Either the latest answered visit that left it a piece was all lost, or its village's latest two judged visits were wasted. Those visits have to be loaded after the date was set, and after the last fresh start, which is the book's in the first case and the village's in the second. The same goes for its village's far mark.

The compact form in which dropped trips' pieces are kept gives back exactly those that were last sent after any given trip.

**Of commands:**
- What a village has confirmed of a book changes only by a newer RECEIPT from that village, and then to just what that receipt lists for the book. Newer means a higher trip, or the same trip and a higher serial.
- A RECEIPT that names each book once is accepted exactly when its village, books and pieces exist, its trip isn't still to come, and it doesn't contradict the receipt on record with the same trip and serial. It's then believed about each book for which it's newer.
- A PLAN, or a LOAD of the next trip, gets a plan if its villages and the books that they want exist. LOAD records the plan that it returns. A repeated LOAD changes nothing, and if it's accepted, it returns the recorded plan.
- An accepted DUE sets or removes just that request's date, and the same date again leaves it as it was. An accepted CANCEL removes just that request's date.
- FAR is accepted exactly when its village exists. It sets or removes just that village's mark, and `yes` again leaves the mark as it was. No other command changes a mark.
- MISSED marks just that stop of that trip. Only it and LOAD change the trips.
- No request is carried out before a valid token, and no command succeeds unless the store reports that it was saved.

**Of every change to the saved data,** and checked again at run time: a receipt gives way only to a newer one, and none is from a trip that's still to come. No book is cut again, and no book or village is removed. No trip's number is used twice, and a trip keeps its list, date and missed stops until 100 more have been loaded.

**Where the proofs stop:**
- They cover neither reading a request nor writing its reply. Except for RECEIPT, they also leave out the step that hands a request to the code for that command.
- They don't rule out a panic, a request that never ends, or a change that the store can't save.
- They don't say that a request ever gets its turn.
- They take a reader's word for which village wrote a receipt, and when, and they assume that the store and the token check work as documented.

## What's only tested
- Reading requests, writing replies, and passing each request, the time and the patience to the proved functions.
- What BOOK, VILLAGE and WANT record, that CANCEL withdraws the request, when DUE is refused, a receipt that names a book twice, and that the store discards a change that's refused partway.
- The rest of the order of choice, including what a wait is counted from, which pieces are overdue, and that both outlast the kept trips. The planner is compared with a plain one on random requests, and through whole seasons of lost pieces, missed stops and late receipts.
- The last judging of a visit, what a hold is worked out from, finding each stop's mark, giving each request its own village's wasted visits, the SHORT, DUES and FAR lines, and `far-held`.
- That what's remembered of dropped trips stays small, and that earlier releases' rows convert to it.
- That marks change nothing on a route with no far village.
- That schools that keep nothing don't keep another school's books off the card, with dates and far marks or without, on random routes and on two long ones. In some they keep asking for new books, and in others the other school's pieces are overdue.
- That each kind of change survives a crash or a power cut once it's acknowledged, is made whole or not at all, and can be sent again. Other tests have several readers call at once.
- That the next trip can be loaded within the quotas. The scripts in test/ run the built server at them, with receipts and without. The data has to fit on the disk, and in three quarters of the machine's memory.
