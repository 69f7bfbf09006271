# Books Carried by Donkey

A TCP server that plans which pieces of which books go on a traveling library's memory card. At home base, the card's reader tells it the villages' new requests and their receipts, which may be weeks old. It replies with a loading list for the next route, and the books that each stop should be able to finish. The server knows only the books' sizes, and the reader does the copying.

## Try it
Build it with `stet build`, and start it with a secret token for each reader. The connection isn't encrypted, so keep it on one machine or a trusted network.

    TOKENS=reader:put-16-random-bytes-here tmp/main --listen 127.0.0.1:7000 --data data

Then play the reader, in bash:

    exec 3<> /dev/tcp/127.0.0.1/7000
    cat >&3 << END
    HELLO put-16-random-bytes-here
    BOOK atlas 450 100
    BOOK poems 200 100
    VILLAGE gloria
    VILLAGE plato
    WANT gloria atlas
    WANT gloria poems
    WANT plato poems
    LOAD 1 500 gloria plato
    RECEIPT plato 1 1 poems:0
    LOAD 2 300 gloria plato
    END
    timeout 1 cat <&3 | grep -v '^OK'

Both villages share the poems. Plato's receipt shows that one piece was lost, so it goes again. Gloria hasn't answered yet, so it gets the rest of the atlas, and will likely finish it.

    CARD 500 of 500
    CARRY poems 0-1 200
    CARRY atlas 0-2 300
    DROP gloria atlas 0-2 unfinished
    DROP gloria poems 0-1 finishes
    DROP plato poems 0-1 finishes
    BOOK poems recorded
    CARD 250 of 300
    CARRY poems 1 100
    CARRY atlas 3-4 150
    DROP gloria atlas 3-4 likely
    DROP gloria poems 1 likely
    DROP plato poems 1 finishes

## The protocol
A request is one line of words. The reply is `OK n` and then n lines, or `ERR code message`. Names use a-z, 0-9 and `-`. Pieces are numbered from 0, and listed as in `0-2,7` or `none`.

| Request | What it does |
|-|-|
| `HELLO token` | Signs in. It comes first. |
| `BOOK title bytes piece-bytes` | Adds a book. Its last piece may be short. |
| `VILLAGE village` | Adds a village. |
| `WANT village title`, `CANCEL village title` | Makes or withdraws a request. |
| `RECEIPT village trip serial title:pieces …` | Passes on a receipt. For each book, the reply is `BOOK title` and `recorded`, `stale` or `repeated`. |
| `PLAN card-bytes village …` | Shows the list for a route, and records nothing. `card-bytes` is the room for pieces, so take off the file system's overhead. |
| `LOAD trip card-bytes village …` | Gives the same list, and records that it's on its way. Trips are numbered 1, 2, 3 and so on. |
| `MISSED trip village` | Says that the card never got there. |
| `STATUS village` | Lists `WANTS title confirmed pieces awaited pieces missing pieces`. |
| `TRIPS` | Lists `TRIP trip time card-bytes village …`, oldest first. |
| `TRIP trip` | Gives a trip's list again. |

A **list** has `CARD used of card-bytes`, then `CARRY title pieces bytes` for what to load, and then, in the route's order, `DROP village title pieces outlook` for what to leave at each stop. The outlook is `finishes`, `likely` (if earlier pieces that aren't confirmed did arrive) or `unfinished`.

A **receipt** is written at the school, after copying. It lists *all* the pieces that the school holds of each book that it names, and should say `title:none` for a wanted book of which it has none. `trip` is the latest trip whose card the school has seen, or 0, and `serial` goes up with each receipt that the school writes. For each book, the receipt with the highest trip, and then the highest serial, is believed.

A refused request changes nothing. After `ERR down` or no reply it may have been saved, so send it again, which is safe. The server closes the connection after `denied`, `busy`, `too_long`, `unknown_command` and `down`. src/rejection.stet has the other codes.

## How pieces are chosen
A piece that was sent is *awaited* until a receipt from that trip or a later one names its book, or 60 days pass (`--patience-days`). The card is filled in this order:
1. Up to about half goes to the requests that have waited longest, if two visits in a row have left them unfinished.
2. Whole books, starting with those that take the fewest bytes for each village that gets to finish one. Awaited pieces are assumed to be there.
3. Other missing pieces, starting with those that the most villages want. Those whose receipt is merely overdue come last.
4. Awaited pieces, in case they were lost.

This is greedy, so another load could sometimes finish more books.

## What's proved
- A plan's pieces never add up to more than the card's size, and the space that it reports counts each piece once.
- No command but RECEIPT changes what's confirmed. Recording what a village holds of one book changes nothing for another village or book.
- A receipt for a book is believed exactly when it's newer than the one on record. Otherwise it changes nothing.
- When a request is looked up for planning, its confirmed pieces are exactly those on that village's newest receipt.
- For one request, the outlook is `finishes` exactly when each piece is confirmed or on the card, and `unfinished` exactly when some other piece isn't even awaited. Its drop is every unconfirmed piece on the card.

The proofs assume that the store's tables work as documented. The rest is only tested: reading requests and handing them to these functions, writing replies, matching each stop with its own requests, which pieces are awaited, the choice of pieces, sign-in, and that an acknowledged change survives a crash or a power cut. One test plays seasons of lost pieces and late receipts against a model, and test/largest.py runs the built server at its quotas.
