# Reviews

## 2027-01-08, at cf535b3
Each bug was seen on the built server, over UDP. Unless a case says otherwise, version 1 has four pieces, the drives are 600 seconds, radios send 131,072 bytes a second, units have just reported room for the whole file, and a switch has the right digest. portal, bay1 and bay2 are terminals.

### Bugs, worst first
**1. A held-up report switches a bus that another terminal has since heard with no pieces.**
- Input: at T, bay1 sends `here A T 5 0 1 f`, and that datagram takes two seconds to arrive. At T+1 s, bay2 reports `here A T+1s 6 0 1 0`, which arrives at once. After both, bay1 asks to switch A. Every clock is right.
- Right: a refusal. Rule 3 in NOTES.md, which is the owner's, needs one complete version "whatever order the reports arrive in". The owner allowed a held-up report to make pieces outstanding, but not to bring lost ones back. When the same reports arrive in order, bay1 gets `not_here` and bay2 gets `incomplete`.
- Seen: `switch A 1`, and A is `complete`, with `may_switch_to` 1 and nothing outstanding. It's the same with `forget A` just before the held-up report arrives, though README.md says that a receipt that's no newer than those forgotten gets `not_here`.

**2. A junction that heard each of the last 20 buses is treated as one that every bus misses.**
- Input: the route is portal, c1, c2, with drives of 10 seconds, and only c1 has space. One bus passes from portal to c2 on time, unheard at c1. Each of the next 20 has a `here` accepted at c1, but its `left` from c1 arrives after its `here` from c2, which is dated 11 seconds later, and so gets `late`. Units that report every 15 seconds can do that. Then a bus leaves portal with nothing.
- Right: `will_finish` at c1. NOTES.md takes the share of missed contacts from the last 16 passages, and all of those made contact. Even the one miss would leave 20 in 21. With each `left` in order, the status does say c1.
- Seen: no `will_finish` and no `will_switch`. It's the same if c1 sends only the `here` receipts.

**3. A terminal can switch a bus that it has reported as gone, by repeating its old `here`.** This needs a clock that's set back.
- Input: bay1 reports `here A T 5 0 1 f`, and bay2 reports a `here` at T+2 s. bay1's clock is set back 3 seconds, and it reports a `left` dated T−2 s, which gets `late`. It sends its first receipt again, unchanged, which gets `accepted`, and asks to switch.
- Right: `not_here`. NOTES.md says "After a late `left`, a repeat of the old `here` doesn't count as new, even if it's accepted."
- Seen: `switch A 1`. It's also allowed if bay1's late `left` comes straight after its `here`, and bay2 reports a `here` and a late `left` of its own, dated T−40 s, before the repeat.

**4. A bus that was last heard as `here` loses its prediction a stop too soon.**
- Input: the route is portal, calle, so a lap takes 1,220 seconds. A's only receipt is `here A T 10 0 1 0` at portal. Ask `status A` at T+680 s, or at T+1,200 s.
- Right: it finishes and switches at portal, at about T+1,215 s. It has missed only calle, and NOTES.md has it drive on until it has missed a whole lap. With `left` in place of `here`, it has a prediction at both times.
- Seen: no `will_finish` and no `will_switch`.

**5. A receipt that lists pieces that never existed is accepted, unless it names the current version.**
- Input: `here A T 1 0 1 ff` gets `impossible`, since version 1 has four pieces. Change the file's first byte, publish it as version 5, and report the same pieces with a new date.
- Right: `impossible` again, and 4 outstanding. NOTES.md says so of a receipt that "holds a piece or a version that's beyond what has been published".
- Seen: `accepted`, and the receipt confirms three shared pieces, leaving 1 outstanding. `ff` of version 0 is accepted too, as is holding and running version 3, which was never published. Those two confirm nothing.

### Gaps for the owner to decide
Each was seen, and could hurt a user. Those that the owner has already settled are left out.
- **An old receipt undoes a `forget`.** A day-old `left` with every piece had been accepted, and its repeat got `late`. After `forget`, the same repeat was accepted, and the blank bus was `complete` with nothing outstanding, so no unit would be stocked for it. Should a receipt that's no newer than those forgotten count? NOTES.md asks this too.
- **A copy of a `forget` works without the key.** Sent from another address while its stamp was good, it wiped the pieces and the permission that the bus had gained since. NOTES.md asks this too.
- **An `impossible` `left` doesn't stop a switch.** portal reported `here`, and then a `left` dated half a second after its report's stamp, as a small step back of its clock would give. Its switch was allowed. Should that `left` count as a late one does?
- **One miss writes off a terminal where buses stay over 30 minutes.** Such a stay isn't counted as a contact either. After one miss and then 20 stays of 35 minutes, with space only at that terminal, an approaching bus had no prediction. With stays of 28 minutes it had one.
- **A prediction allows no time to send the pieces.** A bus that had just reached a terminal, lacking all of a 32 MiB file, had `will_finish` and `will_switch` at that moment. Sending takes 256 seconds.

### Tried, with no bug found
- README.md's example, the ticket's seven cases, the quota for `forget`, waits that outlast it, and 40 races of a `forget` with a switch.
- 2,400 random receipts and `forget`s over 60 versions and restarts, against a model that keeps every file: outstanding pieces, previews' totals, and that each stock is needed and fits.
- Strangers, empty and oversized datagrams, extreme numbers, odd file names, links in and out of the inbox, and broken or edited network files.
- Kills during a publication, which left one whole version. A second server on the same data and a journal that was cut short were both refused.
- 1,500 units and 10,000 buses that lack all of 32 MiB. A report took about 6 ms, or 0.14 s at a unit that every bus passes. Eight publications at once took 1.4 s and about 390 MB. Publishing every second grew the journal to 1 GB before it shrank again.

## 2027-01-08, at 90906b3
A second look at the same code, where the review above didn't look. Its five bugs are still unfixed, and its defaults apply here too. Each case was seen on the built server, over UDP. A receipt is a `left` after 10 seconds in range, unless a case says otherwise.

### Bugs, worst first
**6. At the size of the city, the server can't keep up with units that report as README.md tells them to.**
- Input: test/city.py's network and 32 MiB file, with every bus heard once and lacking every piece. Each unit has room for 256 pieces, and reports every 15 seconds and after each bus. A bus passes a unit every 100 seconds, so that's 200 reports a second. Keep it up for 150 seconds, with no retries and no fetches.
- Right: prompt replies. README.md gives this size and this schedule, and a bus is only 90 seconds from its next unit. With the 15-second reports alone, all were answered, typically in 22 ms.
- Seen: 5,543 of the 25,000 reports got no reply. The typical reply took 15 seconds, and the slowest 21. The operator's `ask … status` gave up with "no reply". The server used one of the machine's four cores. With buses that held a random half of the pieces, 40% got no reply in a run of 90 seconds. In a run of 60 seconds with 100 fetches a second as well, a fetch typically took 7 seconds, where it took 1 ms under the lighter load.

**7. A bus that was unheard for more than a lap adds misses, so a working junction is written off.**
- Input: the route is portal, c1, c2, c3, so a lap takes 2,440 seconds, and only c1 and c2 have space. A leaves portal at T−3,000 s, and is next heard leaving c3 at T. B leaves portal at T with nothing.
- Right: B has `will_finish` at c1, at T+600 s, as it does just before A's second receipt. The owner's rule in NOTES.md is "A bus that's unheard for a whole lap is taken to be parked, so it adds no miss to any stop."
- Seen: B has no `will_finish` and no `will_switch`. It's the same after gaps of about 2,600 and 3,600 seconds, but not 3,700. The stock is wrong too. Give c1 room for one piece, have B lack only piece 0, and have a bus of another route, 300 seconds further from c1, lack only piece 3. c1 then gets `stock 1 65536 1`, for the further bus, and not `8`.

**8. On a route that goes out and back, a bus that every stop heard adds misses.**
- Input: the stops are portal, c1, c2, c1, and the drives to them are 900, 900, 120 and 120 seconds. The file has eight pieces, and only c2 has space, for four. A does one lap exactly on time, and each stop reports it in order. A minute after it leaves c2, a unit that isn't on the route hears it too, as one on a cross street might. B leaves portal with nothing at T, as A ends its lap.
- Right: B finishes at c2 at T+3,110 s, as it does without the extra receipt. No contact was missed. And NOTES.md takes a bus to be "at the stop that was due nearest the time that it came into range", which for A's second receipt at c1 is the one on the way back.
- Seen: B finishes at T+5,190 s, a lap later. Straight after that second receipt at c1, a complete A has `will_switch` 1,160 seconds ahead, where the drive is 900.
- A bus's first receipt does it too, with no extra unit. With a file of four pieces, A is first heard at c1 on its way back, and then at portal on time. B then has no prediction at all.

**9. `ask` changes the bytes of a fetch, without warning.**
- Input: publish 2,048 bytes that count from 0 to 255 over and over. A unit reports, and then runs `ask` with `fetch 1 0`.
- Right: `chunk 1 0`, a newline and the file's first 1,024 bytes, as README.md's table says, or else an error.
- Seen: 2,059 bytes and exit code 0, with each byte above 127 replaced by EF BF BD. Valid text is damaged too, if the end of a chunk splits a letter such as the á in Bogotá. The server's own reply isn't at fault.

**10. A spare slot goes to the piece that the fewest buses lack.**
- Input: the route is portal, c1, c2. A and B leave portal with `e`, and C with `6`, so all three lack piece 3, and only C lacks piece 0. c1 reports room for four pieces, and gets `9`. Then c2, which holds nothing, reports room for one.
- Right: `stock 1 65536 1`, which is piece 3. Both pieces are wanted only in case of a miss at c1, and NOTES.md says that among pieces that are as useful, a unit "gets those that the most buses lack".
- Seen: `stock 1 65536 8`, which is piece 0, and no use to A or B.

### Gaps for the owner to decide
- **A copy of a refused `publish` publishes, without the key.** `publish 2 g` got `no_such_file`. Five seconds later the first 20,000 of g's 65,536 bytes were in the inbox, and a copy of that datagram from another address got `published 2 20000 …`. The operator's own retry, once g was whole, got `version_used`. NOTES.md asks about copies of a `forget`, but a publication can't be undone. Does rule 6 allow this? Should `publish` name the digest that it expects, which would also catch a file that's still being copied?
- **A plan counts on pieces that a unit has never fetched.** c1 was assigned pieces 0 to 3 of eight, and was still reporting that it held nothing ten seconds before the bus was due. c2 was stocked only with 4 to 7, and the bus was predicted to finish there. So a unit whose fetches fail goes on being trusted.
- **A `stale` `left` doesn't stop a switch.** portal reported `here`, and its clock was set back 3 seconds. Its report with the `left` got `stale`, and three seconds later its switch was allowed. README.md doesn't tell a unit to send a stale report's receipts again before it asks.
- **Adding a stop to a route loses the buses beyond it.** After a stop was added before c1 and the server restarted, a bus that had just left c2 had no prediction. NOTES.md says that only of a bus that was last seen off its route.
- **A slow bus adds no miss.** One that took over twice the usual time from portal to c2, though under a lap, left c1 with a clean record. NOTES.md doesn't give that exception.
- **A radio that needs two contacts for a piece delivers nothing.** At 1,600 bytes a second and stops of 10 seconds, the unit was stocked, but the bus had no prediction. The network file accepts that speed without a word.
- **`ask` never hears a reply that takes over two seconds.** With replies held up for 2.2 seconds, its `publish` ended with "no reply. Check the server's address, the caller and the key", though the version was published.

### Tried, with no bug found
- Data saved by the builds at db5b528 and 437e250, and then killed, opened with its pieces, its permission, its late `left` and its version remembered. Going back to those builds was refused, and lost nothing.
- A write that failed during a publication got `unavailable` and kept the old version, and the retry worked. With the data folder deleted under the server, a report got `unavailable`. But if that folder is moved aside and a copy put in its place, reports are still acknowledged, and the copy lacks them at the next start.
- An inbox that was replaced, created late or reached through a link that was repointed, and a data folder inside the inbox.
- Listening on every address, IPv4 and IPv6 callers on one socket, the highest version, and network files with a repeated route, a misspelled key or a byte order mark.
