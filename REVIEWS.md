# Reviews

## 2027-01-08, at cf535b3
Each bug was seen on the built server, over UDP. Unless a case says otherwise, version 1 has four pieces, the drives are 600 seconds, radios send 131,072 bytes a second, units have just reported room for the whole file, and a switch has the right digest. portal, bay1 and bay2 are terminals.

### Bugs, worst first
**1. A held-up report switches a bus that another terminal has since heard with no pieces.**
- Input: at T, bay1 sends `here A T 5 0 1 f`, and that datagram takes two seconds to arrive. At T+1 s, bay2 reports `here A T+1s 6 0 1 0`, which arrives at once. After both, bay1 asks to switch A. Every clock is right.
- Right: a refusal. Rule 3 in NOTES.md, which is the owner's, needs one complete version "whatever order the reports arrive in". The owner allowed a held-up report to make pieces outstanding, but not to bring lost ones back. When the same reports arrive in order, bay1 gets `not_here` and bay2 gets `incomplete`.
- Seen: `switch A 1`, and A is `complete`, with `may_switch_to` 1 and nothing outstanding. It's the same with `forget A` just before the held-up report arrives, though README.md says that a receipt that's no newer than those forgotten gets `not_here`.

**2. A junction that heard each of the last 20 buses is treated as one that every bus misses.**
- Input: the route is portal, c1, c2, with drives of 10 seconds, and only c1 has space. One bus passes from portal to c2 on time, unheard at c1. Each of the next 20 has a `here` accepted at c1, but its `left` from c1 arrives after its `here` from c2, which is dated 11 seconds later, and so gets `late`. Units that report every 15 seconds can do that. Then a bus leaves portal with nothing.
- Right: `will_finish` at c1. NOTES.md takes the share of missed contacts from the last 16 passages, and all of those made contact. Even the one miss would leave 20 in 21. With each `left` in order, the status does say c1.
- Seen: no `will_finish` and no `will_switch`. It's the same if c1 sends only the `here` receipts.

**3. A terminal can switch a bus that it has reported as gone, by repeating its old `here`.** This needs a clock that's set back.
- Input: bay1 reports `here A T 5 0 1 f`, and bay2 reports a `here` at T+2 s. bay1's clock is set back 3 seconds, and it reports a `left` dated T−2 s, which gets `late`. It sends its first receipt again, unchanged, which gets `accepted`, and asks to switch.
- Right: `not_here`. NOTES.md says "After a late `left`, a repeat of the old `here` doesn't count as new, even if it's accepted."
- Seen: `switch A 1`. It's also allowed if bay1's late `left` comes straight after its `here`, and bay2 reports a `here` and a late `left` of its own, dated T−40 s, before the repeat.

**4. A bus that was last heard as `here` loses its prediction a stop too soon.**
- Input: the route is portal, calle, so a lap takes 1,220 seconds. A's only receipt is `here A T 10 0 1 0` at portal. Ask `status A` at T+680 s, or at T+1,200 s.
- Right: it finishes and switches at portal, at about T+1,215 s. It has missed only calle, and NOTES.md has it drive on until it has missed a whole lap. With `left` in place of `here`, it has a prediction at both times.
- Seen: no `will_finish` and no `will_switch`.

**5. A receipt that lists pieces that never existed is accepted, unless it names the current version.**
- Input: `here A T 1 0 1 ff` gets `impossible`, since version 1 has four pieces. Change the file's first byte, publish it as version 5, and report the same pieces with a new date.
- Right: `impossible` again, and 4 outstanding. NOTES.md says so of a receipt that "holds a piece or a version that's beyond what has been published".
- Seen: `accepted`, and the receipt confirms three shared pieces, leaving 1 outstanding. `ff` of version 0 is accepted too, as is holding and running version 3, which was never published. Those two confirm nothing.

### Gaps for the owner to decide
Each was seen, and could hurt a user. Those that the owner has already settled are left out.
- **An old receipt undoes a `forget`.** A day-old `left` with every piece had been accepted, and its repeat got `late`. After `forget`, the same repeat was accepted, and the blank bus was `complete` with nothing outstanding, so no unit would be stocked for it. Should a receipt that's no newer than those forgotten count? NOTES.md asks this too.
- **A copy of a `forget` works without the key.** Sent from another address while its stamp was good, it wiped the pieces and the permission that the bus had gained since. NOTES.md asks this too.
- **An `impossible` `left` doesn't stop a switch.** portal reported `here`, and then a `left` dated half a second after its report's stamp, as a small step back of its clock would give. Its switch was allowed. Should that `left` count as a late one does?
- **One miss writes off a terminal where buses stay over 30 minutes.** Such a stay isn't counted as a contact either. After one miss and then 20 stays of 35 minutes, with space only at that terminal, an approaching bus had no prediction. With stays of 28 minutes it had one.
- **A prediction allows no time to send the pieces.** A bus that had just reached a terminal, lacking all of a 32 MiB file, had `will_finish` and `will_switch` at that moment. Sending takes 256 seconds.

### Tried, with no bug found
- README.md's example, the ticket's seven cases, the quota for `forget`, waits that outlast it, and 40 races of a `forget` with a switch.
- 2,400 random receipts and `forget`s over 60 versions and restarts, against a model that keeps every file: outstanding pieces, previews' totals, and that each stock is needed and fits.
- Strangers, empty and oversized datagrams, extreme numbers, odd file names, links in and out of the inbox, and broken or edited network files.
- Kills during a publication, which left one whole version. A second server on the same data and a journal that was cut short were both refused.
- 1,500 units and 10,000 buses that lack all of 32 MiB. A report took about 6 ms, or 0.14 s at a unit that every bus passes. Eight publications at once took 1.4 s and about 390 MB. Publishing every second grew the journal to 1 GB before it shrank again.
