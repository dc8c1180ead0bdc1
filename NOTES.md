# Notes

## Rules that must always hold
1. A unit is never assigned more than it can store.
2. A piece is outstanding unless the bus's newest receipt lists it, in a version where it has the very same bytes. What a bus was expected to collect confirms nothing, and nor does a receipt from before it was forgotten.
3. A bus switches files only at a terminal, holding one complete version, whatever order the reports arrive in.
4. A version's contents never change.
5. Nothing is acknowledged before it's saved, so what the server has acknowledged survives a crash or a power cut.
6. Only the operator's key can publish a file or forget a bus, and only a unit's own key can speak for it.
7. While the server runs, a copy of the operator's datagram changes nothing.
8. Terminals that only report a bus as `here`, with every piece of the current version, never make each other wait to switch it.
9. No switch is predicted for a time that's inside a wait that has already started.
10. A preview changes nothing that's saved, and its total is what the status would show straight after publishing.
11. Forgetting a bus changes no other bus's pieces, stage or permission.

## Other rules
- The fleet shares one file, and a replaced version can't be switched to.
- The current version and the eight published before it are remembered. One of those shares a piece with the current version if both have a piece of that number, with the same length and bytes. Any other version shares nothing, and a repeated or refused publication forgets nothing.
- Each shared piece in a bus's newest receipt counts as confirmed, whatever version it's running. But to switch, that receipt has to name the current version and list every piece, even if the bus is `complete`. `will_switch` allows no time for that.
- The shared pieces in a unit's report count as pieces that it holds, and take up space like any other.
- A plan doesn't count on a unit's shared pieces until that unit has reported since the publication. Until then, the units after it may be stocked with the same pieces.
- A forgotten bus's old receipts may hold up its switch, since a held-up `here` could otherwise switch a bus that had been heard leaving, or losing pieces.
- A receipt that's dated at the very millisecond of a `forget` counts as after it. If a `left` is sent again in a report that's held up across a `forget`, and is accepted, its stopping time counts a second time.
- `same` gets `0` for a FROM that's above the current version, and `malformed` for a TO of 0, as a fetch of version 0 does.
- The fleet's `outstanding` is the sum over every bus in the network, including one that has `switched` and no longer lists its pieces.
- Units vouch for receipts, and any unit is believed about any bus, since buses get diverted.
- The wait before a switch is 30 seconds. A bus that always leaves sooner, or parks in range of a unit that isn't a terminal, doesn't switch there, whatever its status predicts.
- A bus that's unheard for a whole lap is taken to be parked, so it adds no miss to any stop, wherever it's next heard. A lap is the route's drives and usual stopping times, and a bus is unheard from one receipt until it comes into range for the next.
- Only a bus's newest receipt is kept. A held-up report may add a miss, or make pieces outstanding or confirmed until the next receipt.
- A copy that overtakes a unit's report may block its fetches and `same` requests until its next report.
- A unit's space goes first to what each bus will lack and has time to collect, nearest bus first. Spare space goes to the rest of what they will lack, and then to pieces that they're expected to collect on the way, in case they miss them. No space is set aside for a bus at a stop whose share of missed contacts is 100%.
- Among pieces that are as useful, a unit keeps those that it holds, and then gets those that the most buses lack.
- A short last piece takes as much of a unit's space as a whole one.
- A contact counts as missed when no receipt has come a minute after the bus should have left. The bus is assumed to have driven on with nothing.
- A bus that has never been seen, was last seen off its route, or has missed a whole lap could be anywhere. It counts as the furthest bus, and gets no prediction.
- A bus's newest receipt replaces the earlier ones, so a piece that it has lost becomes outstanding again.
- One unit's receipts are put in order by its own clock. Two units' are compared by the server's, taking each report to have arrived at once. Plans and predictions use the server's clock in the same way, but `last_seen` is the receipt's own time.
- A terminal whose clock is slow has that much less than 30 seconds in which to ask for a switch. Its waits end that much later too, and `will_switch` allows for that by the lag of its latest report.
- A terminal doesn't wait for its own `left`, or its own `here` that lacked a piece. But if held-up reports make a `here` that's no later than one of those pass for the newest, its switch gets `heard_elsewhere`.
- A terminal's `here` starts a wait if it lists an earlier version, even one that shares every piece, or if nothing has been published. A later publication doesn't make it start one.
- After a late `left`, a repeat of the old `here` doesn't count as new, even if it's accepted. Any other `here` that's accepted lifts the refusal.
- A unit's wait runs from the last of its receipts that start one, by its own clock. A late receipt starts a wait too.
- A wait moves the time of `will_switch`, and never its unit.
- A unit whose latest report is stamped over five minutes ago isn't expected to deliver pieces or to switch buses.
- A stop's stopping time, and its share of missed contacts, come from the last 16 passages on that route. It's 10 seconds until a bus has been timed, and a stay of over 30 minutes isn't counted.
- If a route passes a unit twice, a bus is taken to be at the stop that was due nearest the time that it came into range. With no recent place on the route to go by, its direction is a guess, and a wrong guess may add misses.
- A stop is counted on for what it can send in a contact, less its share of missed contacts. A bus is predicted to finish once it has at least an even chance of a contact that brings its last pieces.
- A prediction assumes that each unit is restocked for that bus in time, so it's early for buses that are close together and need different pieces.
- A receipt is `impossible`, and changes nothing, if it's dated after its report, holds a piece or a version that's beyond what has been published, or is running such a version.
- A bus counts as `switched` once it has been allowed to switch to the current version and its newest receipt says that it's running it. One that runs it without permission stays `collecting` or `complete`, and its status shows `running` above `may_switch_to`.
- A unit can fetch, or ask `same`, only from the IP address of its latest report.
- A unit may make 10 reports or switches a second, in bursts of 100, and the operator may publish, preview or forget once a second, in bursts of 8. Fetches, `same` and status requests have no limit.
- Apart from a `publish` or a `forget`, copies of a caller's datagrams are answered from quotas of their own, so they can't use up the caller's. Those are the same size, and for a fetch, a `same` or a status it's 10 a second, in bursts of 100. The quotas know a copy of any of the last 500,000 requests. A restart refills the quotas, and forgets those requests.
- Publishing or previewing a folder, a pipe or anything else that isn't a file gets `no_such_file`. A file that the server may not read, or a link that leads out of the inbox, gets `unavailable`.
- A name has 1 to 48 letters, digits, hyphens, underscores or dots. To revoke a unit's key, rename or remove the unit in the network file, and restart the server.
