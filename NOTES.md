# Notes

## Rules that must always hold
1. A unit is never assigned more than it can store.
2. A piece is outstanding unless the bus's newest receipt lists it, in a version where it has the very same bytes. What a bus was expected to collect confirms nothing, and a forgotten bus has no receipt until another of its own is accepted.
3. A bus switches files only at a terminal, holding one complete version, whatever order the reports arrive in. README.md's limits say how a clock that's set back can get around this.
4. A version's contents never change.
5. Nothing is acknowledged before it's saved, so what the server has acknowledged survives a crash or a power cut.
6. Only the operator's key can publish a file or forget a bus, and only a unit's own key can speak for it.
7. While the server runs, a copy of the operator's datagram changes nothing.
8. Terminals that only report a bus as `here`, with every piece of the current version, never make each other wait to switch it.
9. No switch is predicted for a time that's inside a wait that has already started.
10. A preview changes nothing that's saved, and its total is what the status would show straight after publishing.
11. Forgetting a bus changes no other bus's pieces, stage or permission.

## Other rules
These are the ones that neither SPEC.md nor README.md gives.

### Receipts
- One unit's receipts are put in order by its own clock. Two units' are compared by the server's, taking each report to have arrived at once, and so is a receipt with a `forget`. Plans and predictions use the server's clock in the same way, but `last_seen` is the receipt's own time.
- A receipt that's dated at the very millisecond of a `forget` counts as after it. If a `left` is sent again in a report that's held up across a `forget`, and is accepted, its stopping time counts a second time.
- A bus counts as `switched` once it has been allowed to switch to the current version and its newest receipt says that it's running it. One that runs it without permission stays `collecting` or `complete`, and its status shows `running` above `may_switch_to`.
- The fleet's `outstanding` is the sum over every bus in the network, including one that has `switched` and no longer lists its pieces.

### Switches
- A switch that's wrong in several ways gets the first of `unknown_bus`, `no_release`, `not_terminal`, `not_here`, `heard_elsewhere`, `wrong_version`, `incomplete` and `corrupt`.
- A terminal whose clock is slow has that much less than 30 seconds in which to ask. Its waits end that much later too, and `will_switch` allows for that by the lag of its latest report.
- A unit's wait runs from the last of its receipts that start one, by its own clock.
- Whether a terminal's `here` starts a wait goes by the version that's current when it arrives. So it does if it lists an earlier version, even one that shares every piece, or if nothing has been published.
- A terminal doesn't wait for itself. But if held-up reports make a `here` pass for the newest, and it's no later than one of that terminal's receipts that started a wait, its switch gets `heard_elsewhere`.
- A terminal's late `left` puts its `here` in doubt if that's the bus's newest receipt, and only one `here` is in doubt at a time. A repeat of that one stays in doubt, even if it's accepted.

### Stocks
- A unit's space goes first to what each bus will lack and has time to collect, nearest bus first. Spare space goes to the rest of what they will lack, and then to pieces that they're expected to collect on the way, in case they miss them. No space is set aside for a bus at a stop whose share of missed contacts is 100%.
- Among pieces that are as useful, a unit keeps those that it holds. It then gets those that the most buses are expected to lack when they reach it, and then the lowest numbers.
- A short last piece takes as much of a unit's space as a whole one.
- A plan doesn't count on a unit's shared pieces until that unit has reported since the publication. Until then, the units after it may be stocked with the same pieces.
- A unit whose latest report is stamped over five minutes ago isn't expected to deliver pieces or to switch buses.

### Journeys and predictions
- A stop's stopping time, and its share of missed contacts, come from the last 16 misses and timed stays on that route. The time is 10 seconds until a bus has been timed. Forgetting a bus leaves those that it added.
- A stop is counted on for what it can send in a contact, less its share of missed contacts. A bus is predicted to finish once it has at least an even chance of a contact that brings its last pieces.
- A plan takes a contact as missed when no receipt has come a minute after the bus should have left, and assumes that the bus drove on with nothing.
- A bus that has never been heard, was last heard off its route, or is overdue at every stop could be anywhere. It counts as the furthest bus, and gets no prediction. If it was last heard as `here`, the rest of that visit counts as its turn at that stop.
- A lap is the route's drives and usual stopping times, and a bus is unheard from one receipt until it comes into range for the next.
- If a route passes a unit twice, a bus is taken to be at the stop that was due nearest the time that it came into range, within a lap of where it was last heard. If it wasn't last heard on the route, it's taken to be at the first.
- A wait moves the time of `will_switch`, and never its unit. `will_switch` allows no time for a bus to move to the current version.

### Requests
- The operator may publish, preview or forget once a second, in bursts of 8. Fetches, `same` and status requests have no limit.
- Apart from a `publish` or a `forget`, copies of a caller's datagrams are answered from quotas of their own, so they can't use up the caller's. Those are the same size, and for a fetch, a `same` or a status it's 10 a second, in bursts of 100. The quotas know a copy of any of the last 500,000 requests, and start afresh at a restart.
- Until a restart, each `publish` or `forget` takes about 100 bytes of memory, so that its copies are known.
- Publishing the current version again with the same bytes is acknowledged. Neither that nor a refused publication counts among the versions that are remembered.
- A preview refuses a file as `publish` does. A folder, a pipe or anything else that isn't a file gets `no_such_file`. A file that the server may not read, or a link that leads out of the inbox, gets `unavailable`.
- `same` gets `0` for a FROM that's above the current version, or that was replaced before the server began to remember versions. It gets `malformed` for a TO of 0, as a fetch of version 0 does.
- A name has 1 to 48 letters, digits, hyphens, underscores or dots. To revoke a unit's key, rename or remove the unit in the network file, and restart the server.
