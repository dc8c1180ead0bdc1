# Notes

## Open questions about the spec
- **Does every bus get the same file?** The spec doesn't say. Here the fleet shares one file, which has numbered versions.
- **May a bus still switch to a version that has been replaced?** Here it may not, so publishing a fix also withdraws a bad file. The cost is that each new version restarts the rollout, and a bus keeps running its old file meanwhile.
- **Who vouches for a receipt?** Here the unit does, by signing its call. Buses never talk to the server, and the radio link between a unit and a bus is outside this program.

## Rules that must always hold
1. A unit is never assigned more than it can store.
2. A piece that a bus was expected to collect stays outstanding until a receipt confirms it.
3. A bus switches files only at a terminal, holding one complete version.
4. A version's contents never change, and pieces of one version never count toward another.
5. What the server has acknowledged survives a crash or a power cut.
6. Nobody can publish a file, or speak for a unit, without the key for it.
