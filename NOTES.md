# Notes

## Open questions
- **Does a standby use up bandwidth?** The spec doesn't say. A relay switches to its standby without asking, so here a standby holds a slot, just as a parent does. A relay that has no parent can take such a slot.
- **Can the source's own children have a standby?** Everything in a tree receives the broadcast through its source, so by rule 3 they can't, unless the station runs a second source.
- **What is "spare bandwidth"?** Here it's all the upload that a relay offers to other relays, including those that it feeds now, and not including what its own listeners use.

## Rules that must always hold
1. No relay is ever beneath one of its own descendants, even partway through a move, or after any number of relays have switched to their standbys.
2. A parent never gets more children than its bandwidth allows.
3. A relay's standby never receives the broadcast through that relay's current parent.
4. When a relay leaves or goes silent, its children get new parents on their next calls, if there's room for them.
5. The planner's own trouble never takes anyone off the air. After a crash or an outage it remembers every route that it gave out, and doesn't blame the relays for the silence.
6. Only a relay can speak for itself.
