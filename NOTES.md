# Notes

README.md explains the terms.

## Rules that must always hold
The first three hold of every route from the moment it's given out, even to a relay that has come back.

1. No relay is ever beneath one of its own descendants, even partway through a move, or after any number of relays have switched to their standbys.
2. A parent never gets more children than its bandwidth allows.
3. A relay's standby never receives the broadcast through that relay's current parent. This is judged through standbys too, even those of relays that are gone, so that it survives any number of switches. Only a gone relay's own standby is exempt.
4. A relay whose parent has left or gone silent, or that has lost its parent in any other way, gets a new one on its next confirming call if there's room, even at a leaving server or on a failing network.
5. An outage of the planner takes nobody off the air. Afterward it remembers every route that it gave out, and doesn't blame the relays for the silence.
6. Only a relay can speak for itself.
7. When the planner gives out a new route, answers a call that confirms the latest one, or answers a relay that has come back, each server that it names as parent or standby has a slot for that relay.
8. A relay that's handed over, or is told to move for any other reason, can keep the broadcast throughout its move while its old parent is there and has its slot, even if the planner fails at that moment.
9. One unbroken fault that keeps most relays, four or more, from the planner cuts nobody off while the rest have the broadcast.
10. A relay that confirms its route is never left with a standby that shares a network with its parent's path, if it could have one that shares none, and no more servers.
11. RISK never counts as saved a listener whom that outage would cut off, going by the routes that TREE shows.
12. No relay takes another's standby slot while a server on the path of that other's parent is doubted.
13. While relays keep calling, no standby holds up a handover for good. The one exception is a standby whose slot rule 12 protects because a silent source is doubted. That doubt lasts until the source calls, since the planner can't tell whether it has died.

## Other rules
Silence
- Only a call that confirms a relay's latest route, or that has a move called off, breaks its silence.
- A relay that's gone loses its slots, and the standby that it may remember is exempt from rule 3, even if it comes back. All of its links still count as paths, for rules 1 and 3.
- Silence is only counted while some relay is calling. A stall of the planner's disk counts as 5 seconds, as a gap does, however many relays retry during it. Nothing is counted in the planner's first 5 seconds, so a run of crashes counts for nothing.
- In README.md's rule for when most relays are silent, what a relay last said is what it said when it was last heard. One that has joined or come back, and has yet to confirm a route, counts as having said `from=-`.
- If a source is gone, its children stay with it unless there's room in the tree of a source that still calls. One that can't get the broadcast from it, and has no such tree to go to, is first told `parent=-`, and is then placed like any other relay. One that has switched to its standby keeps that, wherever it is.
- A silent source isn't kept as a standby, and gets nobody new until a call of its own confirms its route. A source that says LEAVE is off the air, whatever its children say.
- When the broadcast is cut further up, a relay waits 10 seconds for that to be mended before it's moved.
- A doubt counts from the very call that raises it. It also ends if the doubted server has a move called off.

Coming back
- A relay that's gone can come back at any time. It's placed like a newcomer, and keeps the children that haven't moved.
- Unless its call confirms its latest route, its first reply is a new route with no parent and `again=0`. It's placed when it confirms that.
- It has 20 seconds to confirm, and meanwhile its children treat it as a parent that's off the air, unless it's a source that had gone silent. After that it's given up on again, and only a call that confirms keeps any children that it still has.
- A relay that restarts without LEAVE, before it's given up on, keeps its place and its route's number.

Parents
- A slot isn't room if taking it would break rule 1 or 3. If the standby of a relay that isn't gone is what's in the way, an orphan waits until that's withdrawn, even if the path to it leads through a gone relay's standby.
- Only an orphan, or a relay that's off the air, may make a move that puts a gone relay's own standby beneath that relay's parent. Others wait until that relay is forgotten or has confirmed a new route.
- A relay that needs a parent goes to its standby, unless that's itself leaving. Otherwise it goes to the server with room that's fewest hops from a source, and then to the one with the least delay. A delay that wasn't measured counts as 100 ms.
- A confirming call whose `from` is the relay's standby counts as reporting its parent `down`. The relay keeps that standby as its parent only if it still has its slot there. Otherwise the standby is one server among the others, even if it has room again.
- A relay is only given children once it reports that it has the broadcast.
- A gone relay's slot stays kept for orphans until no relay holds that one as parent or standby, even while it's coming back. Meanwhile nobody moves up to that server or gets it as a standby.
- A relay moves up when there's room nearer a source. It moves sideways if twice the new delay, plus 20 ms, is no more than its present one.
- When a move is called off, the relay gives up its old standby at once, and holds its slot at the parent that didn't answer until it confirms. That server is doubted.
- A relay that has no parent calls every 2 seconds, and others every 5.

Strong and steady relays
- A relay's merit is its slots times its steadiness, which grows fourfold over its first hour. A restart or a silence begins that hour again.
- A relay that has been up for 5 minutes takes the place of one nearer a source, if it has at least twice the merit. It tries at most once in 5 minutes.
- A relay has failed to move aside if it hasn't confirmed a move away when the swap's minute is up. The stronger one doesn't try for that place again while another that qualifies is untried. If all have failed, it tries the one that failed longest ago. It remembers them until it's forgotten itself.
- A swap never interrupts the broadcast, so it needs room for the weaker relay outside that relay's own branch. Four swaps run at a time, for up to a minute each, and meanwhile their branches don't serve as standbys for others.

Standbys
- A source's own children have a standby only if there's a second source.
- A standby has to be safe and have a free slot. Of those that share least with the parent's path, it's the one with the fewest hops, and then the least delay. It's only replaced by one that shares less, and any is better than none. A network that the relay names itself doesn't count as shared.
- In rule 10, a relay could have any server where it has room in a free slot. That leaves out those that a notice of leaving rules out, slots that are kept for orphans or a swap, branches that a swap is moving, and new standbys on a failing network.
- A server is passed over as a standby if its own standby leads through the relay's parent. So some relays have no standby, though another tree has free slots.
- A relay has no standby between being given a new parent and confirming it.
- If a standby drops a relay from its feed, the relay's next confirming call gets it the best standby that has a free slot, or none. If that's the same server, it feeds the relay again, even on a failing network, and the route keeps its number.
- A child can take a standby's slot until children have half of a server's slots, or two if that's more. A relay with nowhere else to go can take any that's idle.

Networks
- No swap is begun for a slot at a server whose path names a failing network.
- In a full tree, failing networks make no difference to which relay gives way.
- In RISK, a link only counts if it has its slot, and leads to a server that's on the air, or to a silent source as parent.

Leaving servers
- A leaving server's own route is planned as usual.
- Nobody has a leaving server as standby, or a server beneath one that isn't on the parent's path too. A relay that had one gets the best other on its next confirming call, or none.
- Room at a leaving server is for any relay that has had a parent since it joined or came back, however long it has waited, and across a restart of the planner. Its standby comes first among such servers. A relay that's keeping a parent that's off the air, or a source that's gone, isn't sent to one until it reports that parent `down`.
- The old route of a relay that comes back doesn't count as having had a parent since. But if it confirms that route, and that parent is gone, it's an orphan for that call.
- A relay that was already waiting for a parent in an older build's data counts as a newcomer until it gets one.
- A relay that's already listening to a leaving server, after a switch or a move that failed, has that as its parent. It's then handed over like any other child.
- A child is handed over to its standby first, and then in the usual order. It takes no other child's slot, and none that's kept for orphans. It may take one that's kept for a swap, or is on a failing network, as an orphan would.
- A child that has nowhere to go doesn't move up, sideways or aside to a server with a leaving one on its path, or begin a swap for a slot there. Other relays may, and so may that child if its parent fails or drops it.
- A server that's gone hands nobody over, unless it's a silent source. Its children are orphans like any others. TREE shows what it last recorded.
- No swap is begun for a slot at a leaving server, and one ends if that server begins leaving.
- A leaving server's slots don't count as room for a swap's weaker relay, or keep a tree from counting as full.
- In a full tree, a child doesn't give way while it's partway through a handover.

Too few slots
- When a server's bandwidth falls, it drops standbys first, then relays that are moving away from it, and then the children with the fewest listeners in their branches.
- If the planner is restarted with another `--bitrate`, every server's slots change at once, as if its bandwidth had.

Callers
- A source that's added to the roster while the plan is full gets the next place that comes free.
- A name has up to 64 letters, digits, dots, hyphens and underscores, and doesn't begin with a hyphen.
- The planner believes what a relay reports. Anyone on the roster can see every server's address and networks.
- Each name may hold 64 connections. A HELLO on one more gets `ERR busy`, and that connection is closed.
- Each name may make 5 calls a second, in bursts of 100, and one TREE or RISK in 10 seconds, in bursts of 10.
