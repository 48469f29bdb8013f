# Reviews

## 2027-01-08, at 60c88cd
**No bug found.** There are five gaps for the owner to decide. Each follows from a rule in README.md or NOTES.md, but can hurt listeners.

### What was tried
All of it ran against the built program, over TCP.
- 40 stations of 7 to 32 servers, for nearly nine minutes each, with notices given and taken back, crashes, lost replies, failed moves, changes of bandwidth and 306 kills of the planner. The spec's three rules held through 81,660 calls. Two stations were still changing routes at the end. That looked like swaps, and wasn't followed further. 640 other stations, too young for swaps, all settled.
- 2,000 servers as one chain and as one star, with the longest names, addresses and networks. TREE and RISK took under 0.1 s, a restart changed nothing, and one source handed everyone to another in under 3 s.
- Twelve children calling at once for one slot, then a kill, and then the winner turning back.
- 16,000 requests with nobody leaving, sent to this build and to 0416e46. The replies to CALL were the same, and the older data opened unchanged.
- Strangers, odd and repeated fields, and a second planner on the same data through a link.
- Damaged data. A journal that's altered, emptied or missing is refused. One that's cut short is taken for a torn write: the store logs that, and opens without the routes that were cut off.

### For the owner to decide
Worst first. In each case paris is the source, and relays follow and confirm their routes.

**1. A notice can bar its own handover for good** (open question 2 in NOTES.md).
- paris has 2 slots, and feeds lyon (2 slots) and nice (1). lyon feeds caen (1). nice feeds brest (5), whose standby is lyon. Nobody is `down`. lyon says `leaving=yes`.
- If caen calls first, it moves to brest, and lyon's `feed` empties. If brest calls first, it's given caen as its new standby. That bars caen from brest's five free slots, and 40 seconds later lyon still had `feed=caen`. So the standby that's in the way may be one that the planner chose because of the notice.
- Stalls aren't rare. In drawn stations whose relays had 1 to 8 slots and could all reach each other, one parent gave notice. The table counts those, out of 100, that settled with its `feed` not empty, though there were free slots outside its branch.

| Relays | Source has 2 slots | 3 slots | 8 slots |
|-|-|-|-|
| 10 | 25 | 14 | 0 |
| 40 | 4 | 7 | 0 |

Should such a standby be withdrawn, or never be given beneath a leaving server?

**2. A leaving relay displaces others, on the strength of slots that they can't use.** The ticket says that its own route is planned as before.
- paris has 1 slot, and feeds brest, which has none and 500 listeners. lyon calls for a parent with 2 slots, 10 listeners and `leaving=yes`. It takes brest's slot, and brest stays at `parent=-` while lyon shows `slots=0/2`. Without the notice, brest goes beneath lyon.
- It also begins swaps. metz, with 8 slots, a notice and `feed=-`, took the place at paris of a staying relay once it had been up for five minutes. That relay and its child each went a hop down.

Should a leaving relay's slots count in its favour?

**3. A child that has been handed over can move straight back beneath the leaving server** ("Other relays may", in NOTES.md).
- paris has 2 slots, and feeds lyon (2) and nice (1). nice feeds metz (1). lyon feeds brest (0), and caen (1), which can reach only lyon. lyon says `leaving=yes`.
- brest is told `parent=metz`. The call that confirms that has `delays=caen:10,metz:40`, and is told `parent=caen`. So after two moves brest depends on lyon again, and would hear the gap that it had been spared. It moves back in the same way, without any delays, if caen is nearer the source.

Should a relay with a working parent ever move beneath a leaving server?

**4. A leaving server's room is used after a LEAVE, but not after a crash** (open question 1).
- paris has 2 slots, and feeds lyon (2), which is leaving, and nice (2). nice feeds brest and caen, which have none.
- If nice crashes, both report it `down` and are told `parent=-` before it's given up on. One later gets nice's slot, and the other stays off the air beside lyon's two free slots.
- If nice sends LEAVE, caen is sent to lyon, even just after lyon was told `feed=-`. lyon then sends LEAVE as README.md says, and cuts caen off.
- An orphan also makes another relay give way before it uses its own leaving standby. brest (50 listeners) had a slot waiting at lyon, but took that of caen (10), which stayed off the air.

Should any relay that would otherwise be off the air be allowed a leaving server?

**5. Dead children can keep `feed` from emptying.** paris feeds lyon and nice, and lyon feeds four relays, which all die. lyon gives notice, and 40 seconds later still has all four in its `feed`. That's the rule for when most relays are silent, but README.md's list of when `feed` may never empty leaves it out. Should it be listed there?

## 2027-01-08, at b2fd302
**Four bugs found,** and two more gaps for the owner. This review left handing over to the one above, and looked at outages, standbys, swaps and the roster.

### Bugs
Worst first. Each was seen in the built program, over TCP. paris is the source, the bitrate is 128, and relays follow and confirm their routes.

**1. A tunnel that comes back for a moment gets every relay behind it cut off.**
- *Input.* paris has 5 slots, and feeds lyon, nice, metz, brest and caen, which have none. paris and lyon call every 5 seconds throughout, and lyon says `from=paris`. The other four are behind a tunnel. nice calls at 0 s, and metz, brest and caen at 3 s. The tunnel is down from 4 s to 67 s, apart from a moment at 33 s, when those three each get one call through. nice's tries at 30 s and 35 s miss it. All four call again by 70 s.
- *Right answer.* paris keeps all five in its `feed`. Rule 10 says that a fault that keeps most relays, four or more, from the planner cuts nobody off while the rest have the broadcast. Both halves of this fault hide four of five, and each relay tries every five seconds, as README.md asks.
- *What it did.* paris was told to cut off nice at 40 s, and had only lyon in its `feed` from 55 s until the others got through. Without the three calls at 33 s, nobody was cut off. The owner's wording of when silence is counted allows this, so here that wording and rule 10 disagree.

**2. An outage takes away the standby that was kept for it, and cuts off listeners whom RISK called saved.**
- *Input.* paris has 2 slots, and feeds lyon (2 slots, `networks=ovh`) and nice (1 slot). brest (100 listeners) and then caen (50) join with no slots and `delays=lyon:10,nice:20`. Both have the parent lyon, and only brest has the standby nice. RISK says `ovh own=10 saved=100 cut=50`. lyon dies. caen has no standby to try, so it calls first, with `from=- delays=lyon:down,nice:20`. nice calls next, and then brest calls as caen did.
- *Right answer.* brest keeps its slot at nice. NOTES.md says that a standby's slot isn't idle while its relay is off the air, and caen's own call reports that brest's parent is down. Rule 13 says that RISK never counts as saved a listener whom that outage would cut off, and no route changed between RISK and the outage.
- *What it did.* caen was told `parent=nice`, nice was told `feed=caen`, and brest was told `parent=-`. The 100 "saved" listeners were off the air for 18 seconds, until lyon was given up on, and the 50 "cut" ones had the broadcast at once.

**3. A relay that has switched to its standby is sent back to its dead parent, and newcomers are sent there too.**
- *Input.* paris has 3 slots, and feeds lyon (2 slots), nice (1) and metz (4). brest has none and `delays=lyon:10,nice:20,metz:30`, so it has the parent lyon and the standby nice. lyon dies, and brest switches to nice. Just before brest says so, dijon joins with no slots and `delays=nice:10`, and is given brest's slot at nice. brest calls with its route's number, `from=nice` and the same delays. caen then joins with no slots and brest's delays.
- *Right answer.* lyon is doubted, and gets nobody new. README.md and NOTES.md both say so of a server whose child switches away from it. metz has room for both brest and caen.
- *What it did.* brest was told `parent=lyon standby=metz`, and caen was told `parent=lyon`. The switch is also missed if nice dropped brest by reporting `spare=0` for one call. It's noticed if brest still has its slot.

**4. One relay that can't move keeps a strong relay from taking anyone's place.**
- *Input.* paris has 3 slots, and feeds lyon (1 slot), nice (2) and metz (2). lyon reports every server but paris as `down`. brest joins with 20 slots and `delays=nice:10,metz:20`, and caen with none and `delays=metz:10,lyon:20`. All call every 5 seconds.
- *Right answer.* brest takes the place of nice or metz. NOTES.md says that a relay that has been up for 5 minutes takes the place of one nearer a source, if it has twice the merit and there's room for the weaker one outside its branch. brest has ten times the merit of each, and there's such room for either.
- *What it did.* After 21 minutes brest was still beneath nice, and no relay had changed its parent. If lyon has 3 slots, so that it isn't the weakest, brest takes nice's place after 5 minutes.

### For the owner to decide
**1. A silent source's child can take the slot that's kept for a real orphan.** NOTES.md says that it "needs a parent, as any orphan does".
- paris and lille are sources, with 1 slot each. paris feeds nice (no slots, 10 listeners). lille feeds lyon (1 slot), which feeds brest (none, 20 listeners). paris stops calling, but goes on broadcasting. 30 seconds later lyon sends LEAVE, and nice calls before brest.
- nice has the broadcast, but is moved to lyon's slot. brest is told `parent=-`, and was still off the air 40 seconds later, since a silent source gets nobody new. Both could have been on the air.

Should a relay that has the broadcast leave that slot to one that hasn't?

**2. A network can go on failing for good, if most relays die and standbys save the rest.**
- paris (`ovh`) has 5 slots, and feeds lyon and nice (`ovh`, 1 slot each), metz (4) and two relays that have none. lyon feeds brest, and nice feeds caen, and both have the standby metz. lyon, nice and those two relays die. brest and caen switch to metz, so nobody says `from=-`. paris then reports 7 slots.
- 90 seconds later brest and caen hadn't moved up to the two free slots, and had no standby. The dead are never given up on, so `ovh` stays failing, and it's on every path. README.md says that the dead may keep their slots, but also that a network stops failing in about 20 seconds.

Should a doubt run out while silence isn't being counted?

### What else was tried
None of this found anything.
- The swaps that the review above didn't follow. 160 drawn stations of 5 to 40 relays, with one or two sources and no faults, ran for half an hour each. None changed a route after 20 minutes, or ended with a relay off the air beside a free slot.
- 2,000 servers, each asking for TREE every 10 seconds, which slowed no call past 0.02 s. Then a quarter of them died at once and came back, and then both sources did. Whenever there was a source, every live relay was on the air within 10 seconds. The slowest call took 0.92 s, and memory peaked at 78 MB.
- Writes that failed for 30 seconds. Calls got `ERR down`, TREE still answered, and the planner recovered by itself and moved nobody.
- A restart in which the source and a relay traded roles. Rosters with CRLF, a byte order mark, a shared token, two tokens for one name, no source, or no lines.
