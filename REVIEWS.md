# Reviews

## 2027-01-08, at 60c88cd
**No bug found.** There are five gaps for the owner to decide. Each follows from a rule in README.md or NOTES.md, but can hurt listeners.

### What was tried
All of it ran against the built program, over TCP.
- 40 stations of 7 to 32 servers, for nearly nine minutes each, with notices given and taken back, crashes, lost replies, failed moves, changes of bandwidth and 306 kills of the planner. The spec's three rules held through 81,660 calls. Two stations were still changing routes at the end. That looked like swaps, and wasn't followed further. 640 other stations, too young for swaps, all settled.
- 2,000 servers as one chain and as one star, with the longest names, addresses and networks. TREE and RISK took under 0.1 s, a restart changed nothing, and one source handed everyone to another in under 3 s.
- Twelve children calling at once for one slot, then a kill, and then the winner turning back.
- 16,000 requests with nobody leaving, sent to this build and to 0416e46. The replies to CALL were the same, and the older data opened unchanged.
- Strangers, odd and repeated fields, and a second planner on the same data through a link.
- Damaged data. A journal that's altered, emptied or missing is refused. One that's cut short is taken for a torn write: the store logs that, and opens without the routes that were cut off.

### For the owner to decide
Worst first. In each case paris is the source, and relays follow and confirm their routes.

**1. A notice can bar its own handover for good** (open question 2 in NOTES.md).
- paris has 2 slots, and feeds lyon (2 slots) and nice (1). lyon feeds caen (1). nice feeds brest (5), whose standby is lyon. Nobody is `down`. lyon says `leaving=yes`.
- If caen calls first, it moves to brest, and lyon's `feed` empties. If brest calls first, it's given caen as its new standby. That bars caen from brest's five free slots, and 40 seconds later lyon still had `feed=caen`. So the standby that's in the way may be one that the planner chose because of the notice.
- Stalls aren't rare. In drawn stations whose relays had 1 to 8 slots and could all reach each other, one parent gave notice. The table counts those, out of 100, that settled with its `feed` not empty, though there were free slots outside its branch.

| Relays | Source has 2 slots | 3 slots | 8 slots |
|-|-|-|-|
| 10 | 25 | 14 | 0 |
| 40 | 4 | 7 | 0 |

Should such a standby be withdrawn, or never be given beneath a leaving server?

**2. A leaving relay displaces others, on the strength of slots that they can't use.** The ticket says that its own route is planned as before.
- paris has 1 slot, and feeds brest, which has none and 500 listeners. lyon calls for a parent with 2 slots, 10 listeners and `leaving=yes`. It takes brest's slot, and brest stays at `parent=-` while lyon shows `slots=0/2`. Without the notice, brest goes beneath lyon.
- It also begins swaps. metz, with 8 slots, a notice and `feed=-`, took the place at paris of a staying relay once it had been up for five minutes. That relay and its child each went a hop down.

Should a leaving relay's slots count in its favour?

**3. A child that has been handed over can move straight back beneath the leaving server** ("Other relays may", in NOTES.md).
- paris has 2 slots, and feeds lyon (2) and nice (1). nice feeds metz (1). lyon feeds brest (0), and caen (1), which can reach only lyon. lyon says `leaving=yes`.
- brest is told `parent=metz`. The call that confirms that has `delays=caen:10,metz:40`, and is told `parent=caen`. So after two moves brest depends on lyon again, and would hear the gap that it had been spared. It moves back in the same way, without any delays, if caen is nearer the source.

Should a relay with a working parent ever move beneath a leaving server?

**4. A leaving server's room is used after a LEAVE, but not after a crash** (open question 1).
- paris has 2 slots, and feeds lyon (2), which is leaving, and nice (2). nice feeds brest and caen, which have none.
- If nice crashes, both report it `down` and are told `parent=-` before it's given up on. One later gets nice's slot, and the other stays off the air beside lyon's two free slots.
- If nice sends LEAVE, caen is sent to lyon, even just after lyon was told `feed=-`. lyon then sends LEAVE as README.md says, and cuts caen off.
- An orphan also makes another relay give way before it uses its own leaving standby. brest (50 listeners) had a slot waiting at lyon, but took that of caen (10), which stayed off the air.

Should any relay that would otherwise be off the air be allowed a leaving server?

**5. Dead children can keep `feed` from emptying.** paris feeds lyon and nice, and lyon feeds four relays, which all die. lyon gives notice, and 40 seconds later still has all four in its `feed`. That's the rule for when most relays are silent, but README.md's list of when `feed` may never empty leaves it out. Should it be listed there?
