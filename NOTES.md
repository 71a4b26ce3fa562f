# Notes

## What must always hold
1. A network never accepts a path that already contains itself.
2. A network always uses the best of its offers, by its own preferences. It announces only that route, and never against its policy.
3. A step delivers one message, and changes only its receiver and the queue. Messages on a link arrive in the order that they were sent.
4. A link that's down holds no offer, and carries no message or traffic.
5. A run is called repeating only when its entire state, including the queued messages, is exactly what it was at an earlier step. It's called settled only when no message is left, and every network then holds what its neighbors would now tell it, less what it refuses.
6. The probe shows where traffic would really go at that instant, hop by hop, even when that isn't the path that was announced. It's called a detour only when it arrives by another path than its usual one.
7. Only the set of rules in use applies, in every network, also after `x`. A line that's marked for one set never affects the other.
8. The rules, routes, messages, counts and verdict are exactly as they were after a planned change that alters nothing, and after `x` and then `b`. So is the whole rehearsal after opening and closing the survey.
9. Every figure in the survey is what the user would see by rehearsing that failure by hand, from the scenario's start.
10. A row of the survey in which both sides show a Cut is always marked worse if the proposal cuts off a network that has a route today.
11. The networks can be told apart and followed. No two have the same label on the map, or in the timeline. At 80 by 24 and above, with up to twelve networks, the map shows them all with labels that don't touch and an arrow for every next hop, and the timeline shows the selected network's row and counts, at every step.

## Other rules that a user would notice

### Routing
- A path that's refused also removes the sender's earlier offer.
- A network doesn't offer its route back to that route's next hop. If it had offered that neighbor another route, it withdraws it.
- Both ends of a link notice at once when it fails, and the messages on it are lost. When it comes up, both ends announce afresh. Either way, the end that was named first, or selected, speaks first.
- A network has at most one favorite, and that doesn't alter what it rejects or whom its policy lets it tell.

### Rehearsing
- Only the states since the last change count toward a repeat, and a hurry is a change. A repeating or undecided run can still be stepped.
- `c` also stops when the run reaches a verdict. In a run that's already repeating it goes on to the probe's next change, and if there's none in a whole cycle, it says so and takes no step.
- `n` works whether or not routing has settled. A planned change that alters nothing adds nothing to the timeline, moves no selection and sets no usual paths, and `b` moves the plan back over it.
- A hurry sets no usual paths, and going back over the change that set them forgets them. If there are none, a later change that lets the run settle doesn't bring any, and the timeline says so. A network that would settle with no route has no usual path.
- Every restart, by `r`, `w` or Enter in the survey, keeps the probe where it is. So does going back over `x`, which keeps the selection too.

### The screen
- On the map a provider is always above its customer, unless their link is part of a circle of providers. A wide tier is folded into staggered rows, and a tall stack zigzags. More than twelve networks may get "There's no room for the map."
- An arrow or a `×` that has no room on or beside its link goes in the nearest free cell. A `•` is left out then, since the queue shows the message too.
- At 80 by 24 and above, the lines below the map leave it twelve rows, and do the same for the timeline when it takes the map's place. If they'd need more room, the account of the step and any notice are cut short with a …, and the probe shortens its names but keeps every hop.
- At those sizes, the offers panel says how many offers are out of sight. If the one in use and the selected one alone are too long for it, they share its rows and end in a ….
- A long message in the queue wraps, and scrolling changes nothing in the run. A restart or a planned change that alters nothing shows the queue's front again. While the timeline takes the queue's place, Page Down and Page Up move through its networks.

### Long names
- A shortened name keeps its start if that tells it from the others, or else its end, or else the places where it differs. It gets its number if none of those fits, or if two names look the same.
- On the map, a name that has to be shortened gives up two more columns, though not below seven, if it has a link to the network beside it. That leaves room for the signs between them.
- The timeline's names are whole if that leaves 23 columns for "Goes by", and always if they're no wider than 16. A path that's too long for "Goes by" ends in a …, and its next hop is shortened if it has to be.
- The survey shortens names in the same way. At 80 by 24 and above it names every cut, stuck, moved and newly cut network of a dozen. Longer lists may end in a ….

### The survey
- Cut includes the networks that had no route before the failure, and Stuck includes one that's left with no route. A network that has a route on only one side has moved.
- The top row can be marked "worse" or "better", and the summary then counts it.
- A run that's playing waits while the survey is open, and plays on when it's closed.
- While the survey shows its progress, only Esc, `s` and `q` work. It starts from scratch each time that it's opened.

### Files
- A scenario has a proposal if any line is marked, even if all of those are marked `today`. A `today` rank keeps its place among the unmarked ones. If `l` finds no marked line left, it opens the file under today's rules.
- A line is refused with its number if it names an unknown network, a neighbor that isn't one or a path that can't exist, whichever set of rules it's in. So is a `then` line in which the origin favors a neighbor.
- A name can't be a word that begins a line, such as `today` or `proposed`, a word for a group of neighbors, `provides` or `favors`.
- A file that can't be loaded ends the program with code 1 at the start. Later, with `l`, it only shows the reason. A pipe or a device can be read at the start, but `l` refuses it at once.
