# Notes

## Open questions
- Should a proposal be better when it cuts off a network, and today's trial is REPEATING or UNDECIDED? Today's side then shows no Cut, so by the ticket's rule nothing is newly cut, and the row is still marked better. But that network may have a route throughout today's run: in example 3, mark both `ranks` lines `today`, give Home a customer, and propose that Home hides all from it. For now, rule 17 covers only the rows in which both sides show a Cut.

## What must always hold
1. A network never accepts a path that already contains itself.
2. A network never announces a path that its policy forbids, or any but the route that it's using.
3. Messages on a link arrive in the order that they were sent, one in each step.
4. A network always uses the best of its offers, by its own preferences.
5. A run is called repeating only when its entire state, including the queued messages, is exactly what it was at an earlier step. It's called settled only when no message is left, and every network then holds what its neighbors would now tell it, less what it refuses.
6. The probe shows where traffic would really go at that instant, hop by hop, even when that isn't the path that was announced.
7. A link that's down holds no offer, and carries no message or traffic.
8. A step changes only the network that receives the message, and the queue.
9. Traffic is called a detour only when it arrives by another path than its usual one.
10. A planned change that alters nothing leaves every route, message, count and verdict as it was.
11. No two networks on the map have the same label, and nor do two rows of the timeline.
12. Every figure in the survey is what the user would see by rehearsing that failure by hand, from the scenario's start.
13. A line that's marked for one set of rules never affects the other.
14. Opening and closing the survey leaves the rehearsal exactly as it was.
15. Once `x` has put a set of rules into effect, only that set's lines apply, in every network.
16. `b` straight after `x` gives back the rules, routes, counts and verdict exactly as they were.
17. A row of the survey in which the proposal cuts off a network that has a route today is always marked worse. Both sides have to show a Cut for that to be known.
18. At 80 by 24 and above, with up to twelve networks, the map has an arrow for every network's next hop, at every step.
19. At those sizes, with up to twelve networks, the timeline shows the selected network's row and counts.

## Other rules that a user would notice
- The oldest message of all goes next, unless another is hurried. So "repeating" means that the run never ends under that timing.
- A network tells its neighbors in the order of the file's link lines.
- A run is undecided after 5,000 steps since the last change, with no repeat. It may yet settle, and the user can carry on.
- A scenario has one destination.
- A path that's refused also removes the sender's earlier offer.
- A network doesn't offer its route back to that route's next hop. If it had offered that neighbor another route, it withdraws it.
- Both ends of a link notice at once when it fails, and the messages on it are lost. When it comes up, both ends announce afresh. Either way, the end that was named first, or selected, speaks first.
- Only the states since the last change count toward a repeat, and a hurry is a change. A repeating or undecided run can still be stepped.
- `c` also stops when the run reaches a verdict. In a run that's already repeating it goes on to the probe's next change, and if there's none in a whole cycle, it says so and takes no step.
- A planned change is made when the user asks for it, whether or not routing has settled.
- One that would fail a link that's down, restore one that's up or favor the favorite is told as "Nothing changes: …". The plan moves on, and `b` moves it back. It adds nothing to the timeline, moves no selection, and isn't the first change that sets the usual paths.
- A `then` line in which the origin favors a neighbor is refused with its line number.
- A network has at most one favorite, and that doesn't alter what it rejects or whom its policy lets it tell.
- A network's usual path is the one on which the run would settle if it were left alone from just before the first change to a link, a favorite or the rules. A hurry isn't such a change. Until then nothing is a detour, and going back over that change forgets the usual paths.
- If the run wouldn't settle within 5,000 further steps, there are no usual paths, even once a later change lets it settle, and the timeline says so. A network that would settle with no route has none either.
- The timeline's Loop and Drop count steps, since the last change to a link, a favorite or the rules.
- On the map a provider is above its customer, unless their link is part of a circle of providers.
- At 80 by 24 and above, every scenario of up to twelve networks has a map that shows them all, with labels that don't touch. A wide tier is folded into staggered rows, and a tall stack zigzags. More networks may get "There's no room for the map."
- A name that the map has to shorten gives up two more columns, though not below seven, if it has a link to the network beside it. That leaves room for the signs between them.
- An arrow or a `×` that has no room on its link goes in the nearest free cell. A `•` is left out then, since the queue shows the message too.
- The lines below the map leave it twelve rows there, and do the same for the timeline when it takes the map's place. If they'd need more room, the account of the step and any notice are cut short with a …, and the probe shortens its names but keeps every hop.
- A name that's too long for the map keeps its start if that tells it from the others, or else its end, or else the places where it differs. If none of those fits, or two names look the same, the label ends in `#` and the network's position in `networks`.
- The timeline's names are whole if that leaves 23 columns for "Goes by", and always if they're no wider than 16. Otherwise they're shortened as on the map. A path that's too long for "Goes by" ends in a …, and its next hop is shortened in the same way if it has to be.
- At 80 by 24 and above, the offers panel always shows the offer in use and the selected neighbor's, and says how many more are out of sight. If those two alone are too long for it, they share its rows and end in a ….
- A long message in the queue wraps, so that all of it can be read. Scrolling the queue changes nothing in the run. A restart or a planned change that alters nothing shows its front again too. While the timeline takes the queue's place, Page Down and Page Up move through the timeline's networks.
- A scenario has a proposal if any line is marked, even if all of those are marked `today`. A `today` rank keeps its place among the unmarked ones.
- `w`, and Enter in the survey, leave the probe where it was, as `r` does. An example always opens under today's rules, and so does a file that has no marked line left when `l` loads it.
- On `x`, every network chooses among what it had been told before any of them speaks. The timeline marks it `R`, since an `x` would look like a failure's `×`. Going back over it moves no selection.
- A run that's playing waits while the survey is open, and plays on when it's closed.
- The survey's Cut includes the networks that had no route before the failure, and Stuck includes one that's left with no route. A network that has a route on only one side has moved.
- The survey's top row can be marked "worse" or "better", and the summary then counts it.
- While a survey shows its progress, Esc or `s` stops and closes it, `q` quits, and other keys do nothing. It starts from scratch each time that it's opened.
- Names that are too long for the survey are shortened as on the map. At 80 by 24 and above it names every cut, stuck, moved and newly cut network of a dozen. Longer lists may end in a ….
- A rule that names an unknown network, a neighbor that isn't one, or a path that can't exist is refused with its line number, whichever set of rules it's in.
- A name can't be a word that begins a line, such as `today` or `proposed`, a word for a group of neighbors, `provides` or `favors`.
- A file that can't be loaded ends the program with code 1 at the start. Later, with `l`, it only shows the reason. A pipe or a device can be read at the start, but `l` refuses it at once.
- Nothing is saved.
