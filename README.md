# Routes That Won't Settle

A full-screen terminal program for rehearsing link failures and routing preferences. You describe some invented networks as customers, providers and peers. Each step delivers one announcement or withdrawal, and shows the receiver choosing among its offers. A probe traces where traffic would go at that instant.

    stet build
    tmp/main                              # six examples are built in
    tmp/main examples/4-carousel.routes   # or name a scenario file

It's laid out for 80 by 24 or more, where any dozen networks fit on the map. A name that's too long for the map or the timeline keeps a part that tells it from the others, or failing that gets its position in `networks`, as in `edge…#7`. A note shows three rows at most, and very long names can be cut short in the top line and in a panel's title. For a first look, press Enter to let the routes settle, `n` to fail a link, `c` a few times to watch traffic loop, Enter again, and `v` to see what that cost each network.

| Key | What it does |
|-|-|
| Space, `b` | Deliver the next message, or go back one step or change |
| Enter, `c`, `a` | Run to a verdict, continue until the probe's path changes, or play and pause |
| `n` | Make the scenario's next planned change. If that would alter nothing, it says so and only moves the plan on |
| ← →, `t` | Select a network, and trace from it with the probe |
| ↑ ↓ | Select one of its neighbors. That one's offer and the one in use are always in sight |
| `f`, `p`, `h` | Fail or restore that link, prefer that neighbor to all others, or hurry its next message to the front |
| Page Down, Page Up | Scroll the queue. The next step, change or going back shows its front again |
| `v` | Switch between the map and a timeline of every network's traffic |
| `w` | Restart under the other set of rules, today's or proposed. `r` and `l` keep the set in use |
| `x` | In a settled run, put the other set of rules into effect without a restart |
| `s` | Open or close the survey of every link failure |
| `r`, `e`, `l` | Restart, open an example, or load the file again after editing it. A pipe can't be loaded again |
| `?`, `q` | List the keys, or quit |

A run ends in one of three ways:
- **Settled:** no message is left.
- **Repeating:** the entire state, queued messages included, is exactly what it was at an earlier step, so it would go on for ever. The oldest message always goes next, and another timing (`h`) may settle.
- **Undecided:** neither has happened in 5,000 steps since the last change. Enter then goes on to the next multiple of 5,000 steps since that change.

Traffic is on a **detour** when it arrives by another path than its usual one. That's the path on which the run would have settled, if it had been left alone from just before your first change to a link, a favorite or the rules. If it wouldn't have settled within 5,000 further steps, there are no usual paths.

## Describing networks

    title A cheaper way home
    note Ash would rather use its peer.   # shown before the first step
    networks Ash Birch Cove Home
    origin Home                           # where every route leads
    probe Cove

    Ash provides Home Cove                # Home and Cove are Ash's customers
    Birch provides Home
    Ash peers Birch

    Ash ranks from Birch at 400
    Birch rejects via Cove

    then fail Birch Home
    then restore Birch Home

A `#` begins a comment, even inside a word. Only `networks` and `origin` are required. These lines set a network's policy and plan the rehearsal:

| Line | Meaning |
|-|-|
| `A ranks ROUTES at NUMBER` | A's preference for those routes. The first rule that matches counts |
| `A rejects ROUTES` | A never accepts them |
| `A shares ROUTES with WHO` | A passes them on, even where it usually wouldn't |
| `A hides ROUTES from WHO` | A never passes them on, whatever it shares |
| `down A B` | The link is down at the start |
| `then fail A B`, `then restore A B`, `then A favors B` | A change for `n` to make. The origin can't favor anyone |

ROUTES is `all`, `from WHO`, `via NAME`, or `path NAME...` from the next hop to the origin. WHO is a neighbor's name, `customers`, `peers`, `providers` or `everyone`. A rule that can never apply, such as a `ranks` line for the origin, is accepted and does nothing.

A network uses its favorite neighbor's offer if it has one. Otherwise it takes the highest preference, then the shortest path, then the neighbor that comes first in `networks`. Without a rule, a customer's route has preference 300, a peer's 200 and a provider's 100. A network passes on only the route that it uses: its own or a customer's to every neighbor, and any other only to its customers.

**The order of the link lines matters.** A network tells its neighbors in the order that the `provides` and `peers` lines link them to it, from the top and from left to right. That sets the timing, so a count on the timeline is for one timing among many. In the first example, Juno's traffic loops for 10 steps, but for 4 if `Ember provides Haven` is the first link.

## Surveying a proposal

A `ranks`, `rejects`, `shares` or `hides` line may begin with `today` or `proposed`, and then belongs only to that set of rules. Unmarked lines belong to both, and no other line can be marked. A network's `proposed` ranks are tried before its others. A scenario opens under today's rules.

    today Birch rejects from Ash
    proposed Ash rejects from Birch

`s` tries every link that's up at the start, under each set of rules. The sixth example has a proposal that looks harmless until then:

                 Today                   Proposed
    Link         Cut Detour Lost Stuck   Cut Detour Lost Stuck
    No failure     0      0    0     0     0      0    0     0
    Main–Home      0      3    5     0 ▶   3      0    9     0  worse
    Apex–Main      0      2    0     0     2      0    4     0  worse
    Apex–Juno      1      0    0     0     1      0    0     0

Each trial begins afresh from the scenario's start. It runs to a verdict, fails the link, runs to a verdict, restores the link, and runs to a verdict. The end that's named first on the link's line speaks first, so select that end to do the same by hand. The survey starts each side cold, so only `x` shows whether putting the proposal into effect settles.

| Figure | What it counts |
|-|-|
| Cut | Networks with no route once the failure has settled |
| Detour | Networks on a detour then |
| Lost | All of the timeline's Loop and Drop counts then, added up |
| Stuck | Networks that have a usual path, and aren't back on it once the restoring has settled. It's `?` if that doesn't settle |

If the failure doesn't settle, REPEATING or UNDECIDED replaces the figures. "No failure" gives Cut for the settled start. If the start doesn't settle, it gives that verdict, and that side's other rows show `–`.

Where both sides of a row show a Cut, a network is **newly cut** if it's cut under the proposal and not today. A row that has one is **worse**, whatever its figures, even beside a `?`.

In any other row, a trial that doesn't settle, or has a `?`, is worse than any that does, and equal to another such. Otherwise more Cut is worse, and then more Stuck. The row is marked **worse** or **better** when the proposal's trial is, but never beside a `–`. The worse rows come first, and then the rest. Each group goes by today's worst trial, then by today's higher Lost if both settle fully, and then by the order of the link lines.

Where today's trial is REPEATING or UNDECIDED, nothing is newly cut, so a proposal that settles fully is marked better even if it cuts off a network. Look at that row's Cut.

↑ ↓ select a row and ← → a side. That trial's cut and stuck networks are named below the table, and so are those that have **moved**, whose paths differ between the sides once the failure has settled, and any that are newly cut. Enter restarts under that side's rules, runs until settled and fails that link, ready for you to step. For the top row or a `–` it only restarts. `s` or Esc closes the survey, or stops one that's still showing its progress, and leaves the rehearsal as it was.

## Putting a proposal into effect

`w` starts cold. To see what the change costs a network that's carrying traffic, let the routes settle and press `x`. The other set of rules takes effect in every network at once. Each drops any offer that it now rejects, takes any that it had refused and now accepts, and chooses again. Then they tell their neighbors what has changed, in the order of `networks`. Once that has settled, `x` rolls back.

When `x` lifts a `rejects` line, the network takes the offer back at once, with no message, so a router that has to ask again would lose more than is shown.

The step number, failed links, favorites, the place in the plan, the selection and where the probe starts all stay. It counts as a change even if no route moves: it's an `R` on the timeline, Loop and Drop count from it, and `b` undoes it. In the sixth example, press Enter, `n`, Enter and `x` to see the filter cut off Juno's detour.

## What's proved, checked and tested

Proved, for any networks, steps and changes:
- **Offers.** A network never holds a path that contains itself or that its policy rejects, and it accepts every other path that it's sent. An offer begins with the neighbor that made it.
- **Choosing.** A network that has offers uses its favorite's, or else goes by preference, then length, then the order of `networks`. A preference comes from the first `ranks` rule that matches, or else is 300, 200 or 100.
- **Announcing.** Each announcement is the route that its sender was using when it was sent, with the sender in front. None goes against a `hides` rule, or from one peer or provider to another without a `shares` rule. Within those limits, a network tells its neighbors of any change at once, but never offers a route to that route's next hop.
- **A step** takes just the front message off the queue, and new ones wait behind the rest. Its receiver takes it in place of that neighbor's last offer, and no other network changes.
- **A change** other than `x` fails, restores, favors or hurries what it names. It reorders no link's messages, and loses no message or offer unless that link fails. No step or such change alters a policy or the origin.
- **Putting rules into effect** happens exactly when there's a proposal and the run is settled. Every network then has the other set's policy, and holds what it had last been told, less what it now refuses. Only what has changed is sent, in the order of `networks`. The step number, links, favorites, the place in the plan, the selection and the probe's start stay.
- **A planned change that would alter nothing** leaves the routes, the queue, the verdict, the timeline and the usual paths as they were.
- **A link that's down** is down at both ends, holds no offer and carries no message.
- **Verdicts.** A run is called settled exactly when no message is left. Every network then holds just what its neighbors would now tell it, less what it refuses. A run has some verdict by 5,000 steps after the last change, and isn't called undecided sooner.
- **The probe** is of the current routes, after every step, change and going back. Each network hands traffic to the neighbor whose offer it's using, and never over a failed link. Traffic arrives only at the origin, is dropped only by a network with no route, and loops only if it comes back to a network that it has crossed.
- **Settled traffic** never loops. A network that has a route reaches the origin by exactly that route.
- **Detours.** The first change to a link, a favorite or the rules sets the usual paths to those that the run would have settled on, or to none if that would take over 5,000 steps. No step or other change moves them. Traffic is a detour exactly when it arrives, and has a usual path that's different.
- **Going back** a step gives every network and the queue exactly as they were a step earlier. Going back straight after `x` gives the rules, routes, verdict, usual paths and timeline exactly as they were.
- **Two sets of rules.** Each set has the unmarked lines and its own, with the proposed ones first. Taking away a line that's marked for one set leaves the other exactly as it was. At every instant, all networks have the policies of the set in use, which changes only with `x`, going back over it, or a restart.
- **Worse and better.** Given a row's figures, it's marked just as described above, and its newly cut networks are exactly those that are cut under the proposal and not today. If both sides show a Cut, a row with such a network is always worse. A proposal's trial is called better only if both its failure and its restoring settle.
- **Opening the survey** alters nothing in the rehearsal.

Checked at run time, on every call: before a run is called repeating, it's replayed to the earlier step, and the two entire states are compared. It's proved that the replay gives the state that the run really had then.

Where the proofs stop:
- They begin with a scenario that has been read. Of the reading, it's only proved that the origin exists, that each link joins two different networks that both know of it, and that both sets of rules have the same neighbors.
- They don't show that a network's `ranks` lines keep the file's order, or that a scenario's two sets of rules go under the right names, today's and proposed.
- They take on trust which routes and neighbors a rule matches, since the claims and the code share that test.
- They cover each step and change, but not all of how a rehearsal starts: that its `down` links are down, and that it has no usual paths yet.
- They end at the rehearsal's state, and don't cover which action a key takes, or the drawing.
- They're about calls that return, and don't show that the program never panics.

Only tested:
- Which routes and neighbors a rule matches, and that a repeat is noticed the first time. For those, generated networks are compared step by step with a separate, plain model, also while their rules go back and forth.
- The timeline's marks, the Loop and Drop counts, the order of planned changes and that none is skipped if it would alter something. Those are compared with a plain ledger over generated steps and changes, `x` among them.
- That a dozen networks have a map whose labels all differ and don't touch, with providers above customers, a cross for each failed link, and an arrow along the link to each next hop. It's read back from the picture, for generated names and shapes, in runs that have settled and in ones that are looping.
- That the timeline of a dozen networks keeps twelve rows, shows the selected network's row and counts, and has labels that all differ and next hops that can be told apart. It's read back from the screen, for generated names and keys.
- That the offer in use and the selected one are in sight, and that paging shows every waiting message, for generated networks and keys.
- That the survey's figures are what you'd see by hand. A trial uses the same rehearsal as the keys do, and which of its networks are cut or stuck at an instant is proved, but not that it's read at the right instants. For generated scenarios, rows are compared with the plain model, and with the timeline after pressing the keys.
- Which rows the survey has, their order, the moved networks, the lists below the table, its progress, and that closing it or any key in it but Enter leaves the rehearsal and its screen as they were.
- Where `c` stops, which is compared with taking one step at a time.
- That the probe's line on the screen shows the proved trace, after generated keys.
- Reading scenarios, with their marks and the order of their links and ranks, and how a rehearsal starts.
- That `l` refuses a pipe at once, and leaves the rehearsal as it was if it can't load the file.
- Going back over any change but `x`.
- The reason that's given for a choice, the keys and the rest of the screen.
