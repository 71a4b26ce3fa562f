# Routes That Won't Settle

This is a full-screen terminal program for rehearsing a link failure, or a change of routing preferences, before you try it on a real network. You describe some invented networks as customers, providers and peers. The program delivers their announcements and withdrawals one at a time, and shows each receiver choosing among its offers. A probe traces where traffic would go at that instant.

## A first rehearsal

Save this as `first.routes`. Every route leads to Home, which is a customer of both Ash and Birch. The probe follows the traffic from Ash's other customer, Cove.

```
title Two ways home
networks Ash Birch Cove Home
origin Home
probe Cove

Ash provides Home Cove
Birch provides Home
Ash peers Birch

then fail Ash Home
```

Build the program and open the file, in a terminal of 80 by 24.

    stet build
    tmp/main first.routes

Press Enter to let the routes settle, and then `n` to fail the link. This appears:

```
Two ways home
 RUNNING  Step 5.
╭ Map ─────────────────────────────────╮╭ Offers to Ash ───────────────────────╮
│                                      ││  cust   – Home (link down)           │
│        Ash⠒⠒⠒→⠒⠒⠒⠒⠒•⠒⠒⠒⠒⠒Birch       ││  cust   – Cove (no offer)            │
│         ⡇⠈⢀                ⡇         ││▶ peer 200 Birch Home                 │
│         ⡇  ⠠               ⡇         ││Why: the only offer                   │
│         ⡇   ⠐              ⡇         │╰──────────────────────────────────────╯
│         ⡇    ⠈⢀            ↓         │╭ Queue: 2 messages ───────────────────╮
│         ⡇      ⠠           ⡇         ││Ash→Cove    Ash Birch Home            │
│         ⡇        ⠂         ⡇         ││Ash→Birch   withdrawal                │
│         ⡇         ×⡀       ⡇         ││                                      │
│         •           ⠄      ⡇         ││                                      │
│         ↑            ⠂     ⡇         ││                                      │
│         ⡇             ⠁⡀   ⡇         ││                                      │
│         ⡇               ⠠  ⡇         ││                                      │
│         ⡇                ⠐ ⡇         ││                                      │
│       Cove               Home        ││                                      │
╰──────────────────────────────────────╯╰──────────────────────────────────────╯
Change: link Ash–Home fails.
Ash uses [Birch Home]: the only offer.
Home is the origin, and needs no route.
Probe  DETOUR  Cove → Ash → Birch → Home
space step  b back  enter run  ←→ select  v timeline  e examples  ? keys  q quit
```

The map has providers above their customers. An arrow points to a network's next hop, a `×` is a failed link and a `•` is a waiting message. On the right, `▶` marks the offer that Ash now uses, and the queue holds the two messages that it has just sent. The probe's line says that Cove's traffic now takes a detour through Birch.

Press Space twice to deliver those messages, and the run settles at step 7. Then press `v` for a timeline of what the failure cost each network, or `s` to survey the failure of every link. `q` quits.

With no file, `tmp/main` opens the first of six built-in examples, which are also in examples/. There, press Enter, `n`, and `c` a few times to watch traffic loop.

## Keys

| Key | What it does |
|-|-|
| Space, `b` or Backspace | Deliver the next message, or go back one step or change |
| Enter, `c`, `a` | Run to a verdict, continue until the probe's path changes, or play and pause |
| `n` | Make the scenario's next planned change. If that would alter nothing, it says so and only moves the plan on |
| ← →, `t` | Select a network, and trace from it with the probe |
| ↑ ↓ | Select one of its neighbors. That one's offer and the one in use are always in sight |
| `f`, `p`, `h` | Fail or restore that link, prefer that neighbor to all others, or hurry its next message to the front |
| Page Down, Page Up | Scroll the queue. The next step, change or going back shows its front again |
| `v` | Switch between the map and a timeline of every network's traffic |
| `w` | Restart under the other set of rules, today's or proposed. `r` and `l` keep the set in use |
| `x` | In a settled run, put the other set of rules into effect without a restart |
| `s` | Open or close the survey of every link failure |
| `r`, `e`, `l` | Restart, open an example, or load the file again after editing it. A pipe can't be loaded again |
| `?`, `q` | List the keys, or quit |

## Reading the screen

A run ends in one of three ways:
- It's **settled** when no message is left.
- It's **repeating** when the entire state, queued messages included, is exactly what it was at an earlier step, so it would go on for ever. The oldest message always goes next, and another timing (`h`) may settle.
- It's **undecided** when neither has happened in 5,000 steps since the last change. Enter then goes on to the next multiple of 5,000 steps since that change.

Traffic is on a **detour** when it arrives by another path than its usual one. That's the path on which the run would have settled, if it had been left alone from just before your first change to a link, a favorite or the rules. If it wouldn't have settled within 5,000 further steps, there are no usual paths.

The **timeline** has a row for each network, with a mark for what became of its traffic at each recent step or change. Loop and Drop count the steps for which that traffic looped or was dropped, since the last change to a link, a favorite or the rules. A count of 10,000 or more is given in thousands, as `10k`. "Goes by" is the path that the traffic takes now. A tall screen shows the timeline below the map, from 41 rows for a dozen networks.

The screen is laid out for 80 by 24 or more, where any dozen networks fit on the map. A name that's too long for the map or the timeline keeps a part that tells it from the others, or failing that gets its position in `networks`, as in `edge…#7`. A note shows three rows at most, and very long names can be cut short in the top line and in a panel's title.

## Describing networks

A scenario is a text file with one statement on each line. It has one destination, the origin. The program only reads the file, and saves nothing.

    title A cheaper way home
    note Ash would rather use its peer.   # shown before the first step
    networks Ash Birch Cove Home
    origin Home                           # where every route leads
    probe Cove

    Ash provides Home Cove                # Home and Cove are Ash's customers
    Birch provides Home
    Ash peers Birch

    Ash ranks from Birch at 400
    Birch rejects via Cove

    then fail Birch Home
    then restore Birch Home

A `#` begins a comment, even inside a word. Only `networks` and `origin` are required. These lines set a network's policy and plan the rehearsal:

| Line | Meaning |
|-|-|
| `A ranks ROUTES at NUMBER` | A's preference for those routes. The first rule that matches counts |
| `A rejects ROUTES` | A never accepts them |
| `A shares ROUTES with WHO` | A passes them on, even where it usually wouldn't |
| `A hides ROUTES from WHO` | A never passes them on, whatever it shares |
| `down A B` | The link is down at the start |
| `then fail A B`, `then restore A B`, `then A favors B` | A change for `n` to make. The origin can't favor anyone |

ROUTES is `all`, `from WHO`, `via NAME`, or `path NAME...` from the next hop to the origin. WHO is a neighbor's name, `customers`, `peers`, `providers` or `everyone`. A rule that can never apply, such as a `ranks` line for the origin, is accepted and does nothing.

A network uses its favorite neighbor's offer if it has one. Otherwise it takes the highest preference, then the shortest path, then the neighbor that comes first in `networks`. Without a rule, a customer's route has preference 300, a peer's 200 and a provider's 100. A network passes on only the route that it uses: its own or a customer's to every neighbor, and any other only to its customers.

**The order of the link lines matters.** A network tells its neighbors in the order that the `provides` and `peers` lines link them to it, from the top and from left to right. That sets the timing, so a count on the timeline is for one timing among many. In the first example, Juno's traffic loops for 10 steps, but for 4 if `Ember provides Haven` is the first link.

## Surveying a proposal

A `ranks`, `rejects`, `shares` or `hides` line may begin with `today` or `proposed`, and then belongs only to that set of rules. Unmarked lines belong to both, and no other line can be marked. A network's `proposed` ranks are tried before its others. A scenario opens under today's rules.

    today Birch rejects from Ash
    proposed Ash rejects from Birch

`s` tries every link that's up at the start, under each set of rules. The sixth example has a proposal that looks harmless until then:

                 Today                   Proposed
    Link         Cut Detour Lost Stuck   Cut Detour Lost Stuck
    No failure     0      0    0     0     0      0    0     0
    Main–Home      0      3    5     0 ▶   3      0    9     0  worse
    Apex–Main      0      2    0     0     2      0    4     0  worse
    Apex–Juno      1      0    0     0     1      0    0     0

Each trial begins afresh from the scenario's start. It runs to a verdict, fails the link, runs to a verdict, restores the link, and runs to a verdict. The end that's named first on the link's line speaks first, so select that end to do the same by hand. The survey starts each side cold, so only `x` shows whether putting the proposal into effect settles.

| Figure | What it counts |
|-|-|
| Cut | Networks with no route once the failure has settled |
| Detour | Networks on a detour then |
| Lost | All of the timeline's Loop and Drop counts then, added up |
| Stuck | Networks that have a usual path, and aren't back on it once the restoring has settled. It's `?` if that doesn't settle |

If the failure doesn't settle, REPEATING or UNDECIDED replaces the figures. "No failure" gives Cut for the settled start. If the start doesn't settle, it gives that verdict, and that side's other rows show `–`.

Where both sides of a row show a Cut, a network is **newly cut** if it's cut under the proposal and not today. A row that has one is **worse**, whatever its figures, even beside a `?`.

In any other row, a trial that doesn't settle, or has a `?`, is worse than any that does, and equal to another such. Otherwise more Cut is worse, and then more Stuck. The row is marked **worse** or **better** when the proposal's trial is, but never beside a `–`. The worse rows come first, and then the rest. Each group goes by today's worst trial, then by today's higher Lost if both settle fully, and then by the order of the link lines.

Where today's trial is REPEATING or UNDECIDED, nothing is newly cut, so a proposal that settles fully is marked better even if it cuts off a network. Look at that row's Cut.

↑ ↓ select a row and ← → a side. That trial's cut and stuck networks are named below the table, and so are those that have **moved**, whose paths differ between the sides once the failure has settled, and any that are newly cut. Enter restarts under that side's rules, runs until settled and fails that link, ready for you to step. For the top row or a `–` it only restarts. `s` or Esc closes the survey, or stops one that's still showing its progress, and leaves the rehearsal as it was.

## Putting a proposal into effect

`w` starts cold. To see what the change costs a network that's carrying traffic, let the routes settle and press `x`. The other set of rules takes effect in every network at once. Each drops any offer that it now rejects, takes any that it had refused and now accepts, and chooses again. Then they tell their neighbors what has changed, in the order of `networks`. Once that has settled, `x` rolls back.

When `x` lifts a `rejects` line, the network takes the offer back at once, with no message, so a router that has to ask again would lose more than is shown.

The step number, failed links, favorites, the place in the plan, the selection and where the probe starts all stay. It counts as a change even if no route moves: it's an `R` on the timeline, Loop and Drop count from it, and `b` undoes it. In the sixth example, press Enter, `n`, Enter and `x` to see the filter cut off Juno's detour.

## What's proved, and what's only tested

These are proved, for any networks, steps and changes:
- **Policy is obeyed.** A network never holds a path that contains itself or that it rejects. It uses the best of its offers, as described above. It announces only the route that it's using, never against its policy, and holds back no update that's due.
- **Messages keep their order.** A step delivers just the front message, and changes no network but its receiver. A change doesn't reorder a link's messages, and loses none unless that link fails. A link that's down holds no offer and carries no message.
- **Verdicts are true.** A run is called settled exactly when no message is left, and its traffic then never loops. It has some verdict by 5,000 steps after the last change, and isn't called undecided sooner.
- **The probe is true.** It follows the current routes hop by hop, and reports a loop, a drop or a detour only when there is one. The usual paths are as described above.
- **Only the rules in use apply.** A line that's marked for one set never affects the other. `x` works exactly when there's a proposal and the run is settled, and every network then holds what it had been told, less what it now refuses.
- **Nothing is disturbed.** Going back over a step gives the earlier routes and queue, and going back straight after `x` gives the earlier rules, routes, verdict and timeline. Opening the survey, or a planned change that would alter nothing, leaves the run as it was.
- **Worse and better are as described,** given a row's figures, and so are its newly cut networks.

A repeat is checked on every call. Before a run is called repeating, it's replayed to the earlier step, and the two entire states are compared.

The proofs begin with a scenario that has been read, and end at the rehearsal's state. They take on trust which routes and neighbors a rule matches. They're about calls that return, and don't show that the program never panics.

These are only tested:
- Reading a file is tested with examples and generated lines. That includes the order of its links and ranks, which set of rules is today's, and loading it again with `l`. How a rehearsal starts is tested with examples.
- Which routes and neighbors a rule matches, and that a repeat is noticed the first time, are compared with a separate, plain model on generated networks.
- The timeline's marks and counts, and the order of planned changes, are compared with a plain ledger. Going back over any change but `x`, and where `c` stops, are tested on generated runs.
- The survey's figures and moved networks are compared with the plain model, and its figures also with a rehearsal by hand. Its rows, their order, its lists and its progress are tested, as is closing it.
- The keys and all of the drawing are tested by typing and reading the screen back, often with generated names, networks and keys. That covers the map's labels and arrows, the timeline, the offers, the queue, the probe's line and the reason that's given for a choice.

`stet prove` checks the proofs, `stet prove --list-claims` gives their exact terms, and `stet test --scripts` runs the tests.
