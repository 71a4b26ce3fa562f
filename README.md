# Routes That Won't Settle

A full-screen terminal program for rehearsing link failures and routing preferences. You describe some invented networks as customers, providers and peers. Each step delivers one announcement or withdrawal, and shows the receiver choosing among its offers. A probe traces where traffic would go at that instant.

    stet build
    tmp/main                              # five examples are built in
    tmp/main examples/4-carousel.routes   # or name a scenario file

It's laid out for 80 by 24 or more. For a first look, press Enter to let the routes settle, `n` to fail a link, `c` a few times to watch traffic loop, Enter again, and `v` to see what that cost each network.

| Key | What it does |
|-|-|
| Space, `b` | Deliver the next message, or go back one step or change |
| Enter, `c`, `a` | Run to a verdict, continue until the probe's path changes, or play and pause |
| `n` | Make the scenario's next planned change |
| ← →, `t` | Select a network, and trace from it with the probe |
| ↑ ↓ | Select one of its neighbors |
| `f`, `p`, `h` | Fail or restore that link, prefer that neighbor to all others, or hurry its next message to the front |
| `v` | Switch between the map and a timeline of every network's traffic |
| `r`, `e`, `l` | Restart, open an example, or load the file again after editing it |
| `?`, `q` | List the keys, or quit |

A run ends in one of three ways:
- **Settled:** no message is left.
- **Repeating:** the entire state, queued messages included, is exactly what it was at an earlier step, so it would go on for ever. The oldest message always goes next, and another timing (`h`) may settle.
- **Undecided:** neither has happened in 5,000 steps since the last change. Enter tries 5,000 more.

## Describing networks

    title A cheaper way home
    note Ash would rather use its peer.   # shown before the first step
    networks Ash Birch Cove Home
    origin Home                           # where every route leads
    probe Cove

    Ash provides Home Cove                # Home and Cove are Ash's customers
    Birch provides Home
    Ash peers Birch

    Ash ranks from Birch at 400
    Birch rejects via Cove

    then fail Birch Home
    then restore Birch Home

Only `networks` and `origin` are required. These lines set a network's policy and plan the rehearsal:

| Line | Meaning |
|-|-|
| `A ranks ROUTES at NUMBER` | A's preference for those routes. The first rule that matches counts |
| `A rejects ROUTES` | A never accepts them |
| `A shares ROUTES with WHO` | A passes them on, even where it usually wouldn't |
| `A hides ROUTES from WHO` | A never passes them on, whatever it shares |
| `down A B` | The link is down at the start |
| `then fail A B`, `then restore A B`, `then A favors B` | A change for `n` to make |

ROUTES is `all`, `from WHO`, `via NAME`, or `path NAME...` from the next hop to the origin. WHO is a neighbor's name, `customers`, `peers`, `providers` or `everyone`.

A network uses its favorite neighbor's offer if it has one. Otherwise it takes the highest preference, then the shortest path, then the neighbor that comes first in `networks`. Without a rule, a customer's route has preference 300, a peer's 200 and a provider's 100. A network passes on only the route that it uses: its own or a customer's to every neighbor, and any other only to its customers.

**The order of the link lines matters.** A network tells its neighbors in the order that the `provides` and `peers` lines link them to it, from the top and from left to right. That sets the timing, so a count on the timeline is for one timing among many. In the first example, Juno's traffic loops for 10 steps, but for 4 if `Ember provides Haven` is the first link.

## What's proved, checked and tested

Proved, for any networks, steps and changes:
- A network never holds a path that contains itself or that its policy rejects, and it accepts every other path that it's sent.
- No announcement is ever queued that its sender's policy forbids. That means never against a `hides` rule, and never from one peer or provider to another without a `shares` rule.
- A step takes just the front message off the queue, and new ones wait behind the rest. No change reorders the messages on a link, or loses any unless that link fails.
- A network that has offers uses one that none of the others outranks.
- A run is called settled exactly when no message is left, and undecided only after 5,000 steps.
- The probe follows each network's next hop. It says that traffic arrives, is dropped or loops only if it reaches a network that needs no next hop, one with no route, or one that it has already crossed.

Checked at run time, on every call: before a run is called repeating, it's replayed to the earlier step, and the two entire states are compared.

Only tested: which routes and neighbors a rule matches, how two offers rank, that every update that's due is sent, and that a repeat is noticed the first time. For those, generated networks are compared step by step with a separate, plain model. Reading scenarios, giving the probe the current routes, going back, the timeline and the screen are only tested too.
