# Reviews

## 2027-01-07, at a8a9ec0

I found two small bugs, both in how the timeline is drawn, and none in the routing, the verdicts, `x` or the survey's figures.

### What I tried
All of it was in the built program, on a pseudo-terminal.
- 800 generated scenarios of 2 to 12 networks, with marked rules, `down` lines and plans, each with up to 45 random keys, `x` and `b` among them. After every key I compared the verdict, queue, offers, probe, paths and counts with a model that I wrote for this, and at the end the survey's figures, marks and order. They all agreed. One was too long for my model to finish.
- 200 runs of random keys and clicks, typed singly and all at once, with wide, invisible and keyword-like names, on screens from 1 by 1 to 300 by 90. Nothing panicked, and typing ahead changed nothing.
- Files that are empty, doubled, not UTF-8 or a folder, and malformed lines. Each was refused with a reason. Scenarios with one network, or no links, work.
- Eleven peers that lose their only way home. That settles at step 161,671, in a few seconds and 79 MB, and `b` there takes 0.2 s.

### Bugs
**1. The timeline gives different networks the same name.** The file is:

    networks transit-provider-east transit-provider-west transit-provider-core Home
    origin Home
    transit-provider-core provides transit-provider-east transit-provider-west
    transit-provider-east provides Home
    transit-provider-west provides Home
    then fail transit-provider-east Home

Press Enter, `n`, Enter and `v`. Each row should say whose it is, since the timeline is there to show what the failure cost each network. The map and the survey both tell these names apart. But at 80 by 24, and at 200 by 24 too, the three rows have one name:

    transit-provide… ·┃━━━━··┃≈                    0    2 transit-provider-core …
    transit-provide… ··┃━━━━━━━                    0    0 Home
    transit-provide… ···┃━━·┃≈≈                    0    1 transit-provider-west …

**2. Long paths push the timeline off the screen.** Take twelve networks, `transit-provider-frankfurt-00` to `transit-provider-frankfurt-11`. Each provides the next, and the last is the origin. At 80 by 24, press Enter and `v`.

The timeline should show, since README.md says that the program is laid out for that size, and the map does fit. Only its title line is drawn, with no network, mark or count. The account and the probe take the other rows. With names like `transit-provider-00`, it has room for three of the twelve.

### For the owner to decide
None of these breaks a rule, but each could mislead.

**The survey doesn't try `x`.** Its proposed side starts cold, so it can show a start that settles where putting the proposal into effect never does. Should it have a row for the switch?

    networks Ash Birch Mid Home
    origin Home
    Ash provides Home
    Mid provides Home
    Birch provides Mid
    Ash peers Birch
    proposed Ash ranks from Birch at 400
    proposed Birch ranks from Ash at 400

"No failure" is all 0 on both sides, with no mark, and `w` and Enter settle at step 5. But Enter, `x` and Enter under today's rules is repeating at step 15, and Ash's traffic loops.

**Worse and better count the cut networks, and don't ask which they are.** Should a row be marked when the proposal cuts off a network that has a route today?

    networks Ash Birch Cove Home
    origin Home
    Ash provides Home Birch Cove
    today Ash hides all from Birch
    proposed Ash hides all from Cove

The proposal leaves Cove with no route while every link is up. "No failure" has a Cut of 1 on both sides, and no mark. Only the lines below the table name Cove.

**A rollback can look cheaper than it is.** This is the open question in NOTES.md. In example 6, press Enter, `n`, Enter, `x`, Enter, `x` and Enter. Apex has its route back with no message, so its Drop is 0, Main's is 1 and Juno's is 2. A router that has to ask again would lose more, and the screen doesn't say so.
