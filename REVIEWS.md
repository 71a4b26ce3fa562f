# Reviews

## 2027-01-07, at a8a9ec0

I found two small bugs, both in how the timeline is drawn, and none in the routing, the verdicts, `x` or the survey's figures.

### What I tried
All of it was in the built program, on a pseudo-terminal.
- 800 generated scenarios of 2 to 12 networks, with marked rules, `down` lines and plans, each with up to 45 random keys, `x` and `b` among them. After every key I compared the verdict, queue, offers, probe, paths and counts with a model that I wrote for this, and at the end the survey's figures, marks and order. They all agreed. One was too long for my model to finish.
- 200 runs of random keys and clicks, typed singly and all at once, with wide, invisible and keyword-like names, on screens from 1 by 1 to 300 by 90. Nothing panicked, and typing ahead changed nothing.
- Files that are empty, doubled, not UTF-8 or a folder, and malformed lines. Each was refused with a reason. Scenarios with one network, or no links, work.
- Eleven peers that lose their only way home. That settles at step 161,671, in a few seconds and 79 MB, and `b` there takes 0.2 s.

### Bugs
**1. The timeline gives different networks the same name.** The file is:

    networks transit-provider-east transit-provider-west transit-provider-core Home
    origin Home
    transit-provider-core provides transit-provider-east transit-provider-west
    transit-provider-east provides Home
    transit-provider-west provides Home
    then fail transit-provider-east Home

Press Enter, `n`, Enter and `v`. Each row should say whose it is, since the timeline is there to show what the failure cost each network. The map and the survey both tell these names apart. But at 80 by 24, and at 200 by 24 too, the three rows have one name:

    transit-provide… ·┃━━━━··┃≈                    0    2 transit-provider-core …
    transit-provide… ··┃━━━━━━━                    0    0 Home
    transit-provide… ···┃━━·┃≈≈                    0    1 transit-provider-west …

**2. Long paths push the timeline off the screen.** Take twelve networks, `transit-provider-frankfurt-00` to `transit-provider-frankfurt-11`. Each provides the next, and the last is the origin. At 80 by 24, press Enter and `v`.

The timeline should show, since README.md says that the program is laid out for that size, and the map does fit. Only its title line is drawn, with no network, mark or count. The account and the probe take the other rows. With names like `transit-provider-00`, it has room for three of the twelve.

### For the owner to decide
None of these breaks a rule, but each could mislead.

**The survey doesn't try `x`.** Its proposed side starts cold, so it can show a start that settles where putting the proposal into effect never does. Should it have a row for the switch?

    networks Ash Birch Mid Home
    origin Home
    Ash provides Home
    Mid provides Home
    Birch provides Mid
    Ash peers Birch
    proposed Ash ranks from Birch at 400
    proposed Birch ranks from Ash at 400

"No failure" is all 0 on both sides, with no mark, and `w` and Enter settle at step 5. But Enter, `x` and Enter under today's rules is repeating at step 15, and Ash's traffic loops.

**Worse and better count the cut networks, and don't ask which they are.** Should a row be marked when the proposal cuts off a network that has a route today?

    networks Ash Birch Cove Home
    origin Home
    Ash provides Home Birch Cove
    today Ash hides all from Birch
    proposed Ash hides all from Cove

The proposal leaves Cove with no route while every link is up. "No failure" has a Cut of 1 on both sides, and no mark. Only the lines below the table name Cove.

**A rollback can look cheaper than it is.** This is the open question in NOTES.md. In example 6, press Enter, `n`, Enter, `x`, Enter, `x` and Enter. Apex has its route back with no message, so its Drop is 0, Main's is 1 and Juno's is 2. A router that has to ask again would lose more, and the screen doesn't say so.

## 2027-01-07, at 829d220

The review above covered the routing and the figures, so this one looked at the rest of the screen, loading the file again, the terminal and speed. I found four small bugs, and no wrong route, verdict or count. The code hasn't changed since that review, so its two bugs are still open.

### What I tried
All of it was in the built program, under tmux.
- 900 generated maps of 3 to 12 networks, with short and long names, at three sizes. Once settled, each had a `×` for every failed link and an arrow for every next hop.
- `l` with a file that was cut short, broken, deleted or reached through a link that had moved, with a pipe, and under the help and the survey. Only a named pipe went wrong.
- Ctrl-Z while playing, Ctrl-C, resizing the survey, a paste, and input or output that isn't a terminal. Escape codes in a title, a name or an error never reach the terminal.
- Clicking an offer and then `f`, and clicking a survey row and then Enter. Each failed the link that was clicked.
- Speed. A survey of 200 networks with long names takes 2 s. I searched about 350,000 generated scenarios for the repeat in which `c` has the most to do. Its cycle is 2,016 steps, and the slowest of 60 presses took 1.6 s.

### Bugs
**1. The map can leave out half of a loop.** The file is:

    networks transit-provider-east transit-provider-west Home
    origin Home
    transit-provider-east provides Home
    transit-provider-west provides Home
    transit-provider-east peers transit-provider-west
    transit-provider-east ranks from peers at 400
    transit-provider-west ranks from peers at 400

At 80 by 24, press Space four times. The probe says LOOPS, since each peer hands its traffic to the other. The map should have an arrow each way, as it does at 90 columns, since README.md gives it "a sign for each next hop". It draws only one, so west seems to send its traffic nowhere:

    …sit-provider-east→…sit-provider-west

The `•` for the messages on that link is missing too.

**2. With long names, the screen doesn't say whether `n` will fail a link or restore it.** The file is:

    title Maintenance
    networks transit-provider-frankfurt-east transit-provider-frankfurt-west Home
    origin Home
    transit-provider-frankfurt-east provides Home transit-provider-frankfurt-west
    then fail transit-provider-frankfurt-east transit-provider-frankfurt-west
    then restore transit-provider-frankfurt-east transit-provider-frankfurt-west

At 80 by 24, press Enter and then `n`. The top line should end in "fails" before the `n`, and in "comes up" after it. Both times it's this, with the title gone:

    …  n next: link transit-provider-frankfurt-east–transit-provider-frankfurt-west…

The offers panel is also headed "Offers to transit-provider-frankfur…" for both east and west, so it doesn't say whose link `f` would fail.

**3. `l` freezes the program if the file is a named pipe.** Run `mkfifo p; cat examples/6-filter.routes > p & tmp/main p`, and press `l`. It should show why it can't load the file, as NOTES.md says and as it does for `tmp/main <(cat FILE)`. Instead no key works, not even `q` or Ctrl-C, until something else writes to the pipe or kills the program.

**4. Enter doesn't always try 5,000 more steps.** In example 5, press Enter, Enter and `b`. It's undecided at step 9,999, and README.md says that "Enter tries 5,000 more". Enter takes one step, and stops at 10,000. It always stops at the next multiple of 5,000.

### For the owner to decide
**A rule that can never apply is accepted without a word.** In example 6, replace the `proposed` line with these, and press `s`:

    proposed Home ranks from Spare at 900
    proposed Main rejects from peers

The survey says "0 worse and 0 better", which reads as a safe proposal. But neither line can do anything, since the origin chooses no route and Main has no peers. `then Home favors Spare` is refused for the first of those reasons. Should such rules be refused too?

**Only three rows of a note are ever shown.** Five `note` lines of about 260 characters in all end in a … even at 80 by 60, and no key shows the rest. Neither README.md nor NOTES.md gives that limit. Should a note get more room where there is some?
