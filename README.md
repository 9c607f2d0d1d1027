# upgrader

This program simulates a cluster of appliances that upgrades itself with nobody on hand to help. It's for a vendor whose customers may skip years of releases. Given the list of releases, it shows how a cluster gets from an old one to a new one, how it copes with lost messages and power cuts, and when a rollback becomes impossible.

The cluster's machines are its *nodes*, and its data is divided into portions called *shards*. Each shard is stored on one node, in a numbered *format*. A release reads and writes only some formats, so the cluster may have to pass through other releases on the way to its target. Each release that it installs is a *stop*, and together the stops are its *route*, which is as short as it can be.

## Running an upgrade
Build the program with `stet build`, which writes tmp/main. Its input is a list of releases, oldest first, with the formats that each one reads and writes. Formats are whole numbers, and a higher one is newer. A `#` begins a comment, and a line ends at LF, CRLF or a lone CR.

    $ cat examples/releases.txt
    # Six years of an appliance's releases, oldest first.
    1.0  reads 1      writes 1
    1.1  reads 1      writes 1
    2.0  reads 1 2    writes 1 2
    2.1  reads 1 2    writes 2
    3.0  reads 2 3    writes 2 3
    3.1  reads 2 3    writes 3
    4.0  reads 3 4    writes 3 4
    5.0  reads 3 4    writes 4

This command upgrades two nodes, with two shards, from the first release to 2.1.

    $ tmp/main examples/releases.txt --to 2.1 --nodes 2 --shards 2
    route: 2.1
    n1 runs 1.0, and holds s1 in format 1
    n2 runs 1.0, and holds s2 in format 1

      tick  rollback  step
         0  1.0       == next stop: 2.1, with format 2
         3  1.0       n2 takes s1 from n1, in format 1
         7  1.0       n1 drops its spare copy of s1
        16  1.0       n1 installs 2.1
        19  1.0       n1 takes s2 from n2, in format 1
        22  1.0       n2 drops its spare copy of s2
        23  1.0       n1 takes s1 from n2, in format 1
        26  1.0       n2 drops its spare copy of s1
        35  1.0       n2 installs 2.1
        38  1.0       n2 confirms support for format 2
        39  1.0       n1 confirms support for format 2
        41  1.0       == every member has confirmed format 2, so it may be written
        46  2.0       n1 converts s2 to format 2
        46  2.0       == point of no return: nothing before 2.0 can read all the data now
        52  2.0       n1 converts s1 to format 2
        56  2.0       n2 takes s2 from n1, in format 2
        60  2.0       n1 drops its spare copy of s2
        62  2.0       == done: every node runs 2.1

    n1 runs 2.1, and holds s1 in format 2
    n2 runs 2.1, and holds s2 in format 2

Each line of the log gives the *tick*, which is the simulated time, then the oldest release that a rollback can still reach, and then the step.

The first node, n1, also runs the *coordinator*, which gives the orders. At each stop, the nodes take turns to hand their shards to peers that can read them, and to install the release. A node is a shard's *home* until the coordinator hears that the shard has reached another, and any other copy is a *spare*. Every member then *confirms* that it supports the new format, and the shards are converted. A *member* is any node that hasn't been retired, even if it's offline.

By default, three nodes with six shards go from the first release to the last. `--summary` prints just the route and the `==` lines.

    $ tmp/main examples/releases.txt --summary
    route: 2.1 -> 3.1 -> 5.0
    == next stop: 2.1, with format 2
    == every member has confirmed format 2, so it may be written
    == point of no return: nothing before 2.0 can read all the data now
    == next stop: 3.1, with format 3
    == every member has confirmed format 3, so it may be written
    == point of no return: nothing before 3.0 can read all the data now
    == next stop: 5.0, with format 4
    == every member has confirmed format 4, so it may be written
    == point of no return: nothing before 4.0 can read all the data now
    == done: every node runs 5.0

## When things go wrong
`--help` lists every option, and the same options always give the same log. The first of these commands adds random *faults*, which are lost and repeated messages and power cuts.

    tmp/main examples/releases.txt --loss 20 --duplicates 20 --power-cuts 5 --seed 7
    tmp/main examples/releases.txt --offline n3@0-400   # format 2 waits for n3
    tmp/main examples/releases.txt --node n3=4.0        # n3 can't read the data at first

### Rolling back
`--rollback 1.0@60` asks at tick 60 to go back to 1.0. On the example list that's in time, so the rollback is accepted, and ends the upgrade. A rollback is refused if it would *strand* a shard, by leaving it in a format that the release can't read, or if its release is newer than what any member runs. After a refusal, the upgrade goes on. With no tick, the request is made once the cluster is done.

    $ tmp/main examples/releases.txt --summary --to 2.1 --rollback 1.0
    route: 2.1
    == next stop: 2.1, with format 2
    == every member has confirmed format 2, so it may be written
    == point of no return: nothing before 2.0 can read all the data now
    == done: every node runs 2.1
    == a rollback to 1.0 is requested
    == rollback to 1.0 refused: it would strand s1 s2 s3 s4 s5 s6
    upgrader: a rollback was refused

### Trying a release first
`--soak TICKS` puts a node on *trial* when it installs a stop's release. It takes no shard, and the next install waits, until it has run that release for that many ticks in a row. `--bad 2.1@40` gives 2.1 a *defect*, which makes every trial of it fail at its 40th tick, and `--bad n2=2.1@40` fails only n2's. A release that fails is *rejected*, and the cluster goes around it.

    $ tmp/main examples/releases.txt --summary --to 3.0 --soak 50 --bad 2.1@40
    route: 2.1 -> 3.0
    == next stop: 2.1, with format 2
    == 2.1 is rejected
    == new route: 2.0 -> 3.0
    == next stop: 2.0, with format 2
    == every member has confirmed format 2, so it may be written
    == point of no return: nothing before 2.0 can read all the data now
    == next stop: 3.0, with format 3
    == every member has confirmed format 3, so it may be written
    == point of no return: nothing before 3.0 can read all the data now
    == done: every node runs 3.0

If no route is left, the cluster gives up, and rolls back to the *last good release*. That's the last stop that it completed, or else the oldest release that a node started on.

The rollback column ignores rejected releases, and a rollback to one is refused. With a soak, a rollback that would move any member forward is refused too, with `no member has passed its trial`, unless some member runs that release, having passed its trial or needed none. That goes by the members' last reports, so an install that's under way doesn't count.

### Retiring a node
The cluster waits for a missing member however long it takes. `--retire n3@1000` asks at tick 1000 to *retire* n3 for good. It then gets no more orders and nothing waits for it, even if its power comes back.

    $ tmp/main examples/releases.txt --summary --to 2.1 --shards 2 --offline n3@0 --retire n3@1000
    route: 2.1
    == next stop: 2.1, with format 2
    == format 2 is held back until n3 confirms it
    == retiring n3 is requested
    == n3 is retired
    == every member has confirmed format 2, so it may be written
    == point of no return: nothing before 2.0 can read all the data now
    == done: every member runs 2.1

A request is refused for the first of these reasons that applies, and the run goes on: `it runs the coordinator`, `a cluster needs two members`, or `it still holds s3 s6`.

### Exit codes
| Code | Meaning |
|-|-|
| 0 | The upgrade finished, by any route, or else the rollback that replaced it did. |
| 1 | No route leads to the target, or the run *stalled*: it made no progress for `--patience` ticks plus the soak. |
| 2 | The release list or an option is wrong. |
| 3 | The cluster finished, but it refused a rollback or a retirement. |
| 4 | The cluster gave up and rolled back, whether or not it also accepted or refused a request. |
| 101 | The log couldn't be written, or the program has a bug. |
| 102 | Memory ran out, as it does for billions of nodes or shards. |

## Limits
- **A conversion that's already ordered can defeat a rollback that the column still offers.** With `--rollback 1.0@75`, the request's own line shows 1.0. Conversions that were under way then finish, and the rollback is refused.
- **The upgrade pauses while n1 is off,** since no other node takes over as the coordinator.
- **A node that holds shards can't be retired,** dead or alive, since each shard has only one copy. The request doesn't empty the node, and its shards can't be given up. So with the default six shards, `--offline n3@0 --retire n3@1000` is refused, and the cluster waits for n3 for good.
- **A spare never takes over from a dead node's copy.** Once the coordinator hears that a shard has moved, the spare is dropped, even if the new home has died since. The shard is then out of reach until that node comes back.
- **A soak that ends before a defect shows misses it.** With `--soak 39 --bad 3.1@40`, every node passes, and 3.1 gets all the data and converts it. Nor is a defect caught where there's no trial: with the default soak of 0, on a node that starts on the release, or in a rollback.
- **A long soak may never end,** since a power cut restarts a trial. `--soak 3000 --power-cuts 1` stalls with `still waiting for n1, and power cuts keep restarting the trial on n1`.
- **A new route never stops at the last good release itself.** If that release also writes a newer format than the data is in, converting there might reach the target. The cluster doesn't try that, so it may take a longer route, or give up.
- **Time grows with the square of the number of shards or of nodes.** On the example list, 10,000 shards take 4 to 9 seconds, depending on the machine. 20,000 take 15 to 35, and 2,000 nodes take 2 to 4.
- **Memory grows with the square of the route's length.** A route with 2,000 stops takes under a second, and 330 MB.
- **Ticks in which nothing happens are simulated too.** Waiting for a rollback at tick 100,000,000 takes 4 to 9 seconds, and a soak of 1,000,000 takes up to 2 for the example's nine trials.

## What's proved
`stet prove` checks the proofs. Those about the cluster hold for any number of nodes and shards, whatever orders the coordinator chooses, and however messages are lost, delayed or repeated. Those about routes and the log hold for any release list.

### The three rules of the brief
These are the rules that SPEC.md asks for.

1. **A shard never lands on a node that can't read it.** A node can always read every shard that it holds.
2. **A new format is written only after every member, including any that was offline, confirms support.** A member writes a shard in a new format only while every member has confirmed that format, runs a release that reads it, and has passed any trial of that release.
3. **A rollback that would strand data is refused with the shards named.** The refusal names exactly the shards that the release can't read, unless the release is newer than what any member runs, in which case it's refused for that. A rollback that's accepted strands nothing, then or later. It's only tested that each request gets its answer in the end, and that the log prints it.

### The other rules
**Shards**
- No shard is lost: it's always on some member's disk. That member may be dead, though, and then the shard is out of reach.
- A shard's format only goes up, and no spare is in a newer format than the shard.
- A node changes release only while it holds no shards.

**Trials**
- A node that has failed its trial, or has yet to pass it, holds no shard and makes no new confirmation. That lasts until it passes a trial, or installs a release without one.
- A release is rejected only when some node has really failed its trial, and then it stays rejected. A member's failure stays on its disk until its release is rejected. A retired node's failure may never be heard of.
- Once a release is rejected, no new order to install it is sent.
- No new order is sent that would move a shard from a node whose release isn't rejected to one whose release is.
- When a node is being emptied, a peer on a rejected release is chosen only if none of the answering members on other releases can take the shard, by their last reports. Working out who is answering, and acting on the choice, are only tested.

**Rollbacks**
- A rollback is refused as "newer than what any node runs" exactly when, at the time of the answer, every member runs an older release.
- A rollback is refused for a failed trial only if its release is rejected and would strand nothing.
- With trials, a rollback is accepted only if the members' last reports show that none is on an older release, or that one runs its release, having passed its trial or needed none. Unless an install is under way, the disks show the same at that moment.
- A rollback is refused because "no member has passed its trial" only if there are trials, those reports show neither, and its release would strand nothing and isn't too new, rejected or on trial.
- An answer is put off only while the coordinator is waiting to hear from a member about a conversion, an install, or a trial of the rollback's release.
- While a rollback is in force, its release isn't rejected, and no member is on trial with it or has failed it. It may still be a release that no node has passed, as when they all step back to it.

**Retirements**
- A retired node stays retired, and has no order left to answer. It's sent no new order, and no new request for a shard.
- A request to retire a member is granted exactly when it doesn't run the coordinator, at least two members would be left, and it's no shard's home. Asking again for a retired node is always granted.
- A refusal gives the first of those reasons that applies, and changes nothing in the cluster. If it names shards, they're exactly those whose home is that node.

**Routes and the log**
- A route takes releases in the list's order, and its last stop is the target. Each stop reads the data that it's given, and writes any format that it converts to. The data ends in the target's newest format, unless it's already in a newer one.
- Among the releases that the planner is given, no such route has fewer stops, and "no route" means that there's none. A route through other releases may exist.
- The release for the log's rollback column is always the first in the list that isn't rejected and reads every shard as it is on disk. A node's step is logged with the column as it stands after that step.

### Where the proofs stop
- The proofs take a power cut to lose only messages and unfinished work, and each of a node's steps to be one atomic write. They assume that messages aren't forged or garbled.
- The rules about the cluster say what can't happen, so a cluster that did nothing would keep them.
- An order that was on its way before a rejection or a retirement may still arrive, even more than once.
- It's only tested that no node is retired unless someone asks for it.
- The planner is given the data's format, and the releases between the last good release and the target that aren't rejected. Choosing those, and then following the route, are only tested.
- The proofs take each order's word for whether an install is on trial, and the simulation's for the result. That a soak turns trials on, which installs get one, and when and how it ends, are only tested.
- They end at the answer to a rollback or a retirement, and at the column's release. Wording and printing those are only tested.
- They don't rule out a panic. It's checked at run time that some release that isn't rejected reads all the data, that each shard starts on a node that can read it, that the last good release can be rolled back to, and that indexes and sums are in range.

## What's only tested
`stet test --scripts` runs the tests, which check these things too.

- The upgrade finishes, and a rollback is answered and carried out. The tests cut the power to each node at each of an upgrade's first 90 ticks, ask for a rollback at each tick, and run generated release lists, with short and long routes, under generated faults.
- A cluster with bad releases ends on one that isn't rejected, by the best route that's left or by giving up. The tests cut each node's power, and ask for rollbacks, at each of the 110 ticks around a failure, and run generated soaks and defects under generated faults.
- Nodes that passed a release get their data off it once it's rejected, even while the node that failed it is off, and a move onto it is canceled.
- The next install waits for a trial, a failed node installs first, and a rollback ends a trial.
- The other nodes go on installing when one dies, at each of the first 70 ticks.
- The upgrade or a rollback finishes without a retired node, and a stalled run never names one. The tests ask for a retirement at each tick of an upgrade, retire a node that died at each of the first 130 ticks, and run generated retirements among trials, rollbacks and faults. The simulation drops the orders that were on their way to a retired node, which the proofs don't rely on.
- The printed log is true. A separate model reads each line of those runs, checks it against the rules, and fails on a line that it doesn't know (src/audit.tests). It can't see messages, so it takes the lines about lost, repeated, canceled and ignored ones on trust.
- The right one of two equally short routes wins. The tests compare the route with the best of all routes.
- The coordinator repeats orders and restarts when it should. Each rollback or retirement is requested on time, and after that tick's rejections.
- A run stalls when `--patience` says, and names the right nodes and trials. The simulated faults are the ones that were asked for.
- The release list and the options are read correctly, `--summary` and the exit codes are right, and the runs above print what's shown.

## Where things are
| In src/ | |
|-|-|
| node | The rules that each node follows |
| ledger | The coordinator's records, which orders are safe to give, and its answers to rollbacks and retirements |
| cluster | The nodes, the ledger and the messages between them, with the claims about the whole |
| route, schedule, retries, coordinator | Which releases to stop at, which order to give next, and when to repeat it |
| network, power, machine, trials, simulation | The simulated world |
| releases, options, events, main | The input, the command line and the log |

A module's claims are in its own file, and its tests are beside it. helpers.tests has what the tests share, and test/run.sh runs the built program on large inputs. NOTES.md has the finer rules.

The spec functions, audit.tests, `all_routes` and `fewest_stops` look like copies of the code that they check. Keep them apart from it, so that one slip can't change both.
