# upgrader

Simulates an appliance cluster that upgrades itself, with nobody to help, through as few intermediate releases as it can. At each stop the nodes take turns to hand their shards to peers that can read them, and install the release. Then every member confirms the new format, and the shards are converted. The network may lose, delay and repeat messages, and any node may lose power. With `--soak`, each node tries a release before it's trusted with data, and the cluster goes around a release that fails. With `--retire`, it stops waiting for a node that isn't coming back.

## Running it
Build it with `stet build`, which writes tmp/main. Its input is a release list, oldest first, such as examples/releases.txt. Formats are whole numbers, and a higher one is newer. A line ends at LF, CRLF or a lone CR.

    1.0  reads 1      writes 1
    2.0  reads 1 2    writes 1 2   # a comment
    3.0  reads 2 3    writes 2 3

Each line of the log has the tick, the oldest release that a rollback can still reach, and the step.

    $ tmp/main examples/releases.txt --to 2.1 --nodes 2 --shards 2 --rollback 1.0@48
    ...
      tick  rollback  step
         0  1.0       == next stop: 2.1, with format 2
         3  1.0       n2 takes s1 from n1, in format 1
         7  1.0       n1 drops its spare copy of s1
        16  1.0       n1 installs 2.1
    ...
        41  1.0       == every member has confirmed format 2, so it may be written
        46  2.0       n1 converts s2 to format 2
        46  2.0       == point of no return: nothing before 2.0 can read all the data now
        48  2.0       == a rollback to 1.0 is requested
    ...
        51  2.0       == rollback to 1.0 refused: it would strand s2
    ...
        65  2.0       == done: every node runs 2.1

**A conversion that's already ordered can defeat a rollback that the column still offers.** With `--rollback 1.0@75`, the request's own line shows 1.0. Conversions that were under way then finish, and the rollback is refused.

Here are some more to try. `--help` lists every option, and the same options always give the same log.

    tmp/main examples/releases.txt --loss 20 --duplicates 20 --power-cuts 5 --seed 7
    tmp/main examples/releases.txt --offline n3@0-400   # format 2 waits for n3
    tmp/main examples/releases.txt --node n3=4.0        # n3 can't read the data at first
    tmp/main examples/releases.txt --rollback 1.0@60    # in time, so it goes through

### Trials
`--soak TICKS` puts a node on trial when it installs a stop's release. It takes no shard, and the next install waits, until it has run that release for that many ticks in a row. `--bad 3.1@40` makes every trial of 3.1 fail at its 40th tick, and `--bad n2=3.1@40` only n2's. `--summary` prints just the route and the `==` lines.

    $ tmp/main examples/releases.txt --summary --soak 50 --bad 3.1@40
    route: 2.1 -> 3.1 -> 5.0
    ...
    == next stop: 3.1, with format 3
    == 3.1 is rejected
    == new route: 3.0 -> 5.0
    ...
    == done: every node runs 5.0

If no route is left, the cluster gives up, and rolls back to the *last good release*: the last stop that it completed, or else the oldest release that a node started on. The rollback column ignores rejected releases.

No move is ordered from a good release to a rejected one, even if the node there passed its own trial. A shard goes between two nodes on rejected releases only when no answering member has a better place for it.

With a soak, a rollback that would move any member forward is refused, with `no member has passed its trial`, unless some member runs that release, having passed its trial or needed none. That goes by the members' last reports, so an install that's under way doesn't count.

A power cut restarts a trial, so a long soak may never end. `--soak 3000 --power-cuts 1` stops with `still waiting for n1, and power cuts keep restarting the trial on n1`.

**A new route never stops at the last good release itself.** If that release also writes a newer format than the data is in, converting there might reach the target. The cluster doesn't try that, so it may take a longer route, or give up.

**A soak that's shorter than the fault misses it.** With `--soak 39 --bad 3.1@40`, every node passes, and 3.1 gets all the data and converts it. Nor is a fault caught where there's no trial: with the default soak of 0, on a node that starts on the release, or in a rollback.

### Retiring a node
`--retire n3@500` asks, at tick 500, to strike n3 off for good. It then gets no more orders and nothing waits for it, even if its power comes back.

    $ tmp/main examples/releases.txt --summary --to 2.1 --shards 2 --offline n3@0 --retire n3@1000
    ...
    == format 2 is held back until n3 confirms it
    == retiring n3 is requested
    == n3 is retired
    ...
    == done: every member runs 2.1

A request is refused for the first of these reasons that applies, and the run goes on: `it runs the coordinator`, `a cluster needs two members`, or `it still holds s3 s6`.

**A node that holds shards can't be retired,** dead or alive, since each shard has only one copy. So with the default six shards, `--offline n3@0 --retire n3@1000` is refused, and the cluster goes on waiting for n3.

**A spare copy never takes over from a dead node's.** Once the coordinator hears that a shard has moved, the old copy is dropped, even if the new holder has died since. The shard is then out of reach until that node comes back.

### Exit codes and costs
| Exit code | Meaning |
|-|-|
| 0 | The upgrade finished, by any route, or the rollback that replaced it |
| 1 | No route leads to the target, or the cluster was still waiting after `--patience` ticks, plus the soak, with no progress |
| 2 | The release list or an option is wrong |
| 3 | The cluster finished, but it refused a rollback or a retirement |
| 4 | The cluster gave up and rolled back, whether or not it also refused a request |
| 101 | The log couldn't be written, or the program has a bug |
| 102 | Memory ran out, as it does for billions of nodes or shards |

Large runs cost more than their size suggests. These were measured on the example list, apart from the long route.
- Time grows with the square of the number of shards or of nodes. 10,000 shards take 7 to 9 seconds and 20,000 about 35, and 2,000 nodes take 4.
- Memory grows with the square of the route's length. A route with 2,000 stops takes under a second, and 330 MB.
- Ticks in which nothing happens are simulated too, so waiting for a rollback at tick 100,000,000 takes about 9 seconds. A soak of 1,000,000 takes 2 seconds for the example's nine trials.

## What's proved
The rules about shards, trials, rollbacks and retirements hold for any number of nodes and shards, whatever orders the coordinator chooses, and however messages are lost, delayed or repeated (src/node.stet, src/cluster.stet). Those about routes and the log hold for any release list (src/route.stet, src/simulation.stet).

A *member* is a node that hasn't been retired, even if it's offline. A shard *belongs* to one node, until the coordinator hears that it has reached another. Any other copy is a *spare*.

**Shards**
- A node can read every shard that it holds.
- A shard is written in a new format only while every member has confirmed that format, runs a release that reads it, and has passed any trial of that release.
- No shard is lost: it's always on some member's disk. That member may be dead, though, and then the shard is out of reach.
- A shard's format only goes up, and no spare is in a newer format than the shard.
- A node changes release only while it holds no shards.

**Trials**
- A node that has failed its trial, or has yet to pass it, holds no shard and makes no new confirmation. That lasts until it passes a trial, or installs a release without one.
- A release is rejected only when some node has really failed its trial, and then it stays rejected. A member's failure stays on its disk until its release is rejected. A retired node's failure may never be heard of.
- Once a release is rejected, no new order to install it is sent.
- No new order is sent that would move a shard from a node whose release isn't rejected to one whose release is.
- When a node is being emptied, a peer on a rejected release is chosen only if none of the answering members on other releases can take the shard, by their last reports. Working out who is answering, and acting on the choice, are only tested.

**Rollbacks**
- A rollback that's refused for stranding data names exactly the shards that its release can't read. One that's accepted strands nothing, then or later.
- A rollback is refused as "newer than what any node runs" exactly when, at the time of the answer, every member runs an older release.
- A rollback is refused for a failed trial only if its release is rejected and would strand nothing.
- With trials, a rollback is accepted only if the members' last reports show that none is on an older release, or that one runs its release, having passed its trial or needed none. Unless an install is under way, the disks show the same at that moment.
- A rollback is refused because "no member has passed its trial" only if there are trials, those reports show neither, and its release would strand nothing and isn't too new, rejected or on trial.
- An answer is put off only while the coordinator is waiting to hear from a member about a conversion, an install, or a trial of the rollback's release.
- While a rollback is in force, its release isn't rejected, and no member is on trial with it or has failed it. It may still be a release that no node has passed, as when they all step back to it.

**Retirements**
- A retired node stays retired, and has no order left to answer. It's sent no new order, and no new request for a shard.
- A request to retire a member is granted exactly when it doesn't run the coordinator, at least two members would be left, and no shard belongs to it. Asking again for a retired node is always granted.
- A refusal gives the first of those reasons that applies, and changes nothing in the cluster. If it names shards, they're exactly those that belong to the node.

**Routes and the log**
- A route takes releases in the list's order, and its last stop is the target. Each stop reads the data that it's given, and writes any format that it converts to. The data ends in the target's newest format, unless it's already in a newer one.
- Among the releases that the planner is given, no such route has fewer stops, and "no route" means that there's none. A route through other releases may exist.
- The release for the log's rollback column is always the first in the list that isn't rejected and reads every shard as it is on disk. A node's step is logged with the column as it stands after that step.

### Where the proofs stop
- They take a power cut to lose only messages and unfinished work, and each of a node's steps to be one atomic write. They assume that messages aren't forged or garbled.
- The rules about the cluster say what can't happen, so a cluster that did nothing would keep them.
- An order that was on its way before a rejection or a retirement may still arrive, even more than once.
- That a node is retired only when someone asks for it is only tested.
- The planner is given the data's format, and the releases between the last good release and the target that aren't rejected. Choosing those, and then following the route, are only tested.
- They take each order's word for whether an install is on trial, and the simulation's for the result. That a soak turns trials on, which installs get one, and when and how it ends, are only tested.
- They end at the answer to a rollback or a retirement, and at the column's release. Wording and printing those are only tested.
- They don't rule out a panic. It's checked at run time that some release that isn't rejected reads all the data, that each shard starts on a node that can read it, that the last good release can be rolled back to, and that indexes and sums are in range.

## What's only tested
- That the upgrade finishes, and that a rollback is answered and carried out. The tests cut the power to each node at each of an upgrade's first 90 ticks, ask for a rollback at each tick, and run generated release lists, with short and long routes, under generated faults.
- That a cluster with bad releases ends on one that isn't rejected, by the best route that's left or by giving up. The tests cut each node's power, and ask for rollbacks, at each of the 110 ticks around a failure, and run generated soaks and bad releases under generated faults.
- That nodes that passed a release get their data off it once it's rejected, even while the node that failed it is off, and that a move onto it is canceled.
- That the next install waits for a trial, that a failed node installs first, and that a rollback ends a trial.
- That the other nodes go on installing when one goes for good, at each of the first 70 ticks.
- That the upgrade or a rollback finishes without a retired node, and that a stalled run never names one. The tests ask for a retirement at each tick of an upgrade, retire a node that died at each of the first 130 ticks, and run generated retirements among trials, rollbacks and faults. The simulation drops the orders that were on their way to a retired node, which the proofs don't rely on.
- That the printed log is true. A separate model reads each line of those runs, checks it against the rules, and fails on a line that it doesn't know (src/audit.tests). It can't see messages, so it takes the lines about lost, repeated, canceled and ignored ones on trust.
- Which of two equally short routes wins, by comparing the route with the best of all routes.
- The coordinator's retries and restarts, when each rollback or retirement is requested, that a tick's rejections come before its requests, `--patience`, which nodes and trials a stalled run names, and that the simulated faults are the ones asked for.
- Reading the release list and the options, `--summary`, and the exit codes.

## Where things are
| In src/ | |
|-|-|
| node | The rules that each node follows |
| ledger | The coordinator's records, which orders are safe to give, and who may be retired |
| cluster | The nodes, the ledger and the messages between them, with the claims about the whole |
| route, schedule, retries, coordinator | Which releases to stop at, which order to give next, and when to repeat it |
| network, power, machine, trials, simulation | The simulated world |
| releases, options, events, main | The input, the command line and the log |
