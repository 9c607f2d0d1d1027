# upgrader

Simulates an appliance cluster that upgrades itself, with nobody to help, through as few intermediate releases as it can. At each stop the nodes take turns to hand their shards to peers that can read them, and install the release. Then every member confirms the new format, and the shards are converted. The network may lose, delay and repeat messages, and any node may lose power.

## Running it
Build it with `stet build`, which writes tmp/main. Its input is a release list, oldest first, such as examples/releases.txt. Formats are whole numbers, and a higher one is newer.

    1.0  reads 1      writes 1
    2.0  reads 1 2    writes 1 2   # a comment
    3.0  reads 2 3    writes 2 3

Each line of the log has the tick, the oldest release that a rollback can still reach, and the step.

    $ tmp/main examples/releases.txt --to 2.1 --nodes 2 --shards 2 --rollback 1.0@48
    ...
      tick  rollback  step
         0  1.0       == next stop: 2.1, with format 2
         3  1.0       n2 takes s1 from n1, in format 1
         7  1.0       n1 drops its spare copy of s1
        16  1.0       n1 installs 2.1
    ...
        41  1.0       == every member has confirmed format 2, so it may be written
        46  2.0       n1 converts s2 to format 2
        46  2.0       == point of no return: nothing before 2.0 can read all the data now
        48  2.0       == a rollback to 1.0 is requested
    ...
        51  2.0       == rollback to 1.0 refused: it would strand s2
    ...
        65  2.0       == done: every node runs 2.1

Here are some more to try. `--help` lists every option, and the same options always give the same log.

    tmp/main examples/releases.txt --loss 20 --duplicates 20 --power-cuts 5 --seed 7
    tmp/main examples/releases.txt --offline n3@0-400   # format 2 waits for n3
    tmp/main examples/releases.txt --node n3=4.0        # n3 can't read the data at first
    tmp/main examples/releases.txt --rollback 1.0@60    # in time, so it goes through

| Exit code | Meaning |
|-|-|
| 0 | The upgrade finished, or the rollback that replaced it |
| 1 | No route leads to the target, or the cluster was still waiting after `--patience` ticks with no progress |
| 2 | The release list or an option is wrong |
| 3 | The cluster finished, but it refused a rollback |

A route of 2,000 releases takes under a second, and 100 nodes with 10,000 shards take about 3 seconds. The time grows with the square of the number of shards.

## What's proved
These hold for any number of nodes and shards, whatever orders the coordinator chooses, and however messages are lost, delayed or repeated (src/node.stet, src/cluster.stet).
- A node can read every shard that it holds.
- A shard is written in a new format only while every member, offline or not, has confirmed that format and runs a release that reads it.
- No shard is lost: some node always has a copy that it can read.
- A node changes release only while it holds no shards.
- When a rollback is refused for stranding data, the shards that it names are exactly those that the release can't read. When one is accepted, it strands nothing, then or later.
- The search for the oldest reachable release finds the first in the list that reads every shard.

The proofs take a power cut to lose messages and unfinished work, and each of a node's steps to be one atomic write. They assume that messages aren't forged or garbled.

## What's only tested
- That the upgrade finishes, and that a rollback is answered and carried out. The tests cut the power to each node at each of an upgrade's first 90 ticks, ask for a rollback at each tick, and run generated release lists under generated faults.
- That the printed log is true, including its rollback column and the names in a refusal. A separate model reads each line of those runs, and checks it against the rules (src/audit.tests).
- That the route is a shortest one, by comparing it with a search of every route.
- Reading the release list and the options, and the exit codes.

## Where things are
| In src/ | |
|-|-|
| node | The rules that each node follows |
| ledger | The coordinator's records, and which orders are safe to give |
| cluster | The nodes, the ledger and the messages between them, with the claims about the whole |
| route, schedule, retries, coordinator | Which releases to stop at, which order to give next, and when to repeat it |
| network, power, machine, simulation | The simulated world |
| releases, options, events, main | The input, the command line and the log |
