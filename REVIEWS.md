# Reviews
The owner has answered all ten of the questions below. 4, 7, 8 and 10 were fixed, and the rest stand as built. NOTES.md and README.md have the rules.

## 2027-01-07, at e04d808
**No bug found.** The options below are for `tmp/main examples/releases.txt`.

### What was tried
- 100,000 random runs of the built program, with a separate model reading each log. They mixed release lists, starting releases, lost and repeated messages, power cuts, dead nodes, trials, bad releases, rollbacks, retirements and tiny patience. The model checked the routes, each move and conversion, trial timing, the rollback column, the answers to requests, the final listing and the exit code. None panicked, hung, lost a shard or waited for a retired node. Three with 60% loss and frequent power cuts ran out of a patience of 3,000, and finish with the default.
- Malformed `--retire` values, and release lists that were empty, cut short, repeated, linked, not UTF-8 or the program's own log. Also a BOM, CRLF, formats 0 and 4294967295, and releases named `reads`, `writes` and `n2`.
- Large runs. Four of README.md's timings were repeated, and are about right. 1,000 nodes with 10,000 shards took 18 s, and retiring 500 dead nodes of 1,000 took 15 s. The slowest was `--nodes 100 --shards 1000 --soak 86400`, at 105 s, since every tick of its 300 trials is simulated.

### For the owner to decide
README.md or NOTES.md allows each of these, but each could hurt a user. The worst come first.

1. **Most dead nodes can't be retired.** With the defaults and `--offline n3@T --retire n3@1000`, the request was refused with `it still holds` for 239 of the 331 ticks T from 0 to 330. The upgrade ends at 277, so 53 of those ticks are after it. A healthy node is refused too (`--retire n3@500`), and nothing can empty it. A dead n1 stops the upgrade for good, as does a dead node in a cluster of two. Should support be able to give up a dead node's shards, or to drain a live one? This is the open question in NOTES.md.
2. **The last copy on a live node can be dropped.** In `--to 2.1 --shards 3 --offline n2@33-500 --offline n3@38 --retire n3@400`, n3 dies just after it takes s2 from n2. At 400, retiring n3 is refused for s2, though n2 still has a good copy. n2 comes back, and drops that copy at 504. So s2 ends only on the dead node, and the run exits with 1. Should a spare copy be kept while its new holder may be gone, and be allowed to take over?
3. **Retiring a node can hide its failed trial.** `--to 2.1 --shards 2 --soak 50 --bad n3=2.1@10 --offline n3@19 --retire n3@500` logs `n3 fails its trial of 2.1`, converts the data on 2.1, and exits with 0. `--summary` shows no sign of the failure. Should retiring a node that died on trial give a warning?
4. **A rollback can put all the data on a release that no node has passed.** `--soak 50 --bad 2.1@40 --rollback 2.1@31` waits for the trial, and is refused. Add `--rollback 1.0@30`, which ends the trial, and the same request is accepted: every node ends on the bad 2.1, with exit 0. With `--soak 50 --bad 2.0@1 --bad 2.1@40 --rollback 2.0@31`, they all end on the bad 2.0, which none had run. Should a rollback that moves nodes forward need a trial?
5. **A retired node can still decide where the others end.** `--from 2.0 --to 2.1 --node n3=1.0 --shards 2 --retire n3@0 --soak 50 --bad 2.1@10` gives up and takes both members back to 1.0, though they started on 2.0 and only n3 ever ran 1.0. Should the last good release count only members?
6. **A retired node's outage still counts toward `--patience`.** `--shards 2 --retire n3@0 --offline n3@0-100000000 --offline n2@0` doesn't report the stall on n2 until n3's power is back, which took 15 s. Only the simulation waits, and not the cluster. Should that outage be left out?

## 2027-01-07, at ad67dff
**No bug found.** This review looked where the one above didn't, and its options are for the same command.

### What was tried
- The ticket's rule that nothing changes without `--retire`. In 60,000 random runs, the log, standard error and exit code matched those of a build of c8e46d2, from before the ticket.
- Changes that shouldn't matter, on 60,000 more. `--summary` gave just the full log's route and `==` lines. Shuffling or repeating a release's formats changed nothing. In the runs that finish, a refused `--retire n1@0` changed only its own lines, standard error and the exit code.
- Heavy faults, on 60,000 more: up to 13 nodes, 65% loss, every message repeated, 12 outages and six rollbacks close together, with a patience of 300,000. Each run that had a route finished, with every shard there, evenly spread, on a release that isn't rejected.
- Several dead nodes at once, some of them retired, in 34,000 runs. A stall named only dead members. Unless a rollback was waiting for its answer, the live nodes had all installed the release that was due.
- Malformed and extreme values for the other options, release names that begin with `-`, a list in reverse, a folder, a missing file and a full output device.
- Large sizes together with faults, soaks and long waits, and lists with 50,000 releases or 500 formats to a release. The slowest were 1,000 nodes and 1,000 shards with an outage for each node, at 20 s, and `--shards 10000 --loss 50`, at 13 s.

### For the owner to decide
The six questions above are still open. README.md and NOTES.md don't rule these out either, and the worst come first.

7. **Data can be moved onto a release that's already rejected.** In `--soak 50 --bad n2=2.1@10 --offline n2@110`, n1 passes 2.1, n2 fails it, and it's rejected at 106. From 157 to 167, n3's three shards are moved from the good 1.0 to n1, which still runs 2.1. n1 then has the only copy of all six until 236. Should a node on a rejected release take no more shards, even if the others then have to wait?
8. **A long soak with rare power cuts looks like a dead node.** `--soak 3000 --power-cuts 1` exits with 1 for each of the seeds 1 to 10, since every cut starts the trial again. With seed 1 it says only that it's "still waiting for n1", which is up and answering. With `--patience 1000000` it finishes at tick 146,574. Should a trial's ticks add up across power cuts, or should the message say that a trial keeps restarting?
9. **A rollback can be refused though the column offered it.** With `--rollback 1.0@75` or `@76`, the request's own line shows 1.0 in the rollback column. Conversions that were already ordered then finish, and it's refused for stranding their shards. Should the column, or README.md, warn that it's too late once a conversion is ordered?
10. **A list whose lines end in a lone CR can be read as one release.** A comment on the first release then hides all the rest. `printf '1.0 reads 1 writes 1 # first\r2.0 reads 1 2 writes 2\r' | tmp/main -` says `== done: every node runs 1.0`, and exits with 0. Such files are rare. Should they be refused?
