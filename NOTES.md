# Notes

## Open questions about the spec
- **May a rollback convert data back?** Taken as no. The spec speaks of rollback becoming impossible, so a rollback only changes releases, and formats only go up.
- **What if a member never comes back?** The spec wants every member's confirmation, so the cluster waits for it. Nothing evicts a member.
- **Who gives the orders?** The first node also runs a coordinator, which keeps its records on disk. There's no election, so the upgrade pauses while that node is off.
- **May a rollback move some nodes forward?** Taken as yes, if one node already runs that release or a later one. So `--to 1.1 --node n3=5.0 --rollback 2.1@0` takes two nodes from 1.0 to 2.1, which is past the target. It could instead be refused unless every node has reached the release.
- **Should one old node take the whole cluster back?** Taken as yes. With `--from 5.0 --node n3=1.0`, the data starts in format 1 on n3, and the others step back to 2.1. The data could instead start in the format of `--from`, with only n3 catching up.
- **How large a run has to be quick?** The spec gives no sizes, so no limit is set, and README.md gives the costs. At that rate, 100,000 shards or a rollback at tick 10,000,000,000 would take about a quarter of an hour.

## Rules that must always hold
1. A shard never lands on a node that can't read it.
2. A new format is written only after every member, including any that was offline, confirms support.
3. A rollback that would strand data is refused, with exactly those shards named.
4. No shard is ever lost, whichever messages are lost, late or repeated, and whenever the power fails.
5. A node's shards are moved off it before it changes release.
6. Once the faults stop, the upgrade finishes with nobody's help.
7. The log tells the truth about the oldest release that a rollback can reach.
8. A shard's format only goes up.

## Other rules
- A release has to read each format that it writes. Its name may have letters, digits and `. - _ +`.
- A cluster has at least two nodes and one shard. Each shard has one copy except during a move, and no clients write to it, so only a conversion writes a new format.
- The data starts in the newest format that the oldest node's release writes, dealt out to the nodes that can read it.
- Of equally short routes, the one with the later release wins, and then the one with the older format. The first stop at which they differ decides.
- At the target, the data is converted to the newest format that the target writes, unless it's already in a newer one.
- Every node runs each stop's release, so one that starts on a later release steps back to it. It goes last, unless the others have nowhere else to put their shards.
- The other nodes go on installing while one is offline, as long as a peer can take their shards.
- A confirmation counts once the coordinator has heard of it, and still does if the node goes offline afterward. If the report is lost, the log may say that the format is held back for a node that has already confirmed it.
- A step that a power cut interrupts starts again from its beginning.
- At the end, the shards are spread until no node has two more than another.
- A rollback is requested at its tick, or when the coordinator's node next has power. Those with no tick are requested one at a time, whenever the cluster is done, even if another is set for a later tick.
- A rollback may go straight to any listed release that reads every shard, even one that the cluster never ran. It's refused if that release is newer than what any node runs, and then no shards are named.
- A rollback's answer waits until each conversion that's under way is known to have happened or not, so it may wait for an offline node. It waits for an install too, if that decides whether its release is newer than what any node runs. No new work starts in the meantime.
- An accepted rollback ends the upgrade. After a refused one, the upgrade goes on.
- `--patience` is counted from the last step that changed a disk, or from the last outage's end or request for a rollback if that's later. Every tick up to then is simulated.
- A run that stops for lack of progress names the nodes that it's waiting for: each that has an order to answer or a shard to send, and the coordinator's node if it's off. If any of those is off for good, it names only the ones that are.
- The coordinator restarts when its node loses power or installs a release. It then forgets how long it has waited and who was silent, so the log may report the same silence again. If its power fails very often, as with `--power-cuts 100`, it may take longer than `--patience` to work around an offline node.
- The coordinator's orders to its own node cross the same network as the rest, and can be lost too.
