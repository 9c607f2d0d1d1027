# Notes

## Open questions about the spec
None.

## Rules that must always hold
These hold whichever messages are lost, late or repeated, whenever the power fails, and whoever is retired.

1. A shard never lands on a node that can't read it, or that has failed its trial or has yet to pass it.
2. A new format is written only after every member, including any that was offline, has passed any trial at that stop and confirmed support.
3. A rollback that would strand data is refused, with exactly those shards named.
4. No shard is ever lost.
5. A node's shards are moved off it before it changes release.
6. Once the faults stop, the cluster ends, with nobody's help, on one release that isn't rejected and reads all the data.
7. The log tells the truth about the oldest release that a rollback can reach, which is never a rejected one.
8. A shard's format only goes up. A rollback never converts data back.
9. Once a release is rejected, no new install of it is ordered, and no new move onto it from a release that isn't.
10. A retired node stays retired, and is never given a new order or waited for.
11. With a soak, no rollback takes a member forward to a release unless some member runs it, having passed its trial or needed none. That goes by the members' last reports when the rollback is answered.

## Other rules
These are the ones that neither SPEC.md nor README.md gives.

### Input
- A release has to read each format that it writes. Its name may have letters, digits and `. - _ +`.
- An empty name in an option, or an empty value where a name is due, gets `a node's name is missing` or `a release's name is missing`, whatever else is wrong with that option.
- A cluster has at least two nodes and one shard. No size is refused for being slow, and ten seconds for 10,000 shards is quick enough.

### Upgrades
- The data starts in the newest format that the oldest node's release writes, dealt out to the nodes that can read it. So one old node takes the whole cluster back, as with `--from 5.0 --node n3=1.0`. No clients write to it, so only a conversion writes a new format.
- Of equally short routes, the one with the later release wins, and then the one with the older format. The first stop at which they differ decides.
- Every member runs each stop's release, so one that starts on a later release steps back to it. It goes last, unless the others have nowhere else to put their shards. The others don't wait for an offline node to install, as long as a peer can take their shards.
- A confirmation counts once the coordinator has heard of it, and still does if the node goes offline afterward. If the report is lost, the log may say that the format is held back for a node that has already confirmed it.
- A step or a trial that a power cut interrupts starts again from its beginning, a trial as soon as the power is back. A trial's result survives a power cut.
- The coordinator restarts when its node loses power or installs a release. It keeps its records, but forgets how long it has waited and who was silent, so the log may report the same silence again. If that happens very often, as with `--power-cuts 100`, it may take longer than `--patience` to work around an offline node.
- The coordinator's orders to its own node cross the same network as the rest, and can be lost too.
- At the end, the shards are spread until no member has two more than another.

### Requests
- A rollback or a retirement is requested at its tick, or when the coordinator's node next has power. Rollbacks with no tick are requested one at a time, whenever the cluster is done, even if another is set for a later tick.
- Within a tick, a rejection comes first, with its new route or its giving up. Retirements are answered next, in the order given, and then rollbacks, even one that was already waiting. `== next stop` comes last.

### Rollbacks
- A rollback may go straight to any listed release that reads every shard, even one that the cluster never ran. Within rule 11, it may move some nodes forward, even past the target, as with `--to 1.1 --node n3=5.0 --rollback 2.1@0`.
- It's refused for the first of these that applies: its release is too new, would strand data, is rejected, or would break rule 11. Giving up is never refused.
- Its answer waits, even for an offline node, to learn of an install that decides whether its release is too new, and then of each conversion that's under way. Just before rule 11 is judged, it also waits for any trial of its release that a member may have begun. No new work starts in the meantime.
- An accepted rollback stops every trial's clock at once, so none has a result, and the coordinator then tells each node. Such a node takes no shard until it has installed again, and goes first.

### Trials and rejections
- The last good release needs no trial. A stop is complete only when all its trials are passed.
- A trial fails at the earliest tick that `--bad` gives for its node and release, even if that's the soak's last. A failed node still obeys orders, apart from those to take a shard or confirm a format.
- The next install, and the moves that lead to it, wait for a trial's result, even if its release has been rejected since, and for a failed node's install. They wait for neither if that node goes silent.
- The coordinator keeps asking a node on trial for a report, so a trial alone never makes it silent. The log leaves out those reports until there's a result.
- If a node goes silent over an order to install on trial, the order is canceled, so that it isn't repeated during another node's trial.
- A release is rejected, once, when the coordinator hears that a member has failed its trial. The orders that are out are canceled. The new route starts from the format that the data is in, and leaves out every rejected release.
- A shard that's leaving a rejected release waits for a busy peer on a good one, and doesn't go to another on a rejected one instead. A node whose shards could only go to a rejected release waits while that peer is emptied onto it.
- A failure that's heard of after a rollback was accepted still rejects its release, but there's no new route. Even then, a move is canceled once the reports show that it would break rule 9.

### Retirements
- A retirement is answered at once, and a refused one isn't tried again. Asking for a node that's already retired logs the request and the retirement again.
- A retired node's install or trial never finishes, and only its power cuts are still logged. Its late reports are ignored, so a failure that hadn't been heard of rejects nothing and gives no warning.
- A retirement changes neither the route nor the last good release, even if only that node ran it. After the cluster is done, it logs no new `== done` line.

### Stalled runs
- `--patience` is counted from the last step that changed a disk, such as a trial's result, or from the last outage's end or request for a rollback or a retirement if that's later. A retired node's outage counts too.
- A stalled run names the nodes that it's waiting for: each that has an order to answer, a trial to finish or a shard to send, and the coordinator's node if it's off. If any of those is off for good, it names only the ones that are.
- Its message then says `power cuts keep restarting the trial on` each of the named nodes that isn't off for good, and has lost power during a trial that's still open. One cut is enough, even if it isn't over or comes from `--offline`. A trial that a rollback has ended doesn't count.
