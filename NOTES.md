# Notes

## Open questions about the spec
None.

## Rules that must always hold
1. A shard never lands on a node that can't read it.
2. A new format is written only after every member, including any that was offline, confirms support.
3. A rollback that would strand data is refused, with exactly those shards named.
4. No shard is ever lost, whichever messages are lost, late or repeated, whenever the power fails, and whoever is retired.
5. A node's shards are moved off it before it changes release.
6. Once the faults stop, the cluster ends, with nobody's help, on one release that isn't rejected and reads all the data.
7. The log tells the truth about the oldest release that a rollback can reach, which is never a rejected one.
8. A shard's format only goes up. A rollback never converts data back.
9. No shard lands on a node that has failed its trial or has yet to pass it, and a stop's format isn't written until every member's trial there is passed.
10. Once a release is rejected, no new install of it is ordered, whichever messages are lost and whenever the power fails.
11. A retired node stays retired, and is never given a new order or waited for, whichever messages are lost and whenever the power fails.
12. With a soak, no rollback takes a member forward to a release unless some member runs it, having passed its trial or needed none. That goes by the members' last reports when the rollback is answered.
13. No new move is ordered from a release that isn't rejected to one that is, whichever messages are lost and whenever the power fails.

## Other rules
- A release has to read each format that it writes. Its name may have letters, digits and `. - _ +`.
- An empty name in an option gets `a node's name is missing` or `a release's name is missing`, whatever else is wrong with that option, and even if its whole value is empty.
- A cluster has at least two nodes and one shard. Each shard has one copy except during a move, and no clients write to it, so only a conversion writes a new format.
- A spare copy never takes over from a dead node's. It's dropped even if the node that the shard moved to has died since.
- The first node also runs the coordinator, which keeps its records on disk. There's no election, so the upgrade pauses while that node is off.
- A missing member is waited for, however long it takes, unless it's retired.
- Ten seconds for 10,000 shards is quick enough. No size is refused for being slow.
- The data starts in the newest format that the oldest node's release writes, dealt out to the nodes that can read it. So one old node takes the whole cluster back, as with `--from 5.0 --node n3=1.0`.
- Of equally short routes, the one with the later release wins, and then the one with the older format. The first stop at which they differ decides.
- At the target, the data is converted to the newest format that the target writes, unless it's already in a newer one.
- Every node runs each stop's release, so one that starts on a later release steps back to it. It goes last, unless the others have nowhere else to put their shards.
- The other nodes go on installing while one is offline, as long as a peer can take their shards.
- A confirmation counts once the coordinator has heard of it, and still does if the node goes offline afterward. If the report is lost, the log may say that the format is held back for a node that has already confirmed it.
- A step that a power cut interrupts starts again from its beginning.
- At the end, the shards are spread until no node has two more than another.
- A rollback is requested at its tick, or when the coordinator's node next has power. Those with no tick are requested one at a time, whenever the cluster is done, even if another is set for a later tick.
- A rollback may go straight to any listed release that reads every shard, even one that the cluster never ran. It's refused if that release is newer than what any node runs, and then no shards are named. Within rule 12, it may move some nodes forward, even past the target, as with `--to 1.1 --node n3=5.0 --rollback 2.1@0`.
- A rollback's answer waits until each conversion that's under way is known to have happened or not, so it may wait for an offline node. It waits for an install too, if that decides whether its release is newer than what any node runs. No new work starts in the meantime.
- The rollback column goes by what's on the disks, so a conversion that's already ordered can defeat a rollback that it still offers.
- An accepted rollback ends the upgrade. After a refused one, the upgrade goes on.
- `--patience`, with the soak added, is counted from the last step that changed a disk, such as a trial's result, or from the last outage's end or request for a rollback or a retirement if that's later. A retired node's outage counts too. Every tick up to then is simulated.
- A run that stops for lack of progress names the nodes that it's waiting for: each that has an order to answer, a trial to finish or a shard to send, and the coordinator's node if it's off. If any of those is off for good, it names only the ones that are.
- Its message then says `power cuts keep restarting the trial on` each of the named nodes that isn't off for good, and has lost power during a trial that's still unfinished. One cut is enough, even if it isn't over or comes from `--offline`. A trial that a rollback has ended doesn't count.
- The coordinator restarts when its node loses power or installs a release. It then forgets how long it has waited and who was silent, so the log may report the same silence again. If its power fails very often, as with `--power-cuts 100`, it may take longer than `--patience` to work around an offline node.
- The coordinator's orders to its own node cross the same network as the rest, and can be lost too.

### Trials
- With `--soak`, a node goes on trial when it installs a stop's release, unless that's the last good release. A node that already runs the release has no trial, and a rollback starts none.
- The last good release is the last completed stop's, or at first the oldest that any node starts on. A stop is complete only when all its trials are passed.
- A trial's ticks are counted from the install, or from when the power last came back. It fails at the earliest tick that `--bad` gives for its node and release, even if that's the soak's last, and otherwise passes at the soak's end. A result survives a power cut.
- Until it passes, a node takes no shard and confirms no format. A failed node still obeys other orders.
- The next install, and the moves that lead to it, wait for a trial's result unless the node on trial goes silent. That holds even if the release has been rejected in the meantime.
- The coordinator keeps asking a node on trial for a report, so a trial alone never makes it silent. The log leaves out those reports until there's a result.
- If a node goes silent over an order to install on trial, the order is canceled, so that it isn't repeated during another node's trial.

### Going around a bad release
- A release is rejected, once, when the coordinator hears that a node has failed its trial. The orders that are out are canceled. An install that was already on its way may still happen.
- A rejection, with its new route or its giving up, comes before that tick's requests to retire or roll back. `== next stop` comes after them.
- A move that was already ordered is canceled once the reports show that it would break rule 13, even during a rollback. It may still land.
- A shard goes between two nodes on rejected releases only if no answering member on another release can take it. One that's only busy is waited for. A node whose shards could only go to a rejected release waits while that peer is emptied onto it.
- The new route starts after the last good release, from the format that the data is in, and leaves out every rejected release. It never stops at the last good release itself. A failed node installs first, unless it's silent.
- With no route left, the cluster rolls back to the last good release at once, ahead of any rollback that's waiting for an answer. If that run finishes, it exits with 4, whatever rollbacks are accepted or refused.
- A rollback to a release that's on trial, or that a node may have installed on trial, waits for the result, even from an offline node. One to a rejected release doesn't wait. It's refused for failing its trial, unless it's too new or would strand data.
- A rollback that would break rule 12 is refused with `no member has passed its trial`. That's judged after every other refusal and wait, and waits for nothing more. Giving up never moves a member forward, so it's never refused.
- An accepted rollback stops every trial's clock at once, so none has a result, and the coordinator then tells each node. Such a node takes no shard until it has installed again, and goes first.
- A failure that came before a rollback was accepted, and is heard of after, still rejects its release. There's no new route then, since the upgrade is over.

### Retiring a node
- A retirement is requested at its tick, or when the coordinator's node next has power. It's answered at once, ahead of any rollback that's waiting or is requested at the same tick. Those for the same tick go in the order given.
- Asking for a node that's already retired logs the request and the retirement again, however few members are left.
- Otherwise it's refused if the node runs the coordinator, then if it would leave fewer than two members, and then if the node still holds shards. A refused request isn't tried again.
- A node that holds shards can't be retired, dead or alive. The request doesn't empty it, and its shards can't be given up, so a node that died holding data blocks the upgrade for good.
- A shard counts as its old node's until the coordinator hears that the new one has it. So a spare copy doesn't stop a retirement, and nor does a shard that's on its way to the node.
- The simulation cuts a retired node off at once. Orders that were on their way to it are dropped, and its install or trial never finishes. Only its power cuts are still logged.
- The coordinator ignores a retired node's late reports. A failure that it hadn't heard of rejects nothing and gives no warning, but a release that was rejected stays so.
- Only members count when a rollback is judged newer than what any node runs. A retirement changes neither the route nor the last good release, even if only that node ran it.
- Retiring a node after the cluster is done logs no new `== done` line.
