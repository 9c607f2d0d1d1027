# Notes

## Open questions about the spec
- **May a rollback convert data back?** Taken as no. The spec speaks of rollback becoming impossible, so a rollback only changes releases, and formats only go up.
- **What if a member never comes back?** The spec wants every member's confirmation, so the cluster waits for it. Nothing evicts a member.
- **Who gives the orders?** The first node also runs a coordinator, which keeps its records on disk. There's no election, so the upgrade pauses while that node is off.

## Rules that must always hold
1. A shard never lands on a node that can't read it.
2. A new format is written only after every member, including any that was offline, confirms support.
3. A rollback that would strand data is refused, with exactly those shards named.
4. No shard is ever lost, whichever messages are lost, late or repeated, and whenever the power fails.
5. A node's shards are moved off it before it changes release.
6. Once the faults stop, the upgrade finishes with nobody's help.
7. The log tells the truth about the oldest release that a rollback can reach.
