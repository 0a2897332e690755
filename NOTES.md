# Notes

## Open questions
- **Who confirms a version?** The spec doesn't say. Here a version is confirmed once its translator has returned it and the server has saved it, and an original once it's submitted. There's no review step, since a requester often can't read the intermediate language. A mistake is put right by a correction.
- **Is a lost connection leaving?** Here it isn't, because a translation takes hours and a task is held until its text is returned. A translator leaves by saying so, or when the operator withdraws their token. So the tasks of someone who vanishes stay held until the operator does that.
- **What does daily capacity count?** Here it's tasks delivered in one UTC day, whatever their length.
- **Is a translator who is full for today "available"?** Here they are, so the task waits for tomorrow, and doesn't go through one more language.
- **Does a correction requeue an intermediate version that no target needs any more?** Here it does, since the spec says "exactly the translations derived from it", and the requester may have been using that version. It costs a translator a task, unless the next replan drops it first. The document is finished without it.
- **May others learn this much?** Document numbers show how many documents others have submitted, and a translator sees their version's route and the languages that their correction requeues. Here those count as outside rule 7, since hiding them would change the protocol. README.md has the full list.
- **Should a version be translated again to open a route?** Here it isn't, since a document has one version of each language. So if a held or finished version is too far from the original, a target stays unrouted, even though a shorter way to that language has since appeared. Submitting the text again plans it afresh.
- **How hard should the planner try to share?** Here it chooses one stage at a time, from the furthest targets back. So it can plan `en>de>ga` and `en>fr>es>mt`, where `en>de>it>mt` would save a translation. Finding the fewest is the set cover problem.
- **When does a translator's say in their version end?** Here it lasts while they handle its pair, even at a capacity of 0 or after leaving and coming back. So they can read and overwrite the requester's correction, and each of their corrections costs colleagues new tasks. It could end once the requester has corrected that version.
- **What becomes of a requester's documents when their token is withdrawn?** Here they stay and are still translated, and nobody can read or delete them until that name has a token again. They could be paused or deleted.
- **How much of the service may one caller use?** The spec gives no sizes, so the limits are in README.md, and they rely on callers being reasonable:
  - One requester can fill the memory within their quota, which stops everybody's submissions and replanning. A quota on targets would prevent that.
  - One translator can take up all 200 languages, so that nobody can add one, even by ending a pause.
  - A translator who keeps registering new detours can add any number of intermediates to a document. Deleting one that had 400 of 1 MiB held up all writes for 19 s.
  - An account that's shared by a pool of workers may want more than 100 connections.

## Rules that must always hold
1. No version passes through more intermediate languages than I allowed.
2. I'm only given a task in a pair that I handle, and only after its source is confirmed.
3. Correcting a version requeues exactly the translations derived from it, so nothing made from an outdated text counts as finished.
4. The route reported for a finished version is the one that its text really took.
5. No work is lost. A task stays with one translator until they return it, leave or its source is corrected, and replanning or a crash never undoes a confirmed version.
6. I'm never given more tasks in a day than my capacity.
7. Nobody sees or changes my document, except translators, for the part that they were given.

## Other rules
- A target takes the fewest intermediates that it can, even if a longer route would share more. At each stage, targets and versions that are already started come first as sources, then the languages that serve the most of the next stage, and then greater capacity. No intermediate is planned if the others at its stage could do its work.
- A target that has no route is accepted, and gets one when a suitable translator registers.
- Joining, or changing a registration, replans the work that nobody has started, as leaving does. In a queue of over 100 unfinished documents, that goes on in the background, so a status may briefly show the old plan.
- An intermediate version that a new plan does without is dropped if it's waiting, even after a correction has requeued it, and is kept if it's held or finished. A document is finished when its targets are.
- A task isn't reserved for anyone. The oldest document goes first, and within it the version that the most others wait for.
- A capacity of 0 is a pause: the translator keeps what they hold, and no route is planned through them. Dropping a pair gives up its tasks.
- A task counts toward capacity when it's delivered, even if it's later withdrawn. Leaving and registering again doesn't reset the count.
- A translator isn't told when a task is withdrawn by a correction or a deletion. It's gone from `held`, and returning it gets `not_held`.
- Returning the same text again gets `confirmed`, until that version is corrected or requeued. Then it gets `not_held`.
- A withdrawn token takes effect when the server restarts.
- A requester can read and correct every finished version of their document, including the original. A translator can read the source of a task that they hold, and can read and correct their own version while they still handle its pair.
- A correction with the same text changes nothing.
- Requeued versions keep their routes, and can go to any translator of the pair. But if a route has lost its translator, or a target that had no route can now have one, the document's unstarted work is replanned.
- A wait for a task ends early, with `no_task`, if the client sends another request. If the client closes its sending side, the wait ends with no reply.
- A deleted or replaced text can stay in the data folder's files for up to a day.
