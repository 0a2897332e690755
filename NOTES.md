# Notes

## Open questions
None.

## Rules that must always hold
1. No version passes through more intermediate languages than I allowed, which is my document's present limit.
2. I'm only given a task in a pair that I handle, and only after its source is confirmed.
3. Correcting a version requeues exactly the translations derived from it, so nothing made from an outdated text counts as finished.
4. The route reported for a finished version is the one that its text really took.
5. No work is lost. A task stays with one translator until they return it, decline it or leave, it's recalled or taken over, or its source is corrected, and replanning or a crash never undoes a confirmed version.
6. I'm never given more tasks in a day than my capacity.
7. Nobody sees or changes my document, except translators, for the part that they were given. What README.md lists under "What others can learn" is outside this rule.
8. Other people's plans never stop me from returning a task that I hold, from leaving, or from dropping a pair.
9. No submission takes a requester over the quota of targets, even when several arrive at once.
10. No translator overwrites my correction. It stands until I change it, or a version that it's derived from is corrected.
11. A translator who is excluded from a version of my document is never given it, until I readmit them.
12. A task has one holder at a time, and only the holder's text is confirmed, even when a return races with a recall or a takeover.
13. Nobody takes over my task before it's due.
14. Only I can change my document's limit, and doing so changes no other document.
15. Once I've raised my limit, every target that can be reached within it has a route. Held and finished versions keep the routes that they have, and aren't translated again to open a shorter one.
16. Every request gets one line in return, even when memory is short or a saved text is damaged. A refused request changes nothing.
17. I'm never left waiting while there's a task that I may take.

## Other rules
These are the ones that neither SPEC.md nor README.md gives.

### Planning
- A target takes the fewest intermediates that it can, even if a longer route would share more. One that has no route is accepted, and gets one when a suitable translator registers.
- The planner shares one stage at a time, from the furthest targets back, and may not find the fewest translations. As sources, it prefers targets and versions that are already started, then the languages that serve the most of the next stage, and then greater capacity. It plans no intermediate if the others at that stage could do its work.
- Joining, leaving or changing a registration replans the work that nobody has started. With over 100 unfinished documents, or nearly full memory, that goes on in the background, so a status may briefly show the old plan.
- Declining, recalling or readmitting replans the document before the reply. If its new plan has to wait for memory, the whole queue is replanned when there's room. A takeover replans nothing.
- An intermediate version that no target needs is kept if it's held or finished, so a translator who registers detours can add any number of them. A correction requeues it like any other, and the next replan drops it if it's still waiting.
- A task takes no detour because its translators are full for today, it's overdue, or its source is damaged.

### Tasks
- A task isn't reserved for anyone. The oldest document goes first, and within it the version that the most others wait for.
- Daily capacity counts the tasks delivered in one UTC day, whatever their length and whatever becomes of them. Leaving and registering again doesn't reset the count.
- A translator isn't told when a task is withdrawn by a correction or a deletion, or is recalled or taken over. It's gone from `held`, and returning it gets `not_held`.
- Returning the same text again gets `confirmed`, until that version is corrected or requeued. Then it gets `not_held`.
- If the server's clock is set back, an overdue task that nobody has taken over can be in time again.
- A task whose source is damaged stays `ready` or `overdue` in `status`. Whoever already holds it can still return it.

### Waiting
- A task goes first to whoever has waited longest of those who may take it, though anyone who asks meanwhile can get there before them. If the clock is set forward, a wait notices within a second.
- If several of a translator's connections wait, they're given tasks one after another, in no fixed order.
- A wait ends early, with `no_task`, if the client sends another request. If the client closes its sending side, the wait ends with no reply.

### Pausing and leaving
- A capacity of 0 is a pause, and no route is planned through that translator. They keep their tasks, as they do when a connection is lost. Dropping a pair gives up its tasks, and a withdrawn token gives up all of them.
- The tasks that someone gives up are released a few at a time, before their `ok`, so others may briefly see some of them still held. If that takes over 30 s, the reply is `outcome_unknown`, and it goes on by itself. Their next registration waits for it.

### Corrections
- After the requester's correction, the version's translator gets `not_found`, or `not_yours` for a correction while they hold a task that's made from it. The route still names them. If it's translated afresh, whoever returns it can read and correct it as usual.
- A correction replans its document's unstarted work only if a route has lost its translator, or a target that had no route can now have one. Requeued versions can go to any translator of their pair.

### Documents
- A requester who is over the quota keeps their documents. Of a submission's refusals, `exists` comes first, then `too_many_documents`, then `too_many_targets`.
- A whole number that's written as `3.0` or `1e3` is `malformed`.
- An exclusion stays in `status` even if its language is no longer in the plan, or is finished.
- A deleted or replaced text can stay in the data folder's files for up to a day, or for as long as one of those files is damaged.
