# Notes

## Open questions
None.

## Rules that must always hold
1. No version passes through more intermediate languages than I allowed, which is my document's present limit.
2. I'm only given a task in a pair that I handle, and only after its source is confirmed.
3. Correcting a version requeues exactly the translations derived from it, so nothing made from an outdated text counts as finished.
4. The route reported for a finished version is the one that its text really took.
5. No work is lost. A task stays with one translator until they return it, decline it or leave, it's recalled or taken over, or its source is corrected, and replanning or a crash never undoes a confirmed version.
6. I'm never given more tasks in a day than my capacity.
7. Nobody sees or changes my document, except translators, for the part that they were given.
8. Other people's plans never stop me from returning a task that I hold.
9. No submission takes a requester over the quota of targets, even when several arrive at once.
10. No translator overwrites my correction. It stands until I change it, or a version that it's derived from is corrected.
11. A translator who is excluded from a version of my document is never given it, until I readmit them.
12. A task has one holder at a time, and only the holder's text is confirmed, even when a return races with a recall or a takeover.
13. Nobody takes over my task before it's due.
14. Only I can change my document's limit, and doing so changes no other document.
15. Once I've raised my limit, every target that can be reached within it has a route.
16. Every request gets one line in return, even when memory is short or a saved text is damaged. A refused request changes nothing.
17. Other people's plans never stop me from leaving, or from dropping a pair.
18. I'm never left waiting while there's a task that I may take.

## Settled questions
- A version is confirmed once its translator has returned it and it's saved, and an original once it's submitted. There's no review step.
- A lost connection isn't leaving. Its translator keeps their tasks, whereas they lose them if the operator withdraws their token.
- Daily capacity counts the tasks delivered in one UTC day, whatever their length.
- A translator who is full for today is still available, so the task waits for tomorrow and takes no detour.
- A correction requeues even an intermediate version that no target needs any more.
- What README.md lists under "What others can learn" is outside rule 7.
- A version isn't translated again to open a route. If a held or finished one is too deep, a target stays unrouted. So in rule 15, a target is reached by way of the routes that those versions already have.
- A limit can't be lowered past a held or finished version, even one that no target needs. That gets `limit_too_low`.
- The planner shares one stage at a time, from the furthest targets back, and may not find the fewest translations.
- A withdrawn requester's documents stay and are still translated, since a token is often withdrawn only to be replaced.
- The limits of 200 languages and 100 connections stay. One translator may take up all the languages, or add any number of intermediates to a document by registering detours.
- Exclusions aren't limited in number, though mass declining on a full server could use up the room that rule 8 keeps.
- A `task_seconds` of `3.0` or `1e3` is `malformed`, as for every other whole number.

## Other rules
- A target takes the fewest intermediates that it can, even if a longer route would share more. At each stage, targets and versions that are already started come first as sources, then the languages that serve the most of the next stage, and then greater capacity. No intermediate is planned if the others at its stage could do its work.
- A target that has no route is accepted, and gets one when a suitable translator registers.
- Joining, or changing a registration, replans the work that nobody has started, as leaving does. In a queue of over 100 unfinished documents, that goes on in the background, so a status may briefly show the old plan. A smaller queue's can too, when memory is nearly full.
- An intermediate version that a new plan does without is dropped if it's waiting, even after a correction has requeued it, and is kept if it's held or finished. A document is finished when its targets are.
- A task isn't reserved for anyone. The oldest document goes first, and within it the version that the most others wait for.
- A capacity of 0 is a pause: the translator keeps what they hold, and no route is planned through them. Dropping a pair gives up its tasks.
- The tasks that someone gives up are released a few at a time, before their `ok`, so others may briefly see some of them still held. If that takes over 30 s, the reply is `outcome_unknown`, and it goes on by itself. Their next registration waits for it.
- When the store is full, a registration counts as dropping a pair only if it has no more pairs than the one that it replaces.
- A task counts toward capacity when it's delivered, even if it's later withdrawn, declined, recalled or taken over. Leaving and registering again doesn't reset the count.
- A translator isn't told when a task is withdrawn by a correction or a deletion, or is recalled or taken over. It's gone from `held`, and returning it gets `not_held`.
- Returning the same text again gets `confirmed`, until that version is corrected or requeued. Then it gets `not_held`.
- A withdrawn token takes effect when the server restarts.
- A requester can read and correct every finished version of their document, including the original. A translator can read the source of a task that they hold, and can read and correct their own version while they handle its pair, until the requester corrects it.
- After the requester's correction, the version's translator gets `not_found`, or `not_yours` for a correction while they hold a task that's made from it. The route still names them. If it's translated afresh, whoever returns it has the usual say.
- A correction with the same text changes nothing, so it ends nobody's say.
- The quota counts the targets of all of a requester's documents, finished or not, whichever build saved them. Someone who is over it keeps their documents. Of a submission's refusals, `exists` comes first, then `too_many_documents`, then `too_many_targets`.
- Requeued versions keep their routes, and can go to any translator of the pair. But if a route has lost its translator, or a target that had no route can now have one, the document's unstarted work is replanned.
- A task is overdue from its `due_at` on, by the server's clock. So if that's set back, a task that nobody has taken over is in time again.
- An overdue task is on offer only in its own pair, so it takes no detour. A takeover replans nothing.
- A translator whose task is declined, recalled or taken over is excluded from that language of that document, from any source, until they're readmitted. Plans for the document count them as handling no pair into it.
- An exclusion stays in `status` even if its language is no longer in the plan, or is finished.
- Declining, recalling or readmitting replans the document before the reply. If memory is too full for the new plan, it keeps its old one, and the whole queue is replanned when there's room, as after a registration.
- A new limit, higher or lower, replans the document's unstarted work before the reply. If memory is too full for a larger plan, or even to work one out, the request gets `try_later` and the old limit stays. Sending the present limit replans nothing.
- A task goes first to whoever has waited longest of those who may take it, though anyone who asks meanwhile can get there before them. If the clock is set forward, a wait notices within a second.
- If several of a translator's connections wait, they're given tasks one after another, in no fixed order.
- A wait for a task ends early, with `no_task`, if the client sends another request. If the client closes its sending side, the wait ends with no reply.
- A deleted or replaced text can stay in the data folder's files for up to a day, or for as long as one of those files is damaged.
- A task whose source is damaged stays `ready` or `overdue` in `status`, and takes no detour. Whoever already holds it can still return it.
