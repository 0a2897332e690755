# Reviews

## 2027-01-07, of 8de7aff

Three bugs, about memory and load. I found no wrong text, route or permission.

**Tried on the built server, with nothing wrong:** 300 random histories of 400 steps against a model of my own, with limits, exclusions, corrections, strangers and restarts; 15 kills while eleven connections worked; hundreds of translators racing for tasks; waits of 11 minutes; odd, repeated and oversized JSON; a second server on the same data; and withdrawing a token with full memory. I didn't move the clock.

Below, the *100 targets* are `xx-0` to `xx-99`, and the *chain* is `en>yy-0`, `yy-0>yy-1` and so on to `yy-9`, and then `yy-9` into each target.

### Bugs

**1. With full memory, a translator who holds many tasks can't leave.**
- *Input:* `STET_MEMORY=96M`. Ann and Cy register `en>yy-0`, and Bo the rest of the chain. A requester submits documents for the 100 targets, with a limit of 10, until `try_later`, which is about 410 of them. Ann takes 250 tasks and sends `leave`.
- *Right answer:* `ok`, with her tasks ready for Cy. README.md says that when memory is full, translators "go on taking and returning tasks, or leave", and they may hold 500.
- *What it did:* it closed her connection with no reply, logged `task stopped: Memory`, and she still held all 250. A `register` that drops the pair does the same. With 200 tasks it works. With as many as she can take, it also fails at 128M, 200M and 256M, and again on a retry or after a restart. It works at 384M. The limit was never lowered.

**2. Translators who wait for the same pair slow every submission, so a batch takes minutes.**
- *Input:* no memory limit. 500 translators each register `en>fr` and five other pairs. Each loops on `take_task` with a `wait_seconds` of 600, and returns its task at once. Rita submits 10,000 one-word documents for `fr`, one after another.
- *Right answer:* done in seconds. It takes 6.5 s if the same translators only start asking after the last submission, and 7.5 s with ten of them waiting. Waiting is the usual way to get work, and each document has just one task.
- *What it did:* it took 156 s, with the server using a whole core throughout, and 45 s with 100 translators. With 300 who each handle all 552 pairs of 24 languages, 532 documents took 100 s, against 1.7 s for 1,000 when nobody waits.

**3. Near three quarters of the memory limit, requests lose their connection instead of being answered.** The last ticket's closing note had noticed this for `correct`.
- *Input:* with no limit, Ann registers `en>fr`, Bo `en` into the 100 targets, and nine others 1,000 pairs each, from `zz-0` … `zz-89` into those targets. Rita submits one document for `fr`, and Ray 2,200 for the 100 targets. Restart with `STET_MEMORY=78M`. Rita submits another for `fr` and corrects her first original, Ann changes her capacity, and Ray sends `list`.
- *Right answer:* README.md says that `submit` and `register` get `try_later` in this state. The other two should work or get `try_later`, since each request gets one line in return.
- *What it did:* it closed all four connections with no reply. That begins at 84M for `submit` and `list`, and at 82M for `correct`. `list` also fails without the 9,000 pairs, from 80M down, so Ray can't look up the documents that README.md tells him to delete.

### For the owner to decide

These look deliberate, but each can hurt a user. I saw them all.

- **One requester can stall everyone's replanning.** At 96M, Ray submits 1,000 unrouted documents for the 100 targets, Rita submits one for `mt`, and Bo registers the chain. Then Ann, her only direct translator, leaves. Rita's `mt` stays `ready` from `en`, which nobody handles, although Cy offers a detour and a new submission of hers is accepted. Nothing in her status says so, and it lasts until Ray deletes documents or the memory limit is raised.
- **A translator can erase the requester's correction from further up the route** (rule 10's exception). On `en>fr>mt`, Rita corrects the Maltese, and then Ann adds a full stop to her French. Rita's text is gone for good, and she isn't told.
- **A limit can't always be lowered** (the open question in NOTES.md), though the ticket says that it can. README.md's advice to recall the deep version first fails if a colleague is waiting: they took it at once, and `set_limit` still got `limit_too_low`. The recall also excludes a translator who did nothing wrong.
- **A large document can be impossible to delete or correct.** At 96M or 128M, a server with just two documents accepts 100 translations of 1 MiB for each. Then `delete`, or correcting the original, closes the connection with no reply, also after a restart. Both work at 256M.
- **A pause can lock a translator out.** Ann pauses `en>ga` with a capacity of 0, and others bring the service to 200 languages without those two. Resuming then gets `too_many_languages`.
- **A log that's cut short after a crash opens without its end.** I killed the server and cut its log to a third. It started with 18 of 50 confirmed documents, and logged only that it had removed some incomplete lines. After a clean shutdown, the same cut gives exit code 4. This is the store library's behavior.
