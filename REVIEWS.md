# Reviews

## 2027-01-07, of 8de7aff

Three bugs, about memory and load. I found no wrong text, route or permission.

**Tried on the built server, with nothing wrong:** 300 random histories of 400 steps against a model of my own, with limits, exclusions, corrections, strangers and restarts; 15 kills while eleven connections worked; hundreds of translators racing for tasks; waits of 11 minutes; odd, repeated and oversized JSON; a second server on the same data; and withdrawing a token with full memory. I didn't move the clock.

Below, the *100 targets* are `xx-0` to `xx-99`, and the *chain* is `en>yy-0`, `yy-0>yy-1` and so on to `yy-9`, and then `yy-9` into each target.

### Bugs

**1. With full memory, a translator who holds many tasks can't leave.**
- *Input:* `STET_MEMORY=96M`. Ann and Cy register `en>yy-0`, and Bo the rest of the chain. A requester submits documents for the 100 targets, with a limit of 10, until `try_later`, which is about 410 of them. Ann takes 250 tasks and sends `leave`.
- *Right answer:* `ok`, with her tasks ready for Cy. README.md says that when memory is full, translators "go on taking and returning tasks, or leave", and they may hold 500.
- *What it did:* it closed her connection with no reply, logged `task stopped: Memory`, and she still held all 250. A `register` that drops the pair does the same. With 200 tasks it works. With as many as she can take, it also fails at 128M, 200M and 256M, and again on a retry or after a restart. It works at 384M. The limit was never lowered.

**2. Translators who wait for the same pair slow every submission, so a batch takes minutes.**
- *Input:* no memory limit. 500 translators each register `en>fr` and five other pairs. Each loops on `take_task` with a `wait_seconds` of 600, and returns its task at once. Rita submits 10,000 one-word documents for `fr`, one after another.
- *Right answer:* done in seconds. It takes 6.5 s if the same translators only start asking after the last submission, and 7.5 s with ten of them waiting. Waiting is the usual way to get work, and each document has just one task.
- *What it did:* it took 156 s, with the server using a whole core throughout, and 45 s with 100 translators. With 300 who each handle all 552 pairs of 24 languages, 532 documents took 100 s, against 1.7 s for 1,000 when nobody waits.

**3. Near three quarters of the memory limit, requests lose their connection instead of being answered.** The last ticket's closing note had noticed this for `correct`.
- *Input:* with no limit, Ann registers `en>fr`, Bo `en` into the 100 targets, and nine others 1,000 pairs each, from `zz-0` … `zz-89` into those targets. Rita submits one document for `fr`, and Ray 2,200 for the 100 targets. Restart with `STET_MEMORY=78M`. Rita submits another for `fr` and corrects her first original, Ann changes her capacity, and Ray sends `list`.
- *Right answer:* README.md says that `submit` and `register` get `try_later` in this state. The other two should work or get `try_later`, since each request gets one line in return.
- *What it did:* it closed all four connections with no reply. That begins at 84M for `submit` and `list`, and at 82M for `correct`. `list` also fails without the 9,000 pairs, from 80M down, so Ray can't look up the documents that README.md tells him to delete.

### For the owner to decide

These look deliberate, but each can hurt a user. I saw them all.

- **One requester can stall everyone's replanning.** At 96M, Ray submits 1,000 unrouted documents for the 100 targets, Rita submits one for `mt`, and Bo registers the chain. Then Ann, her only direct translator, leaves. Rita's `mt` stays `ready` from `en`, which nobody handles, although Cy offers a detour and a new submission of hers is accepted. Nothing in her status says so, and it lasts until Ray deletes documents or the memory limit is raised.
- **A translator can erase the requester's correction from further up the route** (rule 10's exception). On `en>fr>mt`, Rita corrects the Maltese, and then Ann adds a full stop to her French. Rita's text is gone for good, and she isn't told.
- **A limit can't always be lowered** (the open question in NOTES.md), though the ticket says that it can. README.md's advice to recall the deep version first fails if a colleague is waiting: they took it at once, and `set_limit` still got `limit_too_low`. The recall also excludes a translator who did nothing wrong.
- **A large document can be impossible to delete or correct.** At 96M or 128M, a server with just two documents accepts 100 translations of 1 MiB for each. Then `delete`, or correcting the original, closes the connection with no reply, also after a restart. Both work at 256M.
- **A pause can lock a translator out.** Ann pauses `en>ga` with a capacity of 0, and others bring the service to 200 languages without those two. Resuming then gets `too_many_languages`.
- **A log that's cut short after a crash opens without its end.** I killed the server and cut its log to a third. It started with 18 of 50 confirmed documents, and logged only that it had removed some incomplete lines. After a clean shutdown, the same cut gives exit code 4. This is the store library's behavior.

## 2027-01-07, second review, of 6c33d98

Two more bugs, one after damage on the disk and one under load. I found no wrong text, route or permission. The code is the same as in the review above, so its findings are still open.

**Tried on the built server, with nothing wrong:** a wait over midnight, and the clock set back or ten years ahead; that deleted and replaced texts leave the files within a day, with and without kills; a restart and deletions on a full disk; data files that are missing or cut short; a data folder that's linked, copied, or removed or replaced while in use; mistyped token lists; the largest document numbers and quota; 99 stalled uploads; `held`, pausing and withdrawing a token while holding hundreds of tasks with full memory; how much plans grow as they're translated; and replanning 10,000 documents. The clock and the full disk were simulated, by changing what the server's own system calls returned.

### Bugs

**1. One damaged text stops its pair for everyone, and its document can't be deleted.**
- *Input:* Ann registers `en>fr`. 300 documents of 100 KB each are submitted for `fr`, of which the third is Ray's and the rest are Rita's. Stop the server with SIGTERM, flip one bit of Ray's text in its `data/store/*.table` file, and start it again. Bo registers `en>fr` too, and both keep sending `take_task`. Ray then tries to `correct` and `delete` his document.
- *Right answer:* each request gets one line in return, as README.md says. Ray's text is lost, but Rita's 299 can all still be read, so they should go on being translated, at the latest once Ray has asked to delete his.
- *What it did:* it started as usual and gave out documents 1 and 2. From then on, every `take_task` in that pair closed the connection with no reply, and logged `task stopped: Panic … damaged_row`. Ray's `correct` and `delete` did the same, and a restart changed nothing. His `status` still called the French `ready`, and his `read_version` got `try_later`. New documents for `fr` were accepted, and queued behind it. The log's advice is to copy the file from a backup, which README.md never tells the operator to keep, except before an upgrade.

**2. Taking over a large overdue backlog takes minutes.**
- *Input:* no memory limit. Rita submits 50,000 one-word documents for `fr`, with a `task_seconds` of 30. 100 translators of `en>fr` take 500 each, and fall silent until they're all overdue, as after an outage. Ten others then loop on `take_task`, with no wait, and return each task at once.
- *Right answer:* done in seconds. The same ten finish the same 50,000 in 4.8 s if the hundred `leave` instead.
- *What it did:* it took 176 s, and 153 s of the server's processor time against 5 s. A single translator took 126 s, and each task was slower the more were still overdue. A smaller backlog is hardly affected: 10,000 take about 8 s.

### For the owner to decide

These may be deliberate, but each can hurt a user. I saw them all.

- **One requester can fill the disk, and a translator who is on time is then excluded.** The quota counts targets and not bytes, so it allows 100,000 texts of 1 MiB. Once Ray had filled a 300 MB disk, returns of 2 KB were confirmed, but those of 20 KB and more got `try_later`. Tasks were still given out, and deadlines ran. So Bo took over the task that Ann had tried to return, she was excluded as `overdue`, and his return was refused too. README.md doesn't say what happens when the disk is full.
- **One requester's slow connections can hold up `take_task` for half a minute,** even for a five-byte text in a nearly empty queue. At `STET_MEMORY=96M`, Ray uploaded 99 texts of 1 MiB at once, in escaped JSON at 50 KB/s each, and Ann got `try_later` after 30 s. At 256M, 99 slow downloads of a 6 MiB reply kept her waiting for over 20 s each time. README.md says that such replies take turns, but also lists as tested that one caller's connections don't shut others out. At 1G there was no delay.
- **A translator can renew their own deadline.** With her task overdue, Ann sent `leave`, `register` and `take_task`. She had it back with a fresh deadline and no exclusion, `list` no longer marked it, and Bo got `nothing_ready`. It only costs her a task of her daily capacity, though Rita can still recall it.
- **A task that's taken while the clock is wrong keeps that deadline.** One of 600 s, taken with the clock ten years ahead, was due in 2037, and wasn't on offer to a colleague once the clock was put right. And if the clock jumps past a deadline, a colleague who is already waiting isn't woken for it: with a wait of 20 s, they got the task only at its end.
