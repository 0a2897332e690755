# Relay Translation Queue

A TCP work queue for a language service. Translators register their language pairs and daily capacity, and requesters submit a text with its target languages. Where a pair has no translator, the server routes the text through intermediate languages, shares those versions among the targets, and releases each stage when its source is confirmed. It replans when someone leaves, lets a stuck task be declined, recalled or taken over, requeues what a correction makes outdated, and reports the route behind every version.

## Running it

Build it with `stet build`. The two variables list who may sign in, as comma-separated `name:token` pairs. Use random tokens of at least 16 bytes.

```bash
export TRANSLATORS=ann:example-token-of-ann,bo:example-token-of-bo
export REQUESTERS=rita:example-token-of-rita
tmp/main --listen 127.0.0.1:9000 --data data
```

The queue is saved in the `--data` folder. Connections aren't encrypted, so put a TLS tunnel in front of it on any network that you don't trust.

To withdraw a token, remove it and restart the server. A withdrawn requester's documents stay, and are still translated. To be rid of them, give that name a new token, sign in with it, and `list` and `delete` them.

In another bash shell, this takes a text from English to Maltese by way of French:

```bash
ask() {  # ask ROLE NAME REQUEST
  exec 3<> /dev/tcp/127.0.0.1/9000
  printf '{"op":"sign_in","role":"%s","token":"example-token-of-%s"}\n%s\n' "$@" >&3
  head -n 2 <&3 | tail -n 1
}

ask translator ann '{"op":"register","pairs":[{"from":"en","to":"fr"}],"daily_capacity":5}'
ask translator bo '{"op":"register","pairs":[{"from":"fr","to":"mt"}],"daily_capacity":5}'
ask requester rita '{"op":"submit","reference":"memo","language":"en","targets":["mt"],"max_intermediates":1,"text":"Hello"}'

ask translator bo '{"op":"take_task"}'
# {"reply":"no_task","reason":"nothing_ready"}
ask translator ann '{"op":"take_task"}'
# {"reply":"task","task":{"document":1,"from":"en","to":"fr","source_revision":1},"text":"Hello"}
ask translator ann '{"op":"return_task","document":1,"language":"fr","source_revision":1,"text":"Bonjour"}'
ask translator bo '{"op":"take_task"}'
# {"reply":"task","task":{"document":1,"from":"fr","to":"mt","source_revision":2},"text":"Bonjour"}
ask translator bo '{"op":"return_task","document":1,"language":"mt","source_revision":2,"text":"Bonġu"}'

ask requester rita '{"op":"read_version","document":1,"language":"mt"}'
# {"reply":"version","revision":3,"route":[{"from":"en","to":"fr","translator":"ann"},{"from":"fr","to":"mt","translator":"bo"}],"text":"Bonġu"}
ask requester rita '{"op":"correct","document":1,"language":"fr","revision":2,"text":"Salut"}'
# {"reply":"corrected","revision":4,"requeued":["mt"]}
```

## The protocol

Each request is a JSON object on one line, whose `op` names it. It gets one line in return, whose `reply` names its kind. A change is answered only once it's on disk.

| Who | `op` | Fields | `reply` |
|-|-|-|-|
| anyone, first | `sign_in` | `role` (`translator` or `requester`), `token` | `welcome` |
| translator | `register` | `pairs`, `daily_capacity` | `ok`. It replaces any earlier registration |
| translator | `leave` | | `ok` |
| translator | `take_task` | optional `wait_seconds` | `task`, or `no_task` with the `reason` `nothing_ready`, `at_capacity` or `holding_too_many` |
| translator | `held` | | `held`, with the `tasks` that they have yet to return |
| translator | `return_task` | `document`, `language`, `source_revision`, `text` | `confirmed`, with the new `revision` |
| translator | `decline` | `document`, `language`, `source_revision` | `ok`, or `not_held` unless they hold that task |
| requester | `submit` | `reference`, `language`, `targets`, `max_intermediates`, `text`, optional `task_seconds` | `status`, with the `document`'s number |
| requester | `status` | `document` | `status`, with the present `max_intermediates`, `finished`, the `unrouted` targets, and each version's `route` and `state`, which is `blocked`, `ready`, `held`, `overdue` or `finished` |
| requester | `list` | optional `after`, a document's number | `list`, with the next 100 `documents` |
| requester | `delete` | `document` | `ok`. Its texts and tasks go too |
| requester | `set_limit` | `document`, `max_intermediates` | `status`, or `limit_too_low` if a held or finished version already has more intermediates |
| requester | `recall` | `document`, `language`, `translator` | `status`, or `not_held` unless that translator holds that version |
| requester | `readmit` | `document`, `language`, `translator` | `status`. It ends that exclusion, if there's one |
| either | `read_version` | `document`, `language` | `version`, with its `revision`, `route` and `text` |
| either | `correct` | `document`, `language`, the `revision` that it replaces, `text` | `corrected`, with the new `revision` and what was `requeued` |

A language is a lower-case code, such as `mt` or `pt-br`. A revision is a number that stands for one exact text within a document. A step of a route has `corrected_by` if its version was corrected. The requester's correction is the last word: that version's translator can no longer correct it, and can read it only while they hold a task that's made from it.

A refusal is `{"reply":"error","code":…,"message":…}`. Its code is `malformed`, `exists`, or one of those in src/rejection.stet. A failed sign-in, `too_many_connections` or a line that's too long also closes the connection, as do ten idle minutes.

After a lost reply or `outcome_unknown`, it's safe to send a request again. A repeated `submit` gets `exists` with the document's number, since a requester's references are unique, and a repeated `decline` or `recall` gets `not_held`. The exception is `take_task`, which may have given out a task: ask for `held`, and get that task's text with `read_version`.

| Limit | |
|-|-|
| A text | 1 MiB |
| A caller | 100 connections at once |
| A document | 100 targets, a `max_intermediates` of 0 to 10, and a `task_seconds` of 1 to 2,592,000 |
| A requester | 100,000 documents, with `TARGET_QUOTA` targets between them, which is 250,000 if it's unset |
| A translator | 1,000 pairs, 500 tasks held at once, and a wait of an hour |
| The service | 200 languages |

`TARGET_QUOTA` is a whole number of at least 1, and any other value stops the server at its start. It counts the targets of all of a requester's documents, finished or not, until they're deleted. A `submit` that would go over it gets `too_many_targets`.

At the default, one requester can take **up to about 1.2 GB of memory**, if each target needs ten intermediates of its own. More usual documents take 80 to 200 MB: 80 with 23 targets each and one intermediate, and 200 with 100 targets behind a shared chain of ten. Allow up to a fifth more as they're translated.

## Changing a document's limit

`set_limit` replaces a document's `max_intermediates`, and replans the work that nobody has started before it replies. So a target may gain a route or become unrouted. Held and finished versions keep their routes and deadlines, and exclusions still apply. Sending the present limit changes nothing.

No version may have more intermediates than the limit, so **it can't be lowered past one that's already held or finished**. That gets `limit_too_low`, and changes nothing. To go lower, first recall that version if it's held, or correct one that it's derived from, or else delete the document and submit it again. A recalled version is on offer at once, so a colleague who is waiting may take it before the limit is lowered.

## Deadlines and exclusions

If a document has `task_seconds`, each of its tasks is due that long after it's taken, even if the server is down meanwhile. Such a task has `due_at` in `take_task` and `held`. In `status`, a version that someone holds has any `due_at`, and has `taken_at` unless an earlier build gave it out. Both are RFC 3339 times in UTC.

From `due_at` on, the version is `overdue`, and `list` marks its document `"overdue":true`. Its holder can still return it, but it's also on offer to the pair's other translators, in the usual order. Whoever takes it takes it over, with a fresh deadline.

A translator whose task is declined, recalled or taken over is **excluded** from translating that document into that language, from any source, until its requester sends `readmit`. The document is planned as if they handled no pair into that language, so a target may take a detour or become unrouted. `status` lists any exclusions in `excluded`, each with `language`, `translator` and `why`, which is `declined`, `recalled` or `overdue`.

Data from before deadlines opens as it is, and takes up to a tenth more memory. Once this build has given out a task, or saved a deadline or an exclusion, the older build can't open the data, so take a backup first.

## When memory is full

`STET_MEMORY` sets the memory limit, which is otherwise the machine's. So that translators can always take and return tasks, plans stop growing well short of it: when the memory in use reaches three fifths of the limit less 48 MB, or a third of the limit if that's more. That's about 570 MB of 1 GB, and 32 MB of 96 MB. Then:

- Submissions get `try_later`, as does a correction or a `set_limit` that would make its document's plan larger.
- **Replanning waits, even for a small document.** It goes through the documents in order, and stops at the first whose plan would grow. Until there's room, the rest keep their old plans, so a target can stay unrouted or wait for a translator who has left. It resumes by itself, once documents are deleted or the limit is raised.
- Declining, recalling, readmitting and taking over still work. If the document's new plan is larger, it waits like the rest. Each exclusion takes about 200 bytes, and nothing limits their number.
- Translators go on taking and returning tasks, and can leave or drop a pair, however many they hold. With a limit under 96 MB, there may be no room for the longest texts.

Data that was saved under a higher limit, or by an earlier build, can be past that point already. At three quarters of the limit, registrations get `try_later` too, unless they drop at least one pair and as many as they add, and only a small reserve is left for translators. It doesn't cover a long text, or a return that releases dozens of tasks, so raise the limit or delete documents. At about four fifths it runs out: leaving and deleting still work, but taking a task or dropping only a few pairs can get `try_later`. Near that point, all replanning waits if more than about 650 pairs are on offer, and then any new limit gets `try_later`.

**A request that there's no memory for gets `try_later`,** and changes nothing. That can be a long line, or deleting or correcting a document, which needs room for the texts that it removes. `list` needs very little, so a requester can still find what to delete. If memory runs out while a change is being saved, the reply is `outcome_unknown`. Past about four fifths of the limit, that reply can also come for any request, and close its connection.

Replies that carry a text take turns when memory is short, and one that waits too long gets `try_later` and a closed connection.

## Damaged texts and backups

If a text is damaged on the disk, a request that needs it gets `damaged`, and changes nothing. `take_task` passes over the tasks that are made from it, at no cost in capacity, and the log names the document. Short texts that were saved next to it can be lost with it.

**The store can't remove or overwrite a damaged text.** So until it's restored, `delete` gets `damaged` for its document, as does a `correct` that would replace or requeue it. Its owner can submit the text again under another reference, but the old document stays in `list`, and counts toward their quota. Rarely, a new text that belongs next to the damaged one is refused too.

Restore it soon. The store can't tidy a damaged file, so the data folder grows, deleted texts stay in it, and in the end no text can be saved. Damage to a file's index stops the server from starting, with exit code 4.

- **To back up,** stop the server with SIGTERM, and copy the whole `--data` folder. Its files only make sense together, so don't copy it while the server runs. Keep `TRANSLATORS` and `REQUESTERS` too, since they aren't in it.
- **To restore one file,** stop the server, copy the damaged `store/*.table` file from a backup that has one of the same name, and start it again. Nothing is lost, and the tasks that were passed over are given out. The log names the file once the store has tried to merge it. Until then, compare the files that have the same name in both folders, since a table file never changes.
- **If no backup has that file,** stop the server, and replace the whole folder with a backup. All that was saved since is lost, and its document numbers will be used again, so tell the requesters and translators.

## What others can learn

A document's texts are private, but some facts about it do get out.

- **Document numbers** come from one counter for everybody. So requesters and translators can tell from the gaps how many documents others have submitted, though not whose they are.
- **Translators are shared.** A requester can tell from their own routes which pairs are on offer, and from their wait that others are ahead of them.
- **A translator** is told the route of a version that they may read: the earlier languages, who translated them, and which were corrected. Its revision shows how many texts the document had had by then.
- **A translator's `corrected` reply** names the held and finished versions that were derived from theirs, although they weren't given those languages.
- **A translator** who may no longer read their version can return their text again, which tells them only whether it still stands.

## What's proved, and what isn't

The numbers are those of the rules in NOTES.md.

**Proved for every change that the server saves,** including those of requests that are added later
- (1) No version has more intermediate languages than its document's present limit, and a document's owner, targets and `task_seconds` never change. This doesn't rest on the planner: each of its steps is checked as it's added.
- (2, 3) A task is given only to someone who handles its pair. Its holder still does, unless they've just given the pair up and their tasks are being released. A translation that's held or finished is of its source's present, confirmed revision.
- (4, 5) A held or finished version keeps its route and its translator, unless a version that it's derived from is corrected, its holder no longer handles the pair or is excluded from it, or its document is deleted.
- (5) A version has a saved text exactly when it's confirmed, and a text is only replaced under a new revision.
- (6) Each task that's given out is counted for that UTC day, within its translator's capacity. Nothing else changes a count.
- (7, 14) A change that adds or deletes a document, changes its limit, or gives out, confirms or corrects a version, touches no other document.
- (10) A version that the requester has corrected stays marked as theirs, until its document is deleted or anyone, even a translator, corrects a version that it's derived from.
- (11) Nobody holds, or has finished, a version that they're excluded from.
- (12, 13) A version has at most one holder. Its time is counted from when it's given out, and it passes straight from one holder to another only once it's due, by the server's clock.

These rules don't know who is asking. Who may make each change, and that a correction is marked with the right role, come under the next heading.

`State.rules` also checks each change as it runs, for the holder's pair and for all that's marked 5, 6, 7, 10 or 13 above, and nothing is saved if one is broken.

**Proved of the function that carries out each request**

Where these say that a request works, they assume that there's enough memory for it, and that no text that it needs is damaged.

- `submit` saves a new document with the owner, text, targets, limit and `task_seconds` that it was given. It succeeds only if the owner's count of targets and the new ones are within the quota, and says `too_many_targets` only if they aren't. `delete` works for the owner and nobody else.
- (14) Only the owner can use `set_limit`, and it works for them unless a held or finished version has too many intermediates. It saves that limit, and leaves held and finished versions, texts, exclusions and other documents as they were. A refusal, or the same limit again, changes nothing. No other request changes a limit.
- (15) After `set_limit` changes a limit, every target that can be reached within it has a route, given that held and finished versions keep theirs. Working out which pairs the document may use, and that the route uses only those, is only tested.
- `take_task` gives only a task that was waiting, or that was someone else's and is due. It comes with its source's saved text and its deadline, and is saved as held by that translator. `held` lists all that they hold, and nothing else.
- `return_task` always works for the holder who names the task's source revision, and saves their text. For anyone else it changes nothing.
- `correct` works for the owner, and for the version's translator while they handle its pair and the owner hasn't corrected it. A new text has to name the present revision. It's saved with the corrector's role, and the version keeps its translator. The same text again changes nothing, so it doesn't mark a version as the requester's.
- (3) A correction undoes exactly the held and finished versions that are derived from the corrected one. They lose their texts, and are named in the reply. They're queued again on the same routes, provided that every target had a route and the document may still use every pair in its plan. Otherwise the document may be replanned, and it's only tested that its targets keep a route.
- `decline` works for the holder who names the task's source revision, and `recall` for the owner who names its holder. Each releases just that task. For anyone else they change nothing.
- (11) Declining, recalling and taking over exclude the translator who held the task, for that reason, and nothing else excludes anyone. `readmit` works only for the owner, and ends just the exclusion that it names. No other request ends one, short of deleting the document, and nor does replanning.
- (17) `register` and `leave` write no document. If that translator holds tasks in pairs that they no longer handle, they're marked for release. Each batch releases only such tasks, and the mark stays until none is left. That the batches run, and that `ok` waits for them, is only tested. Replanning leaves every held or finished version as it was.
- `read_version` gives a finished version's saved text to its owner, to whoever holds a task that's made from it, and to its translator while they may correct it. Everyone else gets `not_found`.
- `status` gives the present limit, and lists every version. It and `list` call a document finished exactly when all its targets are confirmed. They call a version or a document overdue exactly when it has a held task that's due.
- A route from `read_version` or `status` leads from the original to its version, through the sources, translators and correctors on record.
- (7) The replies to `status`, `delete`, `read_version`, `correct`, `return_task` and `decline` reveal nothing about a document in which the caller has no part. Nor do they reveal a text that the caller may not read, except their own uncorrected translation. For `recall`, `readmit` and `set_limit`, that's proved only of whether they're refused. `list` and `exists` name only the caller's documents.

**Where the proofs stop.** They take the store's word for what it saves and indexes, and say nothing of a request that panics, runs out of memory, meets damaged data or is refused by a full store, which saves nothing. The privacy proof compares one reply at a time. It doesn't cover timing, or `try_later`, which can show that others' documents have filled the memory. Data that an earlier build saved isn't checked again, and where a translator had already overwritten the requester's correction, they keep their say.

**Only tested**
- Sign-in, that each request reaches its function with the right caller, and that the reply is sent as that function returned it.
- That a valid `submit` or `register` is accepted, and that `list` leaves out none of the caller's documents.
- Which targets `status` calls unrouted, which versions it calls `blocked`, `ready` or `held`, the exclusions that it lists, and the times in it and in `held`.
- That plans leave out excluded translators, and that declining, recalling and readmitting replan their document.
- (9) That a requester's count of targets is that of their saved documents, also after a restart and when submissions race. The order of `submit`'s refusals, and reading `TARGET_QUOTA`.
- That the planner's routes are the shortest and use only pairs that are on offer, that targets keep a route where there's one through later changes, and that it adds no intermediate that the rest of the plan could do without. Its sharing is greedy, so it may not use the fewest possible.
- That the pairs on offer follow the registrations, that a change to them starts a replan, that a ready or overdue task is given out, oldest document first, and that every target with a route is finished if people keep working. Random histories of several documents and requesters are compared with a plain record for these.
- That the replies to `submit`, `list`, `take_task`, `recall`, `readmit` and `set_limit` give away no more of another requester's documents than "What others can learn" says. The same requests are sent to servers that differ only in those documents.
- (18) That nobody is left waiting while there's a task that they may take, and that waiting costs about as much as asking afterwards.
- Races between clients, and that confirmed changes survive crashes and disk faults.
- (16) That every request is answered when memory is short or texts are damaged, that `try_later` and `damaged` change nothing, and that tasks with a damaged source are passed over.
- (8, 17) That plans leave room to take, return and give up tasks, what else works when memory is full, and that one caller's connections don't shut others out.

The scripts in test/ try the built server at its largest sizes, with full memory, with damaged texts, with crowds of connections and on an earlier build's data, and those in slow/ time it under load, with 500 translators waiting and with a large overdue backlog. NOTES.md has the open questions and the finer rules.
