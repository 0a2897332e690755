# Relay Translation Queue

This server is a work queue for a language service that has to issue each document in many languages, though some pairs of languages have no translator. Its clients connect over TCP. Translators register their language pairs and their daily capacity, and requesters submit a text with its target languages.

Where nobody can translate a text directly, the server routes it through intermediate languages, up to a limit that the requester sets. Each language of a document is called a **version**, and making one version from another is a **task**. A version is **confirmed** as soon as its text is saved, with no review, and only then are the tasks that start from it given out. The server replans when someone leaves, lets a stuck task be declined, recalled or taken over, requeues what a correction makes outdated, and reports the route behind every version.

## Running it

These commands build the server and start it. The two variables list who may sign in, as comma-separated `name:token` pairs. Use random tokens of at least 16 bytes.

```bash
stet build
export TRANSLATORS=ann:example-token-of-ann,bo:example-token-of-bo
export REQUESTERS=rita:example-token-of-rita
tmp/main --listen 127.0.0.1:9000 --data data
```

In another bash shell, this takes a text from English to Maltese by way of French, and then corrects the French. The comments show the replies that matter.

```bash
ask() {  # ask ROLE NAME REQUEST
  exec 3<> /dev/tcp/127.0.0.1/9000
  printf '{"op":"sign_in","role":"%s","token":"example-token-of-%s"}\n%s\n' "$@" >&3
  head -n 2 <&3 | tail -n 1
}

ask translator ann '{"op":"register","pairs":[{"from":"en","to":"fr"}],"daily_capacity":5}'
ask translator bo '{"op":"register","pairs":[{"from":"fr","to":"mt"}],"daily_capacity":5}'
ask requester rita '{"op":"submit","reference":"memo","language":"en","targets":["mt"],"max_intermediates":1,"text":"Hello"}'

ask translator bo '{"op":"take_task"}'
# {"reply":"no_task","reason":"nothing_ready"}
ask translator ann '{"op":"take_task"}'
# {"reply":"task","task":{"document":1,"from":"en","to":"fr","source_revision":1},"text":"Hello"}
ask translator ann '{"op":"return_task","document":1,"language":"fr","source_revision":1,"text":"Bonjour"}'
ask translator bo '{"op":"take_task"}'
# {"reply":"task","task":{"document":1,"from":"fr","to":"mt","source_revision":2},"text":"Bonjour"}
ask translator bo '{"op":"return_task","document":1,"language":"mt","source_revision":2,"text":"Bonġu"}'

ask requester rita '{"op":"read_version","document":1,"language":"mt"}'
# {"reply":"version","revision":3,"route":[{"from":"en","to":"fr","translator":"ann"},{"from":"fr","to":"mt","translator":"bo"}],"text":"Bonġu"}
ask requester rita '{"op":"correct","document":1,"language":"fr","revision":2,"text":"Salut"}'
# {"reply":"corrected","revision":4,"requeued":["mt"]}
```

The queue is saved in the `--data` folder. Connections aren't encrypted, so put a TLS tunnel in front of it on any network that you don't trust.

To withdraw a token, remove it and restart the server. A withdrawn requester's documents stay, and are still translated. To be rid of them, give that name a new token, sign in with it, and `list` and `delete` them.

## The protocol

Each request is a JSON object on one line, whose `op` names it. It gets one line in return, whose `reply` names its kind. A change is answered only once it's on disk.

| Who | `op` | Fields | `reply` |
|-|-|-|-|
| anyone, first | `sign_in` | `role` (`translator` or `requester`), `token` | `welcome` |
| translator | `register` | `pairs`, `daily_capacity` | `ok`. It replaces any earlier registration |
| translator | `leave` | | `ok` |
| translator | `take_task` | optional `wait_seconds` | `task`, or `no_task` with the `reason` `nothing_ready`, `at_capacity` or `holding_too_many` |
| translator | `held` | | `held`, with the `tasks` that they have yet to return |
| translator | `return_task` | `document`, `language`, `source_revision`, `text` | `confirmed`, with the new `revision` |
| translator | `decline` | `document`, `language`, `source_revision` | `ok`, or `not_held` unless they hold that task |
| requester | `submit` | `reference`, `language`, `targets`, `max_intermediates`, `text`, optional `task_seconds` | `status`, with the `document`'s number |
| requester | `status` | `document` | `status`, with the present `max_intermediates`, `finished`, the `unrouted` targets, and each version's `route` and `state`, which is `blocked`, `ready`, `held`, `overdue` or `finished` |
| requester | `list` | optional `after`, a document's number | `list`, with the next 100 `documents` |
| requester | `delete` | `document` | `ok`. Its texts and tasks go too |
| requester | `set_limit` | `document`, `max_intermediates` | `status`, or `limit_too_low` if a held or finished version already has more intermediates |
| requester | `recall` | `document`, `language`, `translator` | `status`, or `not_held` unless that translator holds that version |
| requester | `readmit` | `document`, `language`, `translator` | `status`. It ends that exclusion, if there's one |
| either | `read_version` | `document`, `language` | `version`, with its `revision`, `route` and `text` |
| either | `correct` | `document`, `language`, the `revision` that it replaces, `text` | `corrected`, with the new `revision` and what was `requeued` |

A language is a lower-case code, such as `mt` or `pt-br`. A revision is a number that stands for one exact text within a document. A step of a route has `corrected_by` if its version was corrected.

A requester can read and correct every finished version of their document, including the original. A translator can read the source of a task that they hold. They can also read and correct their own version while they handle its pair, until the requester corrects it. A correction with the same text changes nothing.

A refusal is `{"reply":"error","code":…,"message":…}`. Its code is `malformed`, `exists`, or one of those in src/rejection.stet. A failed sign-in, `too_many_connections` or a line that's too long also closes the connection, as do ten idle minutes.

After a lost reply or `outcome_unknown`, it's safe to send a request again. A repeated `submit` gets `exists` with the document's number, since a requester's references are unique, and a repeated `decline` or `recall` gets `not_held`. The exception is `take_task`, which may have given out a task: ask for `held`, and get that task's text with `read_version`.

| Limit | |
|-|-|
| A text | 1 MiB |
| A caller | 100 connections at once |
| A document | 100 targets, a `max_intermediates` of 0 to 10, and a `task_seconds` of 1 to 2,592,000 |
| A requester | 100,000 documents, with `TARGET_QUOTA` targets between them, which is 250,000 if it's unset |
| A translator | 1,000 pairs, 500 tasks held at once, and a wait of an hour |
| The service | 200 languages |

`TARGET_QUOTA` is a whole number of at least 1, and any other value stops the server at its start. It counts the targets of all of a requester's documents, finished or not, until they're deleted. A `submit` that would go over it gets `too_many_targets`.

At the default, one requester can take **up to about 1.2 GB of memory**, if each target needs ten intermediates of its own. More usual documents take 80 to 200 MB: 80 with 23 targets each and one intermediate, and 200 with 100 targets behind a shared chain of ten. Allow up to a fifth more as they're translated.

## Changing a document's limit

`set_limit` replaces a document's `max_intermediates`, and replans the work that nobody has started before it replies. So a target may gain a route or become unrouted. Held and finished versions keep their routes and deadlines, and exclusions still apply. Sending the present limit changes nothing.

No version may have more intermediates than the limit, so **it can't be lowered past one that's already held or finished**, even if no target needs it. That gets `limit_too_low`, and changes nothing. To go lower, first recall that version if it's held, or correct one that it's derived from, or else delete the document and submit it again. A recalled version is on offer at once, so a colleague who is waiting may take it before the limit is lowered.

## Deadlines and exclusions

If a document has `task_seconds`, each of its tasks is due that long after it's taken, even if the server is down meanwhile. Such a task has `due_at` in `take_task` and `held`. In `status`, a version that someone holds has `taken_at` and any `due_at`. Both are RFC 3339 times in UTC.

From `due_at` on, the version is `overdue`, and `list` marks its document `"overdue":true`. Its holder can still return it, but it's also on offer to the pair's other translators, in the usual order. Whoever takes it takes it over, with a fresh deadline.

A translator whose task is declined, recalled or taken over is **excluded** from translating that document into that language, from any source, until its requester sends `readmit`. The document is planned as if they handled no pair into that language, so a target may take a detour or become unrouted. `status` lists any exclusions in `excluded`, each with `language`, `translator` and `why`, which is `declined`, `recalled` or `overdue`.

## When memory is full

`STET_MEMORY` sets the memory limit, which is otherwise the machine's. So that translators can always take and return tasks, plans stop growing well short of it: when the memory in use reaches three fifths of the limit less 48 MB, or a third of the limit if that's more. That's about 570 MB of 1 GB, and 32 MB of 96 MB. Then:

- Submissions get `try_later`, as does a correction or a `set_limit` that would make its document's plan larger.
- **Replanning waits, even for a small document.** It goes through the documents in order, and stops at the first whose plan would grow. Until there's room, the rest keep their old plans, so a target can stay unrouted or wait for a translator who has left. It resumes by itself, once documents are deleted or the limit is raised.
- Declining, recalling, readmitting and taking over still work. If the document's new plan is larger, it waits like the rest. Each exclusion takes about 200 bytes, and nothing limits their number, so mass declining could use up the room that's kept for translators.
- Translators go on taking and returning tasks, and can leave or drop a pair, however many they hold. With a limit under 96 MB, there may be no room for the longest texts.

Data that was saved under a higher limit can be past that point already. At three quarters of the limit, registrations get `try_later` too, unless they drop at least one pair and as many as they add, and only a small reserve is left for translators. It doesn't cover a long text, or a return that releases dozens of tasks, so raise the limit or delete documents. At about four fifths it runs out: leaving and deleting still work, but taking a task or dropping only a few pairs can get `try_later`. Near that point, all replanning waits if more than about 650 pairs are registered, and then any new limit gets `try_later`.

**A request that there's no memory for gets `try_later`,** and changes nothing. That can be a long line, or deleting or correcting a document, which needs room for the texts that it removes. `list` needs very little, so a requester can still find what to delete. If memory runs out while a change is being saved, the reply is `outcome_unknown`. Past about four fifths of the limit, that reply can also come for any request, and close its connection.

Replies that carry a text take turns when memory is short, and one that waits too long gets `try_later` and a closed connection.

## Damaged texts and backups

If a text is damaged on the disk, a request that needs it gets `damaged`, and changes nothing. `take_task` passes over the tasks that are made from it, at no cost in capacity, and the log names the document. Short texts that were saved next to it can be lost with it.

**The store can't remove or overwrite a damaged text.** So until it's restored, `delete` gets `damaged` for its document, as does a `correct` that would replace or requeue it. Its owner can submit the text again under another reference, but the old document stays in `list`, and counts toward their quota. Rarely, a new text that belongs next to the damaged one is refused too.

Restore it soon. The store can't tidy a damaged file, so the data folder grows, deleted texts stay in it, and in the end no text can be saved. Damage to a file's index stops the server from starting, with exit code 4.

- **To back up,** stop the server with SIGTERM, and copy the whole `--data` folder. Its files only make sense together, so don't copy it while the server runs. Keep `TRANSLATORS` and `REQUESTERS` too, since they aren't in it.
- **To restore one file,** stop the server, copy the damaged `store/*.table` file from a backup that has one of the same name, and start it again. Nothing is lost, and the tasks that were passed over are given out. The log names the file once the store has tried to merge it. Until then, compare the files that have the same name in both folders, since a table file never changes.
- **If no backup has that file,** stop the server, and replace the whole folder with a backup. All that was saved since is lost, and its document numbers will be used again, so tell the requesters and translators.

At each start, the log says that the server "doesn't know of any backup outside this machine", and advises setting **`BACKUP_SENT`**. That line comes from Stet's store, and doesn't mean that anything has failed. It's about another way to back up: `stet deploy backup` writes a tool that can copy a running store and send the copy elsewhere, leaving a receipt. If `BACKUP_SENT` names the receipt's folder, the server warns when the receipt is missing or over 26 hours old. This project doesn't test that tool. Copying the folder as above leaves no receipt, so in that case set `BACKUP_SENT=none`, which just silences the advice.

## Data from earlier builds

Data that an earlier build saved opens as it is.

- Take a backup before you upgrade from a build that had no deadlines. It can't open the data once this one has given out a task, or saved a deadline or an exclusion.
- Such a build's data takes up to a tenth more memory than it did, and the tasks that it gave out have no `taken_at`.
- Earlier data may already be past the point where plans stop growing, and its documents count toward the quota.
- Earlier data isn't checked again against today's rules. Where a translator had already overwritten the requester's correction, they can still read and correct that version.

## Known limits

- **A translator's correction can erase the requester's.** If the requester has corrected a version, and a translator then corrects one that it's derived from, it's translated afresh and the requester's text is lost.
- **A translator can renew a deadline** by leaving, registering and taking the task again. That costs them a task of their daily capacity, but doesn't exclude them.
- **A paused translator can be locked out.** With a capacity of 0, their languages don't count toward the 200. If others fill those places, resuming gets `too_many_languages`.
- **With full memory, one requester's plans can stall everyone's replanning,** until documents are deleted or the memory limit is raised.
- **At `STET_MEMORY=96M`,** one caller's 99 slow uploads can hold up `take_task` for 30 s. And a document with 100 texts of 1 MiB can't be deleted until the memory limit is raised.
- **The quota doesn't count bytes,** so one requester can fill the disk. Deadlines go on running while a full disk refuses returns, so a translator who was on time can lose their task.
- **A task keeps a deadline from a wrong clock,** even after the clock is put right.
- **A log that's cut after a crash can lose its end.** If the store's log of changes is cut short before the next start, the server starts without the lost changes, although they were confirmed.

## What others can learn

A document's texts are private, but some facts about it do get out.

- **Document numbers** come from one counter for everybody. So requesters and translators can tell from the gaps how many documents others have submitted, though not whose they are.
- **Translators are shared.** A requester can tell from their own routes which pairs someone handles, and from their wait that others are ahead of them.
- **A translator** is told the route of a version that they may read: the earlier languages, who translated them, and which were corrected. Its revision shows how many texts the document had had by then.
- **A translator's `corrected` reply** names the held and finished versions that were derived from theirs, although they weren't given those languages.
- **A translator** who may no longer read their version can return their text again, which tells them only whether it still stands.

## What's proved, and what's only tested

What's **proved** has been checked by `stet prove` for every possible input. What's **only tested** has been tried by `stet test` on examples, random histories and simulated failures.

**Routes.** It's proved that no version passes through more intermediate languages than its document's limit, since each of the planner's steps is checked as it's added. It's also proved that a reported route leads from the original to its version, through the sources, translators and correctors on record. It's only tested that routes are the shortest, use only pairs that someone handles, have no needless intermediates, and are replanned when the translators change.

**Giving out tasks.** It's proved that a task goes only to someone who handles its pair, within their capacity for the day, and with its source's present, confirmed text. It has one holder at a time, and `held` lists exactly what a translator holds. It's only tested that tasks do get given out, oldest document first, that nobody is left waiting while there's one for them, and that every target with a route is finished if people keep working.

**Keeping work.** It's proved that `submit` saves the document that it was given, and that its owner, targets and `task_seconds` never change. A task's holder can always return it, and nobody else can. A held or finished version keeps its route and translator, unless a version that it's derived from is corrected, its holder gives up the pair or is excluded, or its document is deleted. A confirmed version always has a saved text, which is replaced only under a new revision. It's only tested that saved changes survive crashes and disk faults, and that clients who race get the right answers.

**Leaving.** The release of a leaver's tasks is partly only tested. It's proved that someone who leaves or drops a pair is marked if they have tasks to give up, that each batch releases only those tasks, and that the mark stays until none is left. It's only tested that the batches run, and that `ok` waits for them.

**Corrections.** It's proved that a correction undoes exactly the held and finished versions that are derived from the corrected one, and names them in its reply. Only the requester and a version's own translator can correct it, and no translator can overwrite the requester's correction, except by correcting a version that it's derived from. If every target had a route whose pairs can all still be used, it's proved that the requeued versions keep their routes. Otherwise it's only tested that they get new ones.

**Deadlines and exclusions.** It's proved that a task is taken over only once it's due, and that `status` and `list` call it overdue from exactly then. Only its holder can decline it, and only the document's owner can recall it or readmit someone. Declining, recalling and taking over exclude the holder, and nothing else excludes anyone. An excluded translator is never given that version until they're readmitted. It's only tested that the document is then replanned around them.

**Limits.** It's proved that only a document's owner can change its limit or delete it, and that neither touches another document. A new limit is accepted unless started work is already past it. It leaves that work as it was, and gives a route to every target that can be reached within it, though working out which pairs the document may use is only tested. It's proved that `submit` keeps a requester's count of targets within the quota, and says `too_many_targets` only if it would go over. It's only tested that the count is right, and that a valid `submit` or `register` is accepted.

**Privacy.** It's proved that `read_version` gives a text to exactly those who may read it, and that `list` and `exists` name only the caller's documents. The replies to `status`, `delete`, `read_version`, `correct`, `return_task` and `decline` reveal nothing about a document in which the caller has no part. Nor do they reveal a text that the caller may not read, except their own uncorrected translation. For `recall`, `readmit` and `set_limit`, that's proved only of whether they're refused, and for other replies it's only tested. These proofs compare one reply at a time. They don't cover timing, or `try_later`, which can show that others have filled the memory.

**Status.** It's proved that `status` gives the present limit and every version, and that it and `list` call a document finished exactly when all its targets are confirmed. Which targets are unrouted, which versions are `blocked`, `ready` or `held`, the times and exclusions that are shown, and that `list` leaves nothing out are only tested.

**Where the proofs stop.** They're about the functions that carry out requests, and the changes that are saved. So it's only tested that sign-in works, that each request reaches its function with the right caller, and that its reply is sent. The proofs take the store's word for what it saves and indexes, and say nothing of a request that panics, runs out of memory, meets damaged data or is refused by a full store. So where they say that a request works, they assume that there's memory for it. All that this page says about memory, damage and connections is only tested.

## Working on it

`stet prove --thorough` and `stet test --thorough --scripts` run the proofs and the tests. The scripts in test/ try the built server at its largest sizes, with full memory, with damaged texts, with crowds of connections and on earlier builds' data. Those in slow/ time it under load, and are run by hand. NOTES.md has the rules that must always hold, and the finer ones that this page leaves out.
