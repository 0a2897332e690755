# Relay Translation Queue

A TCP work queue for a language service. Translators register their language pairs and daily capacity, and requesters submit a text with its target languages. Where a pair has no translator, the server routes the text through intermediate languages, shares those versions among the targets, and releases each stage when its source is confirmed. It replans when someone leaves, requeues what a correction makes outdated, and reports the route behind every version.

## Running it

Build it with `stet build`. The two variables list who may sign in, as comma-separated `name:token` pairs. Use random tokens of at least 16 bytes.

```bash
export TRANSLATORS=ann:example-token-of-ann,bo:example-token-of-bo
export REQUESTERS=rita:example-token-of-rita
tmp/main --listen 127.0.0.1:9000 --data data
```

The queue is saved in the `--data` folder. Connections aren't encrypted, so put a TLS tunnel in front of it on any network that you don't trust.

In another bash shell, this takes a text from English to Maltese by way of French:

```bash
ask() {  # ask ROLE NAME REQUEST
  exec 3<> /dev/tcp/127.0.0.1/9000
  printf '{"op":"sign_in","role":"%s","token":"example-token-of-%s"}\n%s\n' "$@" >&3
  head -n 2 <&3 | tail -n 1
}

ask translator ann '{"op":"register","pairs":[{"from":"en","to":"fr"}],"daily_capacity":5}'
ask translator bo '{"op":"register","pairs":[{"from":"fr","to":"mt"}],"daily_capacity":5}'
ask requester rita '{"op":"submit","reference":"memo","language":"en","targets":["mt"],"max_intermediates":1,"text":"Hello"}'

ask translator bo '{"op":"take_task"}'
# {"reply":"no_task","reason":"nothing_ready"}
ask translator ann '{"op":"take_task"}'
# {"reply":"task","task":{"document":1,"from":"en","to":"fr","source_revision":1},"text":"Hello"}
ask translator ann '{"op":"return_task","document":1,"language":"fr","source_revision":1,"text":"Bonjour"}'
ask translator bo '{"op":"take_task"}'
# {"reply":"task","task":{"document":1,"from":"fr","to":"mt","source_revision":2},"text":"Bonjour"}
ask translator bo '{"op":"return_task","document":1,"language":"mt","source_revision":2,"text":"Bonġu"}'

ask requester rita '{"op":"read_version","document":1,"language":"mt"}'
# {"reply":"version","revision":3,"route":[{"from":"en","to":"fr","translator":"ann"},{"from":"fr","to":"mt","translator":"bo"}],"text":"Bonġu"}
ask requester rita '{"op":"correct","document":1,"language":"fr","revision":2,"text":"Salut"}'
# {"reply":"corrected","revision":4,"requeued":["mt"]}
```

## The protocol

Each request is a JSON object on one line, whose `op` names it. It gets one line in return, whose `reply` names its kind. A change is answered only once it's on disk.

| Who | `op` | Fields | `reply` |
|-|-|-|-|
| anyone, first | `sign_in` | `role` (`translator` or `requester`), `token` | `welcome` |
| translator | `register` | `pairs`, `daily_capacity` | `ok`. It replaces any earlier registration |
| translator | `leave` | | `ok` |
| translator | `take_task` | optional `wait_seconds` | `task`, or `no_task` with the `reason` `nothing_ready`, `at_capacity` or `holding_too_many` |
| translator | `held` | | `held`, with the `tasks` that they have yet to return |
| translator | `return_task` | `document`, `language`, `source_revision`, `text` | `confirmed`, with the new `revision` |
| requester | `submit` | `reference`, `language`, `targets`, `max_intermediates`, `text` | `status`, with the `document`'s number |
| requester | `status` | `document` | `status`, with `finished`, the `unrouted` targets, and each version's `route` and `state`, which is `blocked`, `ready`, `held` or `finished` |
| requester | `list` | optional `after`, a document's number | `list`, with the next 100 `documents` |
| requester | `delete` | `document` | `ok`. Its texts and tasks go too |
| either | `read_version` | `document`, `language` | `version`, with its `revision`, `route` and `text` |
| either | `correct` | `document`, `language`, the `revision` that it replaces, `text` | `corrected`, with the new `revision` and what was `requeued` |

A language is a lower-case code, such as `mt` or `pt-br`. A revision is a number that stands for one exact text within a document. A step of a route has `corrected_by` if its version was corrected.

A refusal is `{"reply":"error","code":…,"message":…}`. Its code is `malformed`, `exists`, or one of those in src/rejection.stet. A failed sign-in or a line that's too long also closes the connection, as do ten idle minutes.

After a lost reply or `outcome_unknown`, it's safe to send a request again. A repeated `submit` gets `exists` with the document's number, since a requester's references are unique. The exception is `take_task`, which may have given out a task: ask for `held`, and get that task's text with `read_version`.

| Limit | |
|-|-|
| A text | 1 MiB |
| A document | 100 targets, and a `max_intermediates` of 0 to 10 |
| A requester | 100,000 documents. With 23 targets each, those take about 800 MB of memory |
| A translator | 1,000 pairs, 500 tasks held at once, and a wait of an hour |
| The service | 200 languages |

## What's proved, and what isn't

**Proved**
- No document has a version with more intermediate languages than its limit, and that limit never changes. This doesn't rest on the planner: each of its steps is checked as it's added.
- Taking a task only ever gives one in a pair that the translator has registered, whose source is confirmed and which nobody else holds. It's refused at their daily capacity, and counts toward it.
- A translation that's held or finished is always of its source's present revision. Only its holder, naming that revision, can confirm it.
- A correction requeues every version whose route passes through the corrected one, and no other.
- Replanning leaves every held or finished version as it was.
- A reported route leads from the original to its version, through the sources and translators that the document has on record.
- A requester can't read or correct another's versions, and a translator can't correct one that they didn't translate.

These are about the functions that make the decisions, and take the store's word for what it saves. That each request calls them with the right caller and day, and saves the right text under each revision, is only tested.

**Checked on every change:** whoever holds a task still handles its pair. Nothing is saved otherwise.

**Only tested**
- That the planner finds a shortest route whenever there's one, and shares intermediates. Its sharing is greedy, so it may not use the fewest possible.
- That leaving releases tasks and starts a replan, and that every target with a route is finished if people keep working. Random histories are compared with a plain record for these.
- What a translator may read, sign-in, waiting, races between clients, and that confirmed changes survive crashes and disk faults.

test/run.py tries the built server at its largest sizes, and slow/load.py times it under load. NOTES.md has the open questions and the finer rules.
