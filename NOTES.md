# Notes

## Open questions
- **Who confirms a version?** The spec doesn't say. Here a version is confirmed once its translator has returned it and the server has saved it, and an original once it's submitted. There's no review step, since a requester often can't read the intermediate language. A mistake is put right by a correction.
- **Is a lost connection leaving?** Here it isn't, because a translation takes hours and a task is held until its text is returned. A translator leaves by saying so, or when the operator withdraws their token. So the tasks of someone who vanishes stay held until the operator does that.
- **What does daily capacity count?** Here it's tasks delivered in one UTC day, whatever their length.
- **Is a translator who is full for today "available"?** Here they are, so the task waits for tomorrow, and doesn't go through one more language.

## Rules that must always hold
1. No version passes through more intermediate languages than I allowed.
2. I'm only given a task in a pair that I handle, and only after its source is confirmed.
3. Correcting a version requeues exactly the translations derived from it, so nothing made from an outdated text counts as finished.
4. The route reported for a finished version is the one that its text really took.
5. No work is lost. A task stays with one translator until they return it, leave or its source is corrected, and replanning or a crash never undoes a confirmed version.
6. I'm never given more tasks in a day than my capacity.
7. Nobody sees or changes my document, except translators, for the part that they were given.
