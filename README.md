# textpace

A worker that splits texts into billable segments and paces them through a pool of sending numbers,
keeping each conversation on one number. All the numbers send at the same time, while it reads new
messages, replies and receipts, and writes what happens to an outcome log.

## Try it
Build it with `stet build`. demo/carrier.py plays the carrier, and prints each segment that it gets.

    python3 demo/carrier.py tmp/main run --alphabet demo/alphabet.json --pool demo/pool.json \
      --log tmp/log < demo/input.jsonl
    cat tmp/log/outcomes.jsonl
    tmp/main measure 'Pay €5 at the door' --alphabet demo/alphabet.json

For a real carrier, leave out `python3 demo/carrier.py`, and set CARRIER_URL and CARRIER_TOKEN.

`run` ends when its input has ended and it has nothing more that it can send. At SIGTERM or Ctrl-C it
only waits for open calls, and up to 1 s for the rest of a line that it has begun to read. The next run
with the same `--log` carries on, even after a crash. It exits with 1 if any input was bad or cut short,
2 for a wrong option, file or setting, and 3 if it can't use the log.

## What you supply
**The alphabet table** (demo/alphabet.json) lists encodings, and a text goes in the first that has
all its characters. Each gives the cost of its code points, the room in a `single` segment, and the
room in each segment of a `multipart` message.

**The pool** (demo/pool.json) lists the numbers. Each may send so many `segments` in any
`per_seconds`.

**Standard input** has a JSON object on each line:

    {"type":"message","id":"a1","to":"+12025550141","text":"Hi","expires":"2100-01-01T09:30:00Z"}
    {"type":"reply","from":"+12025550141","text":"STOP"}
    {"type":"receipt","id":"a1","part":1,"status":"delivered"}
    {"type":"service","number":"+12025550101","in_service":false}

A receipt is for one segment, counting from 1, and its status is `delivered` or `undelivered`.

**The carrier** gets a POST for each segment, with a bearer token and a JSON body of `id`, `part`,
`parts`, `from`, `to`, `encoding`, `text` and `expires`. A 2xx accepts the segment, and 400, 413 or 422
rejects it. Anything else is tried again. The carrier has to drop a repeat of the same
`idempotency-key` header, and to act on a call within 10 seconds if at all.

## The outcome log
Each line of outcomes.jsonl has an `event` and the time `at`. Keep the file: it's the only record of
opt-outs, conversations and queued messages. It holds the texts, so only its owner can read it.

| Event | Meaning |
|-|-|
| `queued` | The message has its number, its segments and a `predicted_start` |
| `refused` | It wasn't queued, for a `reason` such as `too_late` or `opted_out` |
| `duplicate` | Its id was queued before, so this copy was skipped |
| `moved` | Its number went out of service, and it has another |
| `sending`, `answered` | One call to the carrier began, or ended |
| `confirmed` | A segment's answer was lost, but its receipt says that it arrived, so it counts as accepted |
| `sent` | The carrier accepted all its `segments` |
| `unsent` | It was given up for a `reason`, after `segments_sent` |
| `unconfirmed` | The same, but an answer was lost, so one more segment may have gone |
| `part_delivered`, `delivered`, `undelivered` | Receipts say that one segment arrived, that all did, or that one didn't |
| `receipt_ignored` | A receipt was a repeat, came after the verdict, or matched nothing sent |
| `opted_out`, `replied` | A reply asked to stop, or didn't |
| `service`, `bad_input` | A number left or rejoined service; an input line was skipped |

The log is never trimmed, and each start reads and copies it. A million messages that were queued and
then opted out took 10 s, 900 MB of memory and 500 MB of log, and the next start took 6 s.

## What's proved, and what isn't
The proofs are about measuring a text, the state that the log's events build up, and the dispatcher
that decides on those events and calls. They hold for every input.

**Splitting.** A text goes in the first encoding that has all its characters, at the table's costs.
Its segments are runs of whole characters, and join up to the text. Each fits, and none ends while the
next character would still fit. Measuring fails only for the reason that it gives. A queued message has
the id, recipient, expiry and text that were submitted. Where one character ends is the unicode
library's answer, and is only tested.

**The limit.** A number has one call open at most. A call stays open until its answer is recorded, and
is then counted once, on its own number, 10 s later if the answer was lost. Nothing else changes the
count. A call is only begun by a number that's in the pool, in service, and under the pool's limit by
that count. That the worker reports each answer truly, after its call has ended, is only tested.

**The same number.** A recipient's number goes on record when a message of theirs is queued or moved,
and the dispatcher never changes it while that number is in service. Each call comes from the number
on record. A recipient who needs a number gets one in service with the least burden. Working out the
burdens is only tested, and so is following the input's service changes.

**Expiry and opt-out.** The dispatcher never starts a message at or after its expiry, or to a
recipient on record as opted out, and no event undoes an opt-out. Recognizing a request to stop, and
who made it, is only tested. So is hearing one that comes while a call is being logged, in time to
withdraw that call.

**Order and progress.** Each number sends in the order that messages joined its queue, and a moved
message joins at the back. Whenever the dispatcher is asked for calls, it begins every one that's due
(`is_due` in src/rules.stet). Asking it on time, the rests after failures, and moving or giving up a
message that can't go are only tested.

**One outcome.** No id is queued twice. A message stays queued until its outcome is recorded, and
never comes back. It goes on to its next segment when one is recorded as accepted or `confirmed`, and
only then. That it does reach an outcome, and that those records are true, is only tested.

**Only tested,** besides: predictions, receipts, reading the input, the clocks, the HTTP calls, and
writing and replaying the log, so all that a rule needs to survive a restart.
- Random stories of messages, answers, receipts, opt-outs, outages, crashes and changed pools are
  checked from outside. That covers the rules, each choice of number, each reason for refusing a message
  or giving it up, and each `predicted_start`. Their calls are reported to take no time, so the allowance
  for a slow carrier, which is approximate, only has example tests.
- The whole program is run through simulated crashes, power cuts, and disk and carrier faults.

**Checked at run time:** the expiry, the opt-outs and the number once more just before a call, that the
unicode library leaves none of a text over, and that each event fits those before it, both when it's
recorded and when the log is read.
