# textpace

A worker that splits texts into billable segments and paces them through a pool of sending numbers,
keeping each conversation on one number. All the numbers send at the same time, while it reads new
messages, replies and receipts, and writes what happens to an outcome log.

## Try it
Build it with `stet build`. demo/carrier.py plays the carrier, and prints each segment that it gets.

    python3 demo/carrier.py tmp/main run --alphabet demo/alphabet.json --pool demo/pool.json \
      --log tmp/log < demo/input.jsonl
    cat tmp/log/outcomes.jsonl
    tmp/main measure 'Pay €5 at the door' --alphabet demo/alphabet.json

For a real carrier, leave out `python3 demo/carrier.py`, and set CARRIER_URL and CARRIER_TOKEN.

`run` ends when its input has ended and it has nothing more that it can send. At SIGTERM or Ctrl-C it
only waits for open calls. The next run with the same `--log` carries on, even after a crash. It exits
with 1 if any input was bad, 2 for a wrong option, file or setting, and 3 if it can't use the log.

## What you supply
**The alphabet table** (demo/alphabet.json) lists encodings, and a text goes in the first that has
all its characters. Each gives the cost of its code points, the room in a `single` segment, and the
room in each segment of a `multipart` message.

**The pool** (demo/pool.json) lists the numbers. Each may send so many `segments` in any
`per_seconds`.

**Standard input** has a JSON object on each line:

    {"type":"message","id":"a1","to":"+12025550141","text":"Hi","expires":"2100-01-01T09:30:00Z"}
    {"type":"reply","from":"+12025550141","text":"STOP"}
    {"type":"receipt","id":"a1","part":1,"status":"delivered"}
    {"type":"service","number":"+12025550101","in_service":false}

A receipt is for one segment, counting from 1, and its status is `delivered` or `undelivered`.

**The carrier** gets a POST for each segment, with a bearer token and a JSON body of `id`, `part`,
`parts`, `from`, `to`, `encoding`, `text` and `expires`. A 2xx accepts the segment, and 400, 413 or 422
rejects it. Anything else is tried again. The carrier has to drop a repeat of the same
`idempotency-key` header, and to act on a call within 10 seconds if at all.

## The outcome log
Each line of outcomes.jsonl has an `event` and the time `at`. Keep the file: it's the only record of
opt-outs, conversations and queued messages. It holds the texts, so only its owner can read it.

| Event | Meaning |
|-|-|
| `queued` | The message has its number, its segments and a `predicted_start` |
| `refused` | It wasn't queued, for a `reason` such as `too_late` or `opted_out` |
| `duplicate` | Its id was queued before, so this copy was skipped |
| `moved` | Its number went out of service, and it has another |
| `sending`, `answered` | One call to the carrier began, or ended |
| `sent` | The carrier accepted all its `segments` |
| `unsent` | It was given up for a `reason`, after `segments_sent` |
| `unconfirmed` | The same, but an answer was lost, so one more segment may have gone |
| `part_delivered`, `delivered`, `undelivered` | Receipts say that one segment arrived, that all did, or that one didn't |
| `receipt_ignored` | A receipt was a repeat, came after the verdict, or matched nothing sent |
| `opted_out`, `replied` | A reply asked to stop, or didn't |
| `service`, `bad_input` | A number left or rejoined service; an input line was skipped |

The log is never trimmed, and each start reads and copies it. A million messages that were queued and
then opted out took 10 s, 900 MB of memory and 500 MB of log, and the next start took 6 s.

## What's proved, and what isn't
Proved, for every input:
- Given each character's cost, the cuts fall between characters and leave none out. Every segment
  fits, and none ends while the next character would still fit.
- The function that chooses each call never starts a message at or after its expiry, or to a
  recipient on record as opted out. It only picks the recipient's number on record, and only while
  that's in service and under its limit by the segments counted so far.
- No event undoes an opt-out.
- The function that assigns numbers keeps a recipient's number if it's in service. Otherwise it picks
  one in service with the least burden, if there is any.

Only tested: finding the characters and their costs, recognizing a request to stop, working out
burdens and predictions, receipts, and the bookkeeping that feeds those functions, such as counting
every call and remembering each recipient's number. So is the rule that no message is lost or sent
twice. The tests check the rules from outside on random stories, and run the whole program through
simulated crashes, power cuts, and disk and carrier faults.

Checked at run time: the expiry once more just before a first segment's call, and that the log adds
up when it's read.
