# Notes

## Open questions about the spec
- **What is a "new" message?** One whose first segment the carrier hasn't accepted. Once it has, the
  rest follow even past the expiry or an opt-out, since a phone can't show half a message.
- **What happens to a message that's predicted to be late?** It's refused at once, so that its
  author can try another way. Each number sends in order of arrival, so an urgent code doesn't
  overtake reminders that were already promised a time.
- **Can a recipient opt back in?** The spec gives no way, so there is none. An opt-out is for good,
  and covers every number in the pool. A reply of START is only logged.
- **What is a character?** What a person sees as one, so a flag or a letter with its accents stays
  in one segment.
- **How is the carrier reached?** The spec names no protocol. README.md gives the one chosen here.
- **May one bad message hold up its number?** It does. If the carrier always answers it with, say, 404
  or 500, it's tried until its own expiry while those behind it expire. Giving up sooner would throw
  messages away when the token or the URL is wrong.
- **Which replies ask to stop?** The word lists below are a guess. They miss "Don't text me again",
  "remove me" and "just stop", and they opt out "Please stop by the back door" for good.
- **Can a reply's number come without its country code?** It's assumed not. A STOP from (202) 555-0141
  is put down to +2025550141, and its sender still gets texts. A default country would mend that.
- **How exact must a prediction be?** It counts queued messages that will expire before their turn, so
  after a long pause it refuses some that would have gone. It's too hopeful until it has learned that
  the carrier is slow, and just after a lost call. Being exact means going through the queue each time.
- **Must a recipient's messages stay in order when their number leaves service?** One that was in a
  call moves after the rest, so an old code can follow a new one. The rest could wait for that call.
- **Should the worker start if the end of its log is unreadable?** It does, as that's what a power cut
  leaves. A disk fault there looks the same, and can lose opt-outs. It could wait for an operator.
- **How long may Retry-After rest a number?** Up to a day, across restarts, and its recipients wait.
- **How long is the log kept?** For ever, texts and all, so memory and the time to start keep growing.
  Trimming it needs a limit on how late a receipt or a repeated id may come.

## Rules that must always hold
1. No number sends more segments than its limit allows, in any stretch of time.
2. My text arrives as it was written: every segment fits, and no character is split between two.
3. I keep hearing from the same number for as long as it's in service.
4. No message starts after its expiry.
5. No message to me starts after I've asked to stop.
6. No message is lost or sent twice: each one that's queued ends with one outcome in the log, even
   if the worker is killed and started again.

## Other rules that a user would notice
- A message starts when the worker begins its first call, which has to be strictly before its expiry.
- An opt-out counts from when the worker reads it. Input that's already waiting is read before more
  is sent, so a flood of input holds sending back while it lasts.
- A call is logged before it's made. If an opt-out, the expiry, the loss of its number or a signal
  comes between the two, it's withdrawn: it's logged as `deferred`, and counts as a failed call.
- A reply asks to stop if STOP, STOPALL, UNSUBSCRIBE, OPTOUT or REVOKE begins it or stands by itself,
  as in "Wrong number. STOP". So does one that's just CANCEL, END or QUIT, or has a phrase such as
  "please stop" (src/replies.stet). Case doesn't matter. Only English is recognized. The text that a
  phone's reaction quotes, as in Liked “…”, doesn't count.
- A message's `to` is a + and 7 to 15 digits. A reply's `from` may be punctuated in any way, but needs
  its country code. A 00, 011 or 0011 before that, a "(0)", an extension and a host are ignored. One
  that begins with any other 0 is bad input.
- A broken character in a reply is read as U+FFFD. In any other line it's bad input.
- The least burdened number is the one that could start a message soonest. Ties go to fewer queued
  segments, then fewer recipients, then the pool's order.
- A prediction counts the queue, less what has expired, the limit, any pause and how long recent calls
  took. It's an estimate, so a queued message can still expire.
- An id that was queued can never be used again. One that was refused can.
- Every call counts against the limit from when it ends, even one that failed. One whose answer was
  lost counts from 10 s later, and those after it count from no sooner than that. A number has one call
  open at a time, and may use its limit in a burst.
- After a failed call a number rests for 1 s, doubling up to 30 s, or for the carrier's Retry-After if
  that's longer. Its whole queue waits.
- A started message is given up once it has expired and a segment has failed five times in a row.
- When a number goes out of service or leaves the pool file, its waiting messages go to the back of
  other queues, and those recipients don't move back. A message that may have started is given up.
- A number stays out of service across restarts. With none in service, new messages are refused and
  queued ones wait, for the next run if the input has ended.
- A sending number is the same one with or without its +. Calls use the pool file's spelling.
- A limit that's changed between runs also counts the calls that were made before.
- The first receipt for a segment stands. `delivered` can come before `sent`, or after `unconfirmed`.
- Setting the clock during a run moves expiries, but not the pace. Between runs, the pace goes by the
  times in the log.
- Damage in the log keeps the worker from starting if a line of a later batch can still be read.
  Otherwise it's taken for a crash's, and all from there on is dropped with a warning.
- Only one worker at a time can use a log, and workers with different logs mustn't share numbers.
