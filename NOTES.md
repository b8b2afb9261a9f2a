# Notes

## Open questions about the spec
- **What is a "new" message?** One whose first segment the carrier hasn't accepted. Once it has, the
  rest follow even past the expiry or an opt-out, since a phone can't show half a message.
- **What happens to a message that's predicted to be late?** It's refused at once, so that its
  author can try another way. Each number sends in order of arrival, so an urgent code doesn't
  overtake reminders that were already promised a time.
- **Can a recipient opt back in?** The spec gives no way, so there is none. An opt-out is for good,
  and covers every number in the pool. A reply of START is only logged.
- **What is a character?** What a person sees as one, so a flag or a letter with its accents stays
  in one segment.
- **How is the carrier reached?** The spec names no protocol. README.md gives the one chosen here.

## Rules that must always hold
1. No number sends more segments than its limit allows, in any stretch of time.
2. My text arrives as it was written: every segment fits, and no character is split between two.
3. I keep hearing from the same number for as long as it's in service.
4. No message starts after its expiry.
5. No message to me starts after I've asked to stop.
6. No message is lost or sent twice: each one that's queued ends with one outcome in the log, even
   if the worker is killed and started again.
