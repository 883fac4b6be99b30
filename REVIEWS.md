# Reviews

## 2027-01-09, of 1a2151b
One small bug. Times below are UTC.

### What I tried
On the built server:
- 3,000 plays on up to three devices, shuffled, repeated and uploaded 16 batches at once, and then a
  kill and a restart. Times, hints and usual times all matched a model of my own.
- Odd events beside a good finish (half a surrogate pair, deep nesting, repeated names, many forms of
  time), the ends of the calendar, the largest body, odd names and titles, and an editor's cursor in
  a solver's hands.
- Leaving during uploads, which left no play behind. Restoring a puzzle in the first version's data.
  A second server on the same data, which is refused. A journal cut in half, from which the server
  starts with what's left, and logs that.
- Ten years of nearly full plays, whose streak, history and pace take 0.4 s each. A difficulty for 300
  solvers with ten years of hinted solves takes 0.2 s, about 25 times README.md's figure per solver.

On the simulated clock: deadlines, late publishing, and appeals with withdrawals, restorations,
decisions and a restart.

### Bug: a finish that arrives before the deadline is late if it has to wait for its turn
It takes a device whose clock is fast, and a wait that spans the deadline, so it will be rare.

- **Input,** in a scenario test. The puzzle of 2027-03-01 is published that morning, and is due at
  12:00 on the 2nd. At 11:59:55 on the 2nd, with `set_disk_fault(:slow(1s))`, Ann's tablet sends eight
  uploads at once, of one hint each. 100 ms later her phone, which is two minutes fast, sends
  `{"puzzle":"2027-03-01","device":"phone","kind":"finish","at":"2027-03-02T12:02:00Z"}`.
- **Right answer:** the day is `solved`. NOTES.md says "A finish that reaches the server before the
  deadline is on time, whatever its own timestamp says." Bo, who sent the same finish at 11:59:55 with
  nothing ahead of it, has `solved`.
- **What it did:** it replied at 12:00:04 with `accepted` 1. Ann's play has `is_on_time` false, and
  her day is `missed`.

### For the owner to decide
README.md or NOTES.md allows each of these, but each could hurt someone. I saw them all.

1. **A restored puzzle can never break a streak,** though the ticket says "an ordinary puzzle again".
   A mistyped withdrawal gives everyone a free day for good, even if it's undone days before the
   release. It also gets around the bar on deciding one's own appeal: an editor who got 403 for that
   withdrew and restored the day, and their streak went from 9 to 11, as did another solver's. The
   list of puzzles then shows nothing of it but `can_break_streak` false.
2. **A chief can't be dismissed, and no password can be changed.** A second chief's
   `DELETE /editors/chief` gets 403 `outranked`. So a chief who quits without deleting their account,
   or whose password leaks, keeps every power.
3. **A phone that died can put a false time into a pace.** It opens at 08:00, and never pauses. A tablet
   solves the puzzle from 19:00 to 19:05. At 20:00 the phone sends an open and a pause in one
   millisecond. The time is 11 h 5 min, and is marked complete. An app that rounds its times to seconds
   could well send that.
4. **An editor can read one solver's percentage.** Where just one real solver is compared, two made-up
   accounts, one very fast and one very slow, make the difficulty that solver's own 133. It doesn't
   say whose it is.
5. **Anyone can mend their own streak.** A finish dated 1970, sent eight days after the deadline, took
   a streak from 8 to 12. Editors never see it, so appeals bind only the honest.
6. **A clock that's wrong by hours ruins a time.** After a ten-minute solve on a phone, a finish from a
   tablet whose clock is over an hour slow turned the time to 0 ms, marked incomplete. A finish dated
   9999 gave a complete time of nearly 8,000 years.
7. **A puzzle that's published late can take back a record.** Ann had solved March 1 to 5 and 7, and
   was shown 6. The puzzle for the 6th was published at 23:00 that day. Her streak and her longest
   fell to 5 at once, and 13 hours later she had missed it.
