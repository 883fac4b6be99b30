# Reviews

## 2027-01-09, of 1a2151b
One small bug. Times below are UTC.

### What I tried
On the built server:
- 3,000 plays on up to three devices, shuffled, repeated and uploaded 16 batches at once, and then a
  kill and a restart. Times, hints and usual times all matched a model of my own.
- Odd events beside a good finish (half a surrogate pair, deep nesting, repeated names, many forms of
  time), the ends of the calendar, the largest body, odd names and titles, and an editor's cursor in
  a solver's hands.
- Leaving during uploads, which left no play behind. Restoring a puzzle in the first version's data.
  A second server on the same data, which is refused. A journal cut in half, from which the server
  starts with what's left, and logs that.
- Ten years of nearly full plays, whose streak, history and pace take 0.4 s each. A difficulty for 300
  solvers with ten years of hinted solves takes 0.2 s, about 25 times README.md's figure per solver.

On the simulated clock: deadlines, late publishing, and appeals with withdrawals, restorations,
decisions and a restart.

### Bug: a finish that arrives before the deadline is late if it has to wait for its turn
It takes a device whose clock is fast, and a wait that spans the deadline, so it will be rare.

- **Input,** in a scenario test. The puzzle of 2027-03-01 is published that morning, and is due at
  12:00 on the 2nd. At 11:59:55 on the 2nd, with `set_disk_fault(:slow(1s))`, Ann's tablet sends eight
  uploads at once, of one hint each. 100 ms later her phone, which is two minutes fast, sends
  `{"puzzle":"2027-03-01","device":"phone","kind":"finish","at":"2027-03-02T12:02:00Z"}`.
- **Right answer:** the day is `solved`. NOTES.md says "A finish that reaches the server before the
  deadline is on time, whatever its own timestamp says." Bo, who sent the same finish at 11:59:55 with
  nothing ahead of it, has `solved`.
- **What it did:** it replied at 12:00:04 with `accepted` 1. Ann's play has `is_on_time` false, and
  her day is `missed`.

### For the owner to decide
README.md or NOTES.md allows each of these, but each could hurt someone. I saw them all.

1. **A restored puzzle can never break a streak,** though the ticket says "an ordinary puzzle again".
   A mistyped withdrawal gives everyone a free day for good, even if it's undone days before the
   release. It also gets around the bar on deciding one's own appeal: an editor who got 403 for that
   withdrew and restored the day, and their streak went from 9 to 11, as did another solver's. The
   list of puzzles then shows nothing of it but `can_break_streak` false.
2. **A chief can't be dismissed, and no password can be changed.** A second chief's
   `DELETE /editors/chief` gets 403 `outranked`. So a chief who quits without deleting their account,
   or whose password leaks, keeps every power.
3. **A phone that died can put a false time into a pace.** It opens at 08:00, and never pauses. A tablet
   solves the puzzle from 19:00 to 19:05. At 20:00 the phone sends an open and a pause in one
   millisecond. The time is 11 h 5 min, and is marked complete. An app that rounds its times to seconds
   could well send that.
4. **An editor can read one solver's percentage.** Where just one real solver is compared, two made-up
   accounts, one very fast and one very slow, make the difficulty that solver's own 133. It doesn't
   say whose it is.
5. **Anyone can mend their own streak.** A finish dated 1970, sent eight days after the deadline, took
   a streak from 8 to 12. Editors never see it, so appeals bind only the honest.
6. **A clock that's wrong by hours ruins a time.** After a ten-minute solve on a phone, a finish from a
   tablet whose clock is over an hour slow turned the time to 0 ms, marked incomplete. A finish dated
   9999 gave a complete time of nearly 8,000 years.
7. **A puzzle that's published late can take back a record.** Ann had solved March 1 to 5 and 7, and
   was shown 6. The puzzle for the 6th was published at 23:00 that day. Her streak and her longest
   fell to 5 at once, and 13 hours later she had missed it.

## 2027-01-09, of cebf865
No new bug. The code is the same as in the review above, so its bug and its seven gaps still stand.

### What I tried
On the built server. To get missed days, I began from data that an older version had saved, built in
a scratch copy to backdate its puzzles.
- Six runs of 500 random steps for 12 solvers: appeals and decisions three at a time, late and on-time
  finishes, withdrawals, restorations, kills, and an upgrade partway. Every streak, history, list of
  appeals and queue, read in small pages, matched a model of my own.
- An outage day that 20,000 solvers appealed. The queue's pages had each once, in order. After its
  withdrawal, the queue took 0.25 s to pass over them.
- The plays' files cut short, missing, swapped, changed by a bit, cut while in use, and behind a link.
  Damage stopped the start or gave 500, and never a wrong streak.
- Full plays from before the wrong-clock ticket, going back to that version (refused), and a kill
  while 29 leavers' plays were being deleted.
- 3,000 uploads at once from one solver, which didn't delay another's finish, and 500 solvers each
  uploading 250 puzzles at once (2.3 s in all).
- Huge keys and numbers beside a finish, other content types, a hang-up during an upload, the last
  fraction of a millisecond before a deadline, reused idempotency keys, and the 21st session.

On the simulated clock: a full disk, a session's 30th day, a server clock that jumps ahead and comes
back, and a leaver's note, device and name, which were in no file a day later.

### For the owner to decide
I saw each of these. An owner could have wanted them, but each could hurt someone.

1. **A wrong password can delete an account.** Within ten minutes of a login, `DELETE /me` with
   `{"password":"not my password"}` got 204, and a 400-day streak was gone for good. After ten minutes
   it gets 403. So an app's "confirm with your password" protects nothing in that time. README.md says
   to send `password`, and neither it nor NOTES.md mentions the ten minutes.
2. **Nobody can remove or block a solver who abuses the service.** One new account stored 400 full
   plays, about 30 MB, in 5 s, and anyone may join. On a full disk, finishes, grants and leaving all
   got 507. With 200 accounts each sending a batch that cycles through 26 nearly full plays, another
   solver's finish waited 3.5 s, and all 200 batches ran out of time and got 500.
3. **A solver can't take back or add to an appeal.** Ann's appeal of March 4 went unanswered. For the
   five days that I watched, editors could tell from its `streak` which days she solved, and her appeal
   of a new miss got 409 `appeal_open`. A desk's only editor can never have their own appeal decided.
4. **A lost open can leave a false time marked complete.** A tablet is in use from 08:00 to 08:31, but
   only its pause arrives. The phone opens at 08:29 and finishes at 08:30. The time is one minute and
   complete, so it can be a best time. It becomes 30 minutes only if that open turns up.
5. **The chief can't see who the editors are.** No route lists them, so one whose name is forgotten
   keeps the role. Appointing goes by name alone, and a stranger can join as `аnn`, with a Cyrillic
   first letter, beside `ann`. Names in the queue can be imitated in the same way.
