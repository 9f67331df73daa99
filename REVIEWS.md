# Reviews

## 2027-01-07, at 617f7a3
One small bug, in the wording of a refusal. No wrong coins, owners or saved data were found. Each
case below starts from a new village with `--seed 1`, after `found acme`.

### Bug
**`send` says that a goat at home is out, if it's named twice.**
- Input: `send manor clover clover`.
- Right answer: `No: there's only one Clover.` That's what `imagine manor clover clover` says, and
  NOTES.md has `imagine` refused as `send` would be.
- What it did: `No: Clover is out in a garden.` That's false, and `yard` shows her at home before
  and after. Nothing else is harmed. A line of src/commands.tests expects this refusal.

### For the owner to decide
README.md or NOTES.md owns up to each of these, but they can hurt a player.
1. **One player can top the league with spare firms.** At each bell, one of two spares sends its first
   goat to the mill. acme hurdles that goat off and leads the rest out, and the one that's left is
   the next bell's job. That made 1,610 in fees in 40 jobs, one a bell, and lost no goat.
2. **One firm is paid for fetching a goat that it sold.** Type `send vicarage queenie hazel`,
   `hurdle vicarage hazel`, `sell hazel` and `open vicarage`. After a bell, `send vicarage queenie`
   and `open vicarage` pay 32 more in fees, for Hazel alone.
3. **One connection can shut a job to every lure.** It founded eight firms and sent 22 goats to the
   mill, all for free. acme's `send mill hazel` was then refused for lack of room.
4. **Firms never close, so names and room can be used up for good.** One address founded 60 at once,
   and 60 more after a restart. At 60 an hour it would fill the village in a week. A player who
   hangs up before the reply to `found` has no key, and the name stays taken.

### What was tried
All of it was on the built server.
- **Random play:** three games of 500 bells, with 3, 12 and 40 firms, against a model written for
  this review. It checked who follows whom, previews, gates, hurdles, sales, fees, wages, roses,
  deadlines and the league. No goat was out for more than 35 bells.
- **Odd input:** firms named `parish`, `farm`, `--` and `hurdle`, NULs, bad UTF-8, tabs, capitals,
  lines of 256 and 257 bytes, a line split by news, a last line with no end, and wrong keys.
- **Saved data:** kills and shutdowns under 20 busy players kept every confirmed sale. A second
  server on the same folder is refused, and a linked folder works. Three villages saved by the first
  finished build opened with the same yards, and their goats came home. With a journal cut short by
  hand, the server either refused to start, or logged the cut and carried on from what was left.
- **Load:** 3,000 players stayed connected through 45 seconds of one firm's flood, with another's
  slowest reply at 44 ms and 50 MB in use. Two minutes at `--bell 10ms` grew neither memory nor the
  data folder past a few MB.
