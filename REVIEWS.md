# Reviews

## 2027-01-07, at 617f7a3
One small bug, in the wording of a refusal. No wrong coins, owners or saved data were found. Each
case below starts from a new village with `--seed 1`, after `found acme`.

### Bug
**`send` says that a goat at home is out, if it's named twice.**
- Input: `send manor clover clover`.
- Right answer: `No: there's only one Clover.` That's what `imagine manor clover clover` says, and
  NOTES.md has `imagine` refused as `send` would be.
- What it did: `No: Clover is out in a garden.` That's false, and `yard` shows her at home before
  and after. Nothing else is harmed. A line of src/commands.tests expects this refusal.

### For the owner to decide
README.md or NOTES.md owns up to each of these, but they can hurt a player.
1. **One player can top the league with spare firms.** At each bell, one of two spares sends its first
   goat to the mill. acme hurdles that goat off and leads the rest out, and the one that's left is
   the next bell's job. That made 1,610 in fees in 40 jobs, one a bell, and lost no goat.
2. **One firm is paid for fetching a goat that it sold.** Type `send vicarage queenie hazel`,
   `hurdle vicarage hazel`, `sell hazel` and `open vicarage`. After a bell, `send vicarage queenie`
   and `open vicarage` pay 32 more in fees, for Hazel alone.
3. **One connection can shut a job to every lure.** It founded eight firms and sent 22 goats to the
   mill, all for free. acme's `send mill hazel` was then refused for lack of room.
4. **Firms never close, so names and room can be used up for good.** One address founded 60 at once,
   and 60 more after a restart. At 60 an hour it would fill the village in a week. A player who
   hangs up before the reply to `found` has no key, and the name stays taken.

### What was tried
All of it was on the built server.
- **Random play:** three games of 500 bells, with 3, 12 and 40 firms, against a model written for
  this review. It checked who follows whom, previews, gates, hurdles, sales, fees, wages, roses,
  deadlines and the league. No goat was out for more than 35 bells.
- **Odd input:** firms named `parish`, `farm`, `--` and `hurdle`, NULs, bad UTF-8, tabs, capitals,
  lines of 256 and 257 bytes, a line split by news, a last line with no end, and wrong keys.
- **Saved data:** kills and shutdowns under 20 busy players kept every confirmed sale. A second
  server on the same folder is refused, and a linked folder works. Three villages saved by the first
  finished build opened with the same yards, and their goats came home. With a journal cut short by
  hand, the server either refused to start, or logged the cut and carried on from what was left.
- **Load:** 3,000 players stayed connected through 45 seconds of one firm's flood, with another's
  slowest reply at 44 ms and 50 MB in use. Two minutes at `--bell 10ms` grew neither memory nor the
  data folder past a few MB.

## 2027-01-07, at d93844b
A second look at the same code, where the review above didn't look. No new bug was found. The one
above is still there. Each case starts from a new village with `--seed 1`, after `found acme`.

### For the owner to decide
README.md or NOTES.md allows each of these, but they can hurt a player. Of the four above, the ticket
at e40ae65 has already accepted planted goats (1) and packed gardens (3).
1. **A key that's overheard can't be changed, and its use is silent.** A second connection entered
   with acme's key and sold Hazel and Queenie. acme was connected, and was told nothing.
2. **A newcomer's first typo hangs up on them.** On a new connection, `hello` or `?` is answered with
   `No: that isn't a command. Type help for the list.` The connection then closes with no goodbye, so
   `help` can't be typed. `help` itself does the same if a client's telnet negotiation comes first.
3. **Spare firms can silence the news.** One connection founded five firms, and made six moves with
   each. acme then heard of no more moves before the bell, not even a hurdle that replaced its own.
4. **A spare firm can waste a player's hurdle, at no cost to its own player.** acme typed
   `send vicarage clover` and `hurdle vicarage clover`. A new firm spent 10 of its free coins on
   `hurdle vicarage waffle`. acme's `open vicarage` then brought out nobody, and its 10 coins were gone.

These are smaller, and an owner could fairly leave them.
- With 23 goats in a garden, sending two is refused with "no room for more goats", though one fits.
- After one firm and 59 tries at a taken name, `found` says "too many firms have been founded".
- With `--seed`, each restart replays the same luck, so the dealer gets the same goats under new names.

### What was tried
All of it was on the built server.
- **News, market and hiring:** three games of 600 bells, with 2, 12 and 30 firms playing, against a
  model written for this review. It predicted every line of news to every player, about 69,000 in
  all, and checked hires, new jobs, the dealer's stock and prices, the chains and circles that `look`
  draws, and `yard`. One game had 5,400 idle firms too.
- **Upgrades:** three villages of 45 firms were played on ed6a7cb, 2e991fd, a0e234c and this build in
  turn, some with hurdles standing. Each step kept the yards, gardens, market and league. An older
  build that then refused a village did it no harm.
- **Damaged data:** after a clean stop, 60 flipped bits or missing files each gave either the same
  village or a refusal to start. When writes really failed, moves were refused, and play went on
  once they worked again. When the folder was removed, moved or replaced in use, moves were refused
  within two seconds. A sale just after the move was still confirmed, and wasn't in the copy that
  replaced the folder.
- **Connections:** thousands of lines sent at once, a client that closes its sending side, and `found`
  followed at once by `quit`, a wrong key or too long a line all got their replies and keys. A web
  page's POST ran nothing. Seven minutes' silence closed only the one with a line half sent.
- **Load:** with 1,000 connections flooding moves, as one firm or as many, a 1 s bell rang 13 to 15
  times in 15 seconds, no save failed, and a bystander's slowest reply took under a second.
- **Options:** the largest and smallest seeds, and bad times for `--bell`.
