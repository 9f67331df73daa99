# Notes

## Rules that must always hold
1. A goat follows at most one other: its favorite among those it can see. It never follows one on
   the other side of a hurdle.
2. A goat's name, tastes and charms never change, and no other goat is ever given its name.
3. A goat leaves a garden only behind the goat it follows, or, if it follows nobody, when its owner
   calls. So a circle stays until it sees a goat that it likes better, or a hurdle parts it.
4. A removal pays only when every goat named in the job has left the garden. It pays once, never
   more than 80 coins, and nothing for a goat that is the remover's own or that the remover sold.
5. My goat stays mine, whoever it follows, and only I can send it out or sell it. It's sold once,
   and that changes no other firm's coins and no other goat's owner.
6. No hurdle stands past its second bell, and a goat that I send out is home within 60 bells,
   whatever other firms do, unless I sell it.
7. Putting up a hurdle costs me exactly 10 coins, takes no goat out of a garden and changes no
   owner.
8. What I'm shown before I open a gate is what happens, unless the garden changes first.
9. A refusal of `send` gives a true reason, and changes nothing.
10. However fast others play, I'm told of at most 30 moves between two bells, besides those that
    finish a job.
11. Only those who are playing as my firm are told that its key was used.
12. What the server has confirmed is still there after a crash.

## Other rules
**The bell and the gardens**
- The bell rings only while the server runs, whether or not anyone is connected. A new village
  starts with at least one removal job.
- At each bell, an empty garden with no work has one chance in three of growing 3 to 9 brambles, and
  is then back to 30 roses.
- At each bell, a goat in a circle eats a rose. Where there are brambles, any other clears one and
  earns its wage, even if there are too few to go round. While brambles remain, the householder
  hires one more parish goat, up to five for one growth, counting any that were led out but not the
  farm's.
- When the brambles are gone, or a sixth parish goat would be needed, a job names every goat there.
  If there's none, no job is posted, and the garden has no work until brambles grow again.
- A named goat that leaves and is sent back in has to be removed again.
- Goats that stay behind after a job get a job of their own at the next bell.

**Sending and imagining**
- Goats can't be sent to a garden with no work, or so as to make more than 24 there, counting the
  farm's and both sides of a hurdle. If one goat in a `send` is refused, none goes.
- If several things are wrong with a `send`, the reason given is about the first named goat that
  can't go. The garden's lack of work, and then of room, come after that.
- `imagine` is refused as `send` and then `hurdle` would be, except for coins and the one hurdle a
  bell. If it sends no goats, a full garden is no reason to refuse it.

**Hurdles**
- A new hurdle has two bells of its own, even if it names the same goats as the old.
- Who comes out of a gate is settled with the hurdle standing. If that empties a side, the hurdle
  comes down afterward, and nobody else follows.
- The goats behind a hurdle are listed oldest first.

**Firms and their goats**
- Every firm starts with the same three kinds of goat, and may own up to 8. At home they see nobody.
- The dealer has 4 goats, refills at each bell, and replaces the oldest at every third. A goat costs
  10 coins a charm, and 15 for each taste fewer than three.
- The village's first 96 goats have plain names. Each later one's ends in a number, as in Fig123.
- Firms that tie in the league are in the order of their names.
- There's room for 10,000 firms. One address may try to found 60 an hour.

**News**
- Visitors may look at anything but get no news. Players don't get news of their own firm's moves.
- A move is a `send` or a `hurdle` that's accepted, or an `open` that brings out a goat.
- Moves are told first come, first told. One that isn't told counts toward neither limit, and nor
  does one that finishes a job, which is told with any payment. The counts survive a restart.
- The bell's own news is always told, and begins with the number of untold moves, if there were any.
  That number is the same for every player, so it includes their own.
- A hurdle's coming down is news only at its second bell, and not if that's also the deadline.
- An entry with the right key is told even if it comes from a connection that's already playing as
  that firm, or the disk is full. It isn't a move, and no limit holds it back. A connection that
  changes firm before it's told gets the line ahead of that reply.

**Connections**
- A wrong key, a line over 256 bytes or an hour's silence closes the connection. A line that's left
  half sent for five minutes may close it too.
- A visitor's unknown commands add up on each connection, even with good ones between. Blank lines
  and other refusals don't count.
- A visitor's line that begins a web request, such as `POST / HTTP/1.1`, closes it at once.

**Villages that an earlier build saved**
- If it was saved before hires were counted, the parish's goats that are among the brambles when the
  server starts count as the ones hired so far.
- If it was saved before sellers were, a goat that was already the farm's counts as nobody's own,
  except in a job that was posted before its sale.
