# Notes

## Open questions about the spec
None.

## Rules that must always hold
1. A goat follows at most one other: its favorite among those it can see. It never follows one on
   the other side of a hurdle.
2. A goat's name, tastes and charms never change, and no other goat is ever given its name.
3. A goat leaves a garden only behind the goat it follows, or, if it follows nobody, when its owner
   calls. So a circle stays until it sees a goat that it likes better, or a hurdle parts it.
4. A removal pays only when every goat named in the job has left the garden, and it pays once.
5. My goat stays mine, whoever it follows, and only I can send it out or sell it.
6. What I'm shown before I open a gate is what happens, unless the garden changes first.
7. What the server has confirmed is still there after a crash.
8. A goat that I send out is home within 60 bells, whatever other firms do, unless I sell it.
9. No job pays more than 80 coins.
10. However fast others play, I'm told of at most 30 moves between two bells, besides those that
    finish a job.
11. No hurdle stands past its second bell, or keeps a goat from being home within 60.
12. Putting up a hurdle costs me exactly 10 coins, takes no goat out of a garden and changes no
    owner.
13. A goat is sold once, and only its owner is paid for it.
14. A sale changes no other firm's coins, and no other goat's owner.
15. No firm earns a fee for a goat that is its own, or that it sold.
16. Only those who are playing as my firm are told that its key was used.
17. A refusal of `send` gives a true reason, and changes nothing.

## Other rules
**Hearts and the gate**
- A goat gives 3, 2 and 1 hearts for its first, second and third taste, and they add up. A tie goes
  to the goat that came to the village later. It follows nobody if no goat in sight gets a heart.
- A goat sees just the goats in its own garden, on its own side of any hurdle, and nobody while it's
  at home.
- Any firm may open any gate. Goats that leave go to their own owner's yard, and the parish's and the
  farm's leave the village.

**Hurdles**
- A hurdle's 10 coins are never returned, even if it's replaced at once. A new one has two bells of
  its own, even if it names the same goats as the old.
- A goat that's sent in goes in front, even if it was behind before. Both sides count toward the 24.
- Who comes out of a gate is settled with the hurdle standing. If that empties a side, the hurdle
  comes down afterward, and nobody else follows.
- At a bell, roses are eaten with the hurdle standing, even if it then comes down.
- Only a hurdle that comes down at its second bell is news, and not if that's also the deadline.
- The goats behind a hurdle are listed oldest first.
- `imagine` is refused as `send` and then `hurdle` would be, except for coins and the one hurdle a
  bell. If it sends no goats, a full garden is no reason to refuse it.

**Gardens**
- At each bell, an empty garden with no work has one chance in three of growing 3 to 9 brambles, and
  is then back to 30 roses.
- At each bell, a goat in a circle eats a rose. Where there are brambles, any other clears one and
  earns its firm 2 coins, even if there are too few to go round. While brambles remain, the
  householder hires one more parish goat, up to five for one growth, counting any that were led out.
- In a village that was saved before hires were counted, the parish's goats that are among the
  brambles when the server starts count as the ones hired so far.
- When the brambles are gone, or a sixth parish goat would be needed, a job names every goat there.
  If there's none, no job is posted, and the garden has no work until brambles grow again.
- A named goat that leaves and is sent back in has to be removed again.
- Goats that stay behind after a job get a job of their own at the next bell.
- A job pays 10 coins for each named goat that isn't the remover's own, up to five, and 1 for each
  rose left, or nothing if they're all its own. The firm that leads out the last named goat takes the
  whole fee. A goat that it sold counts as its own, whenever the job was posted.
- In a village that was saved before sellers were, a goat that was already the farm's counts as
  nobody's own, except in a job that was posted before its sale.
- A job lasts 30 bells. Then the parish's champion leads out every goat there, and nobody is paid.
- Goats can't be sent to a garden with no work, or so as to make more than 24 there, even as a lure.
  If one goat in a `send` is refused, none goes.
- If several things are wrong with a `send` or an `imagine`, the reason given is about the first
  named goat that can't go. The garden's lack of work, and then of room, come after that.
- The bell rings only while the server runs, whether or not anyone is connected. A new village
  starts with at least one removal job.

**Firms and their goats**
- A firm starts with 30 coins and the same three kinds of goat, and owns from 1 to 8 goats.
- The dealer has 4 goats, refills at each bell, and replaces the oldest at every third. A goat costs
  10 coins a charm, and 15 for each taste fewer than three. It sells for half, rounded down.
- A goat that's sold from home leaves the village at once. One that's sold in a garden is the farm's,
  and nobody can call it. Until it's led out it follows and is followed, keeps its side of a hurdle,
  eats roses, clears brambles for no wage, counts toward the 24 and is named in jobs. It isn't one of
  the five that a householder hires.
- The village's first 96 goats have plain names. Each later one's ends in a number, as in Fig123.
- The league shows the ten firms with the most removal fees. Wages and sales don't count.
- There's room for 10,000 firms, which never close. One address may try to found 60 an hour.

**News**
- A move is a `send` or a `hurdle` that's accepted, or an `open` that brings out a goat. Only
  hurdles are limited.
- Between two bells, the news tells of at most 6 moves by one firm and 30 in all, first come, first
  told. A move that isn't told doesn't count toward the 30. The counts are saved, and start afresh at
  each bell.
- A move that finishes a job is always told, with any payment, and counts toward neither limit. The
  bell's own news is always told.
- If any moves went untold, the next bell's news begins with how many. That number is the same for
  every player, so it includes their own.

**Connections**
- A wrong key, a line over 256 bytes or an hour's silence closes the connection. So does a visitor's
  third unknown command on that connection, even with good ones between. Blank lines and other
  refusals don't count, and a player who has founded or entered a firm is forgiven any number.
- A line that's left half sent for five minutes may close it too.
- A visitor's line that begins a web request, such as `POST / HTTP/1.1`, closes it at once.
- Visitors may look at anything but get no news. Players don't get news of their own firm's moves.
- Each `enter` with the right key is told to the firm's other connections, even if it comes from one
  that's already playing as that firm, or the disk is full. It isn't a move, and no limit holds it
  back. A connection that changes firm before it's told gets the line ahead of that reply.
- A preview holds nothing in place, so a rival or the bell may change the garden before the gate opens.
