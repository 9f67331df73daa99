# Notes

## Open questions about the spec
- **Can a goat have no favorite?** Here it can: it follows nobody unless a goat in sight has a charm
  that it admires. If every goat had to follow someone, every chain would end in a circle, and no
  garden could ever be emptied.
- **Who is paid when several firms work on one job?** The firm that opens the gate for the last
  named goat gets the whole fee.
- **What if nobody can shift a herd?** Jobs have a deadline, at which the parish sends in a goat
  that every goat likes best. Nobody is paid. Without that, a firm could lose all its goats for good.
- **May one player run several firms?** Here nothing stops it, and a fee counts every other firm's
  goats. So a player can plant goats from 20 spare firms and collect 230 coins for fetching them,
  about four times an honest job. Paying only for the parish's goats would end that, but also the
  pay for shifting a rival's.
- **Should a full garden still take a lure?** Here it doesn't, so anyone who packs a garden to 24
  goats can keep others off its job until the deadline. Keeping places free would only move the limit,
  unless each firm had its own.
- **Should brambles have a deadline?** Here they have none. A player who keeps leading out the hired
  goats puts off the removal job, and goats that have settled there wait as long.
- **Should a firm's moves be limited?** Here they aren't, and each is news. So one player who sends
  and fetches a goat over and over can fill everyone's screen.

## Rules that must always hold
1. A goat follows at most one other: its favorite among those it can see.
2. A goat's name, tastes and charms never change, and no other goat is ever given its name.
3. A goat leaves a garden only behind the goat it follows, or, if it follows nobody, when its owner
   calls. So a circle stays until a goat it likes better comes in.
4. A removal pays only when every goat named in the job has left the garden, and it pays once.
5. My goat stays mine, whoever it follows, and only I can send it out or sell it.
6. What I'm shown before I open a gate is what happens, unless the garden changes first.
7. What the server has confirmed is still there after a crash.

## Other rules
**Hearts and the gate**
- A goat gives 3, 2 and 1 hearts for its first, second and third taste, and they add up. A tie goes
  to the goat that came to the village later.
- A goat sees just the goats in its own garden, and nobody while it's at home.
- Any firm may open any gate. Goats that leave go to their own owner's yard, and the parish's leave
  the village.

**Gardens**
- At each bell, an empty garden with no work has one chance in three of growing 3 to 9 brambles, and
  is then back to 30 roses.
- At each bell, a goat in a circle eats a rose. Where there are brambles, any other clears one and
  earns its firm 2 coins, even if there are too few to go round. While brambles remain, the
  householder hires one more parish goat.
- When the brambles are gone, or a sixth parish goat would be needed, a job names every goat there.
- A named goat that leaves and is sent back in has to be removed again.
- Goats that stay behind after a job get a job of their own at the next bell.
- A job pays 10 coins for each named goat that isn't the remover's own, and 1 for each rose left. It
  lasts 30 bells.
- Goats can't be sent to a garden with no work, or so as to make more than 24 there. If one goat in
  a `send` is refused, none goes.
- The bell rings only while the server runs, whether or not anyone is connected. A new village
  starts with at least one removal job.

**Firms and their goats**
- A firm starts with 30 coins and the same three kinds of goat, and owns from 1 to 8 goats.
- The dealer has 4 goats, refills at each bell, and replaces the oldest at every third. A goat costs
  10 coins a charm, and 15 for each taste fewer than three. It sells for half, from home only, and
  then leaves the village.
- The village's first 96 goats have plain names. Each later one's ends in a number, as in Fig123.
- The league shows the ten firms with the most removal fees. Wages and sales don't count.
- There's room for 10,000 firms, which never close. One address may try to found 60 an hour.

**Connections**
- A wrong key, a line over 256 bytes or an hour's silence closes the connection. So does an unknown
  command, until the player has founded or entered a firm.
- A line that's left half sent for five minutes may close it too.
- Visitors may look at anything but get no news. Players don't get news of their own firm's doings.
- A preview holds nothing in place, so a rival or the bell may change the garden before the gate opens.
