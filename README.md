# Goats to Remove Goats
This is a game for any number of players, served over TCP. The village hired goats to clear its
brambles, and now they won't leave. You run a goat rental firm. Send in a goat that the herd likes
better, and lead them all home before a rival does. Choose badly, and your goat falls in love and
stays too.

## How the game works
Every goat has some charms, and up to three tastes, which are the charms that it admires. It gives
another goat 3 hearts for having its first taste, 2 for its second and 1 for its third, and these
add up. It follows the goat in its garden that gets the most, and a tie goes to the younger. If none
gets a heart, it follows nobody. Goats that follow each other in a circle settle down and eat the
roses.

You may open any garden's gate and call. Those of your goats that follow nobody come out, each with
its chain of followers. A firm's goats go home to that firm, and the rest leave the village.

A removal job names some goats, and whoever leads out the last of them gets the whole fee. That's 10
coins for each named goat that isn't their own, up to five goats, and 1 for each rose that's left.
It's nothing if the goats are all their own. The fees that you've earned are your score.

The village moves on each time the church bell rings. If a job isn't done in 30 bells, the parish's
champion leads out every goat there, and nobody is paid.

## A first job
Build the server, and start it on a new village. This seed gives the village that's shown below, and
the slow bell keeps it still for an hour.

    stet build
    DATA=$(mktemp -d) tmp/main --listen 127.0.0.1:7000 --seed 1 --bell 1h

In another terminal, connect with any line-by-line client, such as `nc 127.0.0.1 7000`. After the
greeting, type what follows each `>`. Only your key will be different.

    > found acme
    acme is open for business. Keep this line, which gets you back in:
    enter acme 0123456789abcdef0123456789abcdef
    acme has 30 coins.
    GOAT     HAS               ADMIRES  WHERE
    Hazel    beard bell bleat  hat      home
    Queenie  curls hat horns   musk     home
    Clover   musk spots        curls    home

    > look vicarage
    The Vicar's garden at the vicarage has 22 roses.
    Wanted: remove Waffle, Cecil, Olive and Ivy within 29 bells, for 62 coins.
    GOAT    OWNER     HAS          ADMIRES                FOLLOWS
    Waffle  (parish)  curls horns  curls > hat > horns    Cecil (4)
    Cecil   (parish)  curls horns  spots > horns > beard  Waffle (2)
    Olive   (parish)  bleat hat    horns > hat > curls    Cecil (4)
    Ivy     (parish)  bleat hat    beard > curls > bell   Cecil (2)
    Settled: Waffle -> Cecil -> Waffle
    Chain: Olive -> Cecil
    Chain: Ivy -> Cecil
    Opening the gate would bring out nobody.

The numbers in brackets are hearts. Waffle gives Cecil 3 for curls and 1 for horns, but would give
Queenie all 6. Nobody there has musk, so Queenie will follow nobody, and come when she's called. The
fee is 40 coins for the four goats and 22 for the roses.

    > send vicarage queenie
    You let Queenie into the vicarage garden.
    Opening the gate would bring out Queenie, Waffle, Cecil, Olive and Ivy, and pay 62 coins.

    > open vicarage
    You open the gate and call. Out trot Queenie, Waffle, Cecil, Olive and Ivy.
    The job is done! The Vicar pays you 62 coins.

For a real game, pass only `--listen`. The bell then rings every 20 seconds, and the village's luck
isn't repeatable. The village is saved in ./data, or in the folder that DATA names.

## Commands
| Type | To |
|-|-|
| `found NAME`, `enter NAME KEY` | Start a firm, or come back to it with the key that you were given |
| `jobs`, `look GARDEN` | See what each garden needs, and who follows whom |
| `imagine GARDEN GOAT...` | See what would happen if you sent in goats of yours or the market's |
| `send GARDEN GOAT...` | Let your goats in, to lure a herd or to clear brambles for a wage |
| `hurdle GARDEN GOAT...` | Put one or two goats behind a hurdle |
| `imagine GARDEN [GOAT...] hurdle GOAT...` | See for free what a hurdle would do, after sending in the first goats, if any |
| `open GARDEN` | Open the gate and call your goats |
| `yard`, `market`, `buy GOAT`, `sell GOAT` | Manage your goats |
| `league`, `rules`, `help`, `quit` | See the ten best scores, read the rules, list the commands, or leave |

Each reply ends with an empty line, and a refusal begins with `No:`. Until you have a firm, your
third unknown command closes the connection. NOTES.md has the finer rules.

### Hurdles
Where there's a removal job, you can put one or two goats behind a hurdle, whoever owns them. Each
goat then sees only its own side, so a hurdle can part a circle or make one.
- It costs 10 coins, which are never returned and don't come off your score. A firm may put up one
  between two bells, in the whole village.
- At least one goat has to be left in front. A garden has one hurdle at most, and a new one replaces
  the old, whoever put that up.
- Goats that are sent in go in front, and the gate serves both sides at once.
- It comes down at its second bell, once the roses are eaten, or sooner if a side is empty or the
  job ends. `look` shows who's behind it and for how long, and `yard` shows which of your goats are.

### Selling a goat
A goat fetches half its price, rounded down, whether it's at home or out in a garden. The coins are
yours at once, and don't add to your score. You can't sell your last goat.

A goat that's sold from home leaves the village. One in a garden stays there as the `(farm)`'s until
it's led out, so a sale parts no circle and finishes no job. It follows and is followed like any
other, but it earns no wages and comes to nobody's call. In every fee it still counts as your own,
so only other firms are paid for it.

### News
Lines that begin with `* ` are news, and arrive between replies. You can send goats and open gates
as often as you like, but between two bells the news tells of only 6 moves by one firm and 30 in
all, besides those that finish a job. The next bell says how many went untold.

When a firm's key is used, everyone else who is playing as that firm is told
`* Another connection has entered NAME with its key.`, and all play on. Entries close together may
share one line, and a player who isn't connected is never told.

## Limits
- The connection isn't encrypted, so keys can be overheard. The server can't tell a thief from the
  owner, so a key can't be changed, and a lost one can't be replaced.
- The server can't tell when several firms are one player's. Such a player can plant goats and be
  paid for fetching them, put up a hurdle for each firm, or pack a garden with 24 goats to keep out
  every lure until its deadline.
- A village that an earlier build saved still opens, but that build may then refuse it, so keep a
  copy if you might go back.

## What's proved
`stet prove --thorough` proves all of these. The thirteen rules in src/village/rules.stet are proved
of every change that's saved, including any that's added later. Those are also checked as the server
runs, and nothing is saved if one is broken.

**Goats**
- A goat's name, age, charms and tastes never change.
- A goat gives hearts and picks its favorite as described above, from all the other goats in its
  garden that are on its own side of any hurdle.
- A firm's goat stays its own unless that firm sells it, and the farm's never changes owner. A firm
  gains goats only by being founded or by buying them. Once it's founded, it can't bring a new goat
  to the village, or take one off the market without buying it.
- Only its owner sends a goat out, and only from home. A `send` that the village refuses changes
  nothing, and its reason is true of the goats and the garden that were named. A garden is said to
  have no room only with 24 goats or more, and otherwise the number that would fit is exact.

**Leaving a garden**
- When a gate opens, a goat leaves exactly when the one that it follows does, or when it follows
  nobody and its owner is calling. So no goat in a circle leaves. Those that do are then at home
  with the same owners, or gone if they were the parish's or the farm's. Every other goat is as it
  was.
- The only other way out is at a job's deadline, when the whole herd leaves. Each bell brings the
  deadline one nearer, and otherwise moves no firm's goat.
- A goat that's sent out is home within 60 bells, or gone if it was sold, whatever other firms do.

**Jobs and money**
- A new job names only goats that are in the garden, and no firm can post one. It ends only when
  every goat that it names has left.
- Opening a gate pays a fee exactly when there was a job and none of its goats is left in the
  garden. That ends the job, so it pays once, and only the firm that opened the gate is paid.
- The fee is as described above, and is never over 80 coins. No firm earns one for a goat that's its
  own or that it sold, unless it was sold before sellers were saved.
- A firm's score changes only by the fee for a job that it ends. Its coins change only by that fee,
  the price of a goat that it buys, half that of one it sells, 10 for a hurdle, and its goats' wages
  at a bell. A wage is 2 coins, and is earned only in a garden with brambles.
- A goat that's sold is then gone from home, or is the farm's and in the same garden, so it's sold
  only once. A sale changes no other goat, account, job or hurdle, and one that's refused changes
  nothing.

**Hurdles and news**
- A hurdle goes up only when a firm pays for it. That takes no goat out of a garden, changes no
  owner, and leaves the other gardens alone. No hurdle gains a goat once it's up, or stands past its
  second bell.
- Between two bells the news gains at most 30 items, besides at most two for each finished job.

**Firms and connections**
- Every firm starts with the same coins and no score, never closes and keeps its key.
- A connection gets a firm only by founding it, once that's saved, or by passing the check of its
  key. It asks for `send`, `hurdle`, `open`, `buy` and `sell` only in that firm's name.
- Every `enter` that succeeds is counted as an entry to that firm, and no command counts one without
  passing the check of its key.

The proofs take the store's word for how tables, indexes and changes work, and say nothing of a
command that panics, which saves nothing. They also rely on a few facts in `Village.is_valid`, such
as that each goat is saved under its own id. Those are proved of a new village and after every
change, but aren't checked of data that's loaded.

## What's only tested
Everything else is only tested, including these.
- **Commands.** Fair moves are accepted, which matters because a server that refused everything
  would keep the saved rules too. A command finds the garden and the goats that you named, and its
  change is made in the name that it was asked for in.
- **What players see.** Replies and refusals are worded rightly, previews match what happens, and
  `imagine` is refused for the same reason as `send`.
- **The bell.** It keeps ringing, which matters because the proofs count time in bells. Roses,
  brambles, hired goats and the market's stock go by the rules. A new job names the whole herd, and
  wages go to just the goats that aren't in a circle.
- **Firms.** A new one has 30 coins and three goats, pays the dealer's right prices, and keeps its
  last goat. No goat's name is used twice, and the limits on firms, goats and lines hold.
- **Hurdles.** One is refused when it should be, as for a firm's second between two bells, and comes
  down when a side is empty. A goat that comes back is in front, and `look`, `yard`, `imagine` and
  the roses go by the hurdle.
- **News.** Each item is one move, and a player is sent it once. The limit of 6 holds, a finished
  job is always told, a sale never is, and the number of untold moves is right.
- **Keys and connections.** The check of a key is right, the right players are told of an entry, and
  nothing that others are sent depends on a key. A connection closes when it should.
- **Crashes.** What the server has confirmed survives one.

`stet test --thorough --scripts` runs the tests. They compare random games with a plain model, send
and imagine every party of up to three goats, and show that each saved rule refuses edits that break
it. The scenes in src/main.tests and src/scenes/ run the whole server, with races, disk faults and
random visits. test/crowd.py runs the real build with 10,000 firms and 200 players at once.
