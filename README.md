# Goats to Remove Goats
A game for any number of players, served over TCP. The village hired goats to clear its brambles,
and now they won't leave. You run a goat rental firm. Send in a goat that the herd likes better, and
lead them all home before a rival does. Choose badly, and your goat falls in love and stays too.

## Running it
    stet build
    tmp/main --listen 127.0.0.1:7000

Then connect with any line-by-line client, such as `nc 127.0.0.1 7000`, and type `rules` and `help`.

The village is saved in ./data, or in the folder that DATA names. It moves on each time the church
bell rings, which is every 20 seconds unless you pass `--bell`. `--seed` makes its luck repeatable.
A village that an earlier build saved still opens, but that build may then refuse it, so keep a copy
if you might go back.

## A first job
This is a new village started with `--seed 1 --bell 10m`, after `found acme`. Your lines begin
with `>` here. The number after a goat's favorite is the hearts that it gives.

    > imagine vicarage clover
    If you let Clover into the vicarage garden:
    GOAT    OWNER     HAS          ADMIRES                FOLLOWS
    Waffle  (parish)  curls horns  curls > hat > horns    Cecil (4)
    Cecil   (parish)  curls horns  spots > horns > beard  Clover (3)
    Olive   (parish)  bleat hat    horns > hat > curls    Cecil (4)
    Ivy     (parish)  bleat hat    beard > curls > bell   Cecil (2)
    Clover  acme      musk spots   curls                  Cecil (3)
    Settled: Cecil -> Clover -> Cecil
    Chain: Waffle -> Cecil
    Chain: Olive -> Cecil
    Chain: Ivy -> Cecil
    Opening the gate would bring out nobody.

    > send vicarage queenie
    You let Queenie into the vicarage garden.
    Opening the gate would bring out Queenie, Waffle, Cecil, Olive and Ivy, and pay 62 coins.

    > open vicarage
    You open the gate and call. Out trot Queenie, Waffle, Cecil, Olive and Ivy.
    The job is done! The Vicar pays you 62 coins.

## Hurdles
A goat sees all the others in its garden, unless you part them. Where there's a removal job,
`hurdle GARDEN GOAT...` puts one or two goats, whoever owns them, behind a hurdle. Each goat then
picks its favorite from its own side, so a hurdle can part a circle or make one. Here it rescues
Clover, who has fallen for Cecil:

    > send vicarage clover
    You let Clover into the vicarage garden.
    Opening the gate would bring out nobody.

    > hurdle vicarage clover
    You put Clover behind a hurdle in the vicarage garden, for 10 coins.
    Opening the gate would bring out Clover, and pay nothing.

- It costs 10 coins, which are never returned and don't come off your score. A firm may put up one
  between two bells, in the whole village.
- At least one goat has to be left in front. A garden has one hurdle at most, and a new one replaces
  the old, whoever put that up.
- Goats that are sent in go in front, and the gate serves both sides at once.
- It comes down at its second bell, once the roses are eaten, or sooner if a side is empty or the
  job ends. `look` shows who's behind it and for how long, and `yard` shows which of your goats are.

## Selling a goat
`sell GOAT` fetches half a goat's price, whether it's at home or out in a garden. The coins are yours
at once, and don't add to your score. You can't sell your last goat.

    > sell clover
    You sell Clover to a nice farm for 25 coins.
    Clover stays in the vicarage garden until led out.

The gate is still the only way out of a garden, so a sale parts no circle and finishes no job. `look`
shows the goat as the `(farm)`'s, and it follows and is followed as before. It earns no wages and
comes to nobody's call, so any goats of yours that follow it wait with it. Once it's led out, it
leaves the village. In every fee it still counts as your own, so only other firms are paid for it.

## Commands
| Type | To |
|-|-|
| `found NAME`, `enter NAME KEY` | Start a firm, or come back to it with the key that you were given |
| `jobs`, `look GARDEN` | See what each garden needs, and who follows whom |
| `imagine GARDEN GOAT...` | See what would happen if you sent in goats of yours or the market's |
| `send GARDEN GOAT...` | Let your goats in, to lure a herd or to clear brambles for a wage |
| `hurdle GARDEN GOAT...` | Put one or two goats behind a hurdle, for 10 coins |
| `imagine GARDEN [GOAT...] hurdle GOAT...` | See for free what a hurdle would do, after sending in the first goats, if any |
| `open GARDEN` | Call your goats. Those that follow nobody come out, with all their followers |
| `yard`, `market`, `buy GOAT`, `sell GOAT` | Manage your goats |
| `league`, `rules`, `help`, `quit` | The rest |

Each reply ends with an empty line, and a refusal begins with `No:`. Lines that begin with `* ` are
news, and arrive between replies. Until you have a firm, your third unknown command closes the
connection.

The connection isn't encrypted, so keys can be overheard. When one is used, everyone else who is
playing as that firm is told `* Another connection has entered NAME with its key.`, and all play on.
Entries close together may share one line. A player who isn't connected is never told. The server
can't tell a thief from the owner, so keys can't be changed, and a lost one can't be replaced.

You can send goats and open gates as often as you like. Between two bells the news tells of only 6
moves by one firm and 30 in all, hurdles included, besides those that finish a job. The next bell
says how many went untold.

The server can't tell when several firms are one player's. Such a player can still plant goats and
be paid for fetching them, put up a hurdle for each firm, or pack a garden with 24 goats to keep out
every lure until its deadline.

## What's proved
**Following**
- A garden's herd is all the goats in that garden and no others, once each.
- A goat gives 3, 2 and 1 hearts for its tastes, and follows the one other in sight that gets the
  most, with a tie going to the younger. It follows nobody exactly when none gets a heart.
- It sees just those of the herd on its own side of any hurdle, so it never follows one across it.

**Opening a gate**
- A goat leaves exactly when the one that it follows does, or when it follows nobody and its owner
  is calling. No goat in a circle leaves. If there's a hurdle, each goat goes by its own side.
- Those goats are then at home with the same owners, or gone if they were the parish's or the
  farm's. Every other goat is as it was.
- A fee is paid exactly when there was a job and none of the goats that it names is left in the
  garden. That ends the job, and only the firm that opened the gate is paid.
- The fee is 10 coins for each named goat that the job doesn't list as that firm's, up to five, and
  1 for each rose. It's nothing if they're all that firm's, and never over 80 coins.

**Sending**
- A `send` that the village refuses changes nothing, and its reason is true of the goats and the
  garden that were named. A garden is said to have no room only with 24 goats or more, and otherwise
  the number that would fit is exact. Finding a goat by its name is only tested. So are the wording,
  and that `imagine` gives the same reason.

**Selling**
- The goat that's sold was the seller's, and is then gone from home, or is the farm's and in the same
  garden. So it's sold only once. Every other goat is as it was.
- The seller gets half its price, rounded down, and no score. No other firm's account changes.
- A sale changes no job or hurdle, and one that's refused changes nothing.

**The bell**
- Each bell brings a job's deadline one nearer. At the deadline the champion brings out the whole
  herd, and no fee is paid. Otherwise a bell moves no firm's goat.

**Every change that's saved,** including any that's added later. These are in src/village/rules.stet.
Each is also checked as the server runs, and nothing is saved if one is broken.
- A goat's name, age, charms and tastes never change.
- A firm's goat stays its own, unless that firm sells it, and the farm's never changes owner. A firm
  gains goats only by being founded or by buying them, and only it can send them out, from home.
- Once it's founded, a firm can't bring a new goat to the village, or take one off the market
  without buying it.
- Goats leave a garden only as they would if the acting firm opened its gate, or all together at a
  job's deadline.
- A job ends only when every goat that it names has left. A new one names only goats that are in the
  garden, and no firm can post one, so a job pays once.
- A job lists each goat as its owner's, or as its seller's if it has been sold. So no firm earns a
  fee for a goat that's its own or that it sold, unless it was sold before sellers were saved.
- A firm's score changes only by the fee for a job that it ends. Its coins change only by that fee,
  the price of a goat that it buys, half that of one it sells, 10 for a hurdle, and its goats' wages
  at a bell.
- A hurdle goes up only in a firm's name, and costs that firm exactly 10 coins. That takes no goat
  out of a garden, changes no owner, and leaves the other gardens alone.
- No hurdle stands past its second bell, and none gains a goat once it's up.
- Every firm starts with the same coins and no score, never closes and keeps its key.
- A goat that's sent out is home within 60 bells, or gone if it was sold, whatever other firms do,
  hurdles included.
- Between two bells the news gains at most 30 items, besides at most two for each job that's
  finished.

**Connections**
- A connection gets a firm only by founding it, once that's saved, or by passing the check of its
  key. The check itself is only tested.
- Every `enter` that succeeds is counted as an entry to that firm, and no command counts one without
  passing the check of its key. Who is then told is only tested.
- A connection asks for `send`, `hurdle`, `open`, `buy` and `sell` only in its own firm's name. That
  the change is then made in that same name is only tested.

### Where the proofs stop
- They take the store's word for how tables, indexes and changes work, and say nothing of a command
  that panics, which saves nothing.
- They rely on a few facts about the village, such as that each goat is saved under its own id
  (`Village.is_valid`). Those are proved of a new village and after every change, but aren't checked
  of data that's loaded.
- That a command acts on the garden and the goats that you named is only tested.
- Time is counted in bells. That the bell keeps ringing is only tested.
- A wage is proved to be 2 coins, and to be earned only in a garden with brambles. That it's earned
  by just the goats that aren't in a circle is only tested.
- The dealer's prices, a new firm's 30 coins and three goats, and that a firm keeps its last goat are
  only tested. So is that a new job names the whole herd.
- That each item of news is one move, and that a player is sent it once, is only tested. So are the
  limit of 6 for a firm, that a finished job is always told, that a sale never is, and the number of
  untold moves.
- A hurdle's refusals and the limit of one a bell are only tested. So is that it comes down when a
  side is empty, that a goat which comes back is in front, and that `look`, `yard`, `imagine` and
  the roses go by it.
- A server that refused everything would keep the saved rules too. That fair moves are accepted is
  only tested.

## What's only tested
Everything else, including what players are shown and that previews match what happens, roses and
brambles, how many goats are hired, the market's stock, that no name is used twice, the limits, and
surviving a crash.
- Random games are compared with a plain model, which predicts who follows whom, each refusal, fee,
  wage, sale, hurdle and new job, and compares each preview with what then happens.
- Every party of up to three goats is sent and imagined, in gardens from nearly empty to overfull.
  Random visits check when typos close a connection, and who is told that a key was used.
- Each saved rule is shown to refuse edits that break it.
- The whole server is run with races and disk faults. It's also run twice with different keys, to
  see that other players are sent the same. A key's saved hash is private to src/firms.stet.
- test/crowd.py runs the real build with 10,000 firms and 200 players at once, who each put up a
  hurdle and sell a goat. It also floods the news, and has them share one key.
