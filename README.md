# Goats to Remove Goats
A game for any number of players, served over TCP. The village hired goats to clear its brambles,
and now they won't leave. You run a goat rental firm. Send in a goat that the herd likes better, and
lead them all home before a rival does. Choose badly, and your goat falls in love and stays too.

## Running it
    stet build
    tmp/main --listen 127.0.0.1:7000

Then connect with any line-by-line client, such as `nc 127.0.0.1 7000`, and type `rules` and `help`.

The village is saved in ./data, or in the folder that DATA names. It moves on each time the church
bell rings, which is every 20 seconds unless you pass `--bell`. `--seed` makes its luck repeatable.

## A first job
This is a new village started with `--seed 1 --bell 10m`, after `found acme`. Your lines begin
with `>` here. The number after a goat's favorite is the hearts that it gives.

    > imagine vicarage clover
    If you let Clover into the vicarage garden:
    GOAT    OWNER     HAS          ADMIRES                FOLLOWS
    Waffle  (parish)  curls horns  curls > hat > horns    Cecil (4)
    Cecil   (parish)  curls horns  spots > horns > beard  Clover (3)
    Olive   (parish)  bleat hat    horns > hat > curls    Cecil (4)
    Ivy     (parish)  bleat hat    beard > curls > bell   Cecil (2)
    Clover  acme      musk spots   curls                  Cecil (3)
    Settled: Cecil -> Clover -> Cecil
    Chain: Waffle -> Cecil
    Chain: Olive -> Cecil
    Chain: Ivy -> Cecil
    Opening the gate would bring out nobody.

    > send vicarage queenie
    You let Queenie into the vicarage garden.
    Opening the gate would bring out Queenie, Waffle, Cecil, Olive and Ivy, and pay 62 coins.

    > open vicarage
    You open the gate and call. Out trot Queenie, Waffle, Cecil, Olive and Ivy.
    The job is done! The Vicar pays you 62 coins.

## Commands
| Type | To |
|-|-|
| `found NAME`, `enter NAME KEY` | Start a firm, or come back to it with the key that you were given |
| `jobs`, `look GARDEN` | See what each garden needs, and who follows whom |
| `imagine GARDEN GOAT...` | See what would happen if you sent in goats of yours or the market's |
| `send GARDEN GOAT...` | Let your goats in, to lure a herd or to clear brambles for a wage |
| `open GARDEN` | Call your goats. Those that follow nobody come out, with all their followers |
| `yard`, `market`, `buy GOAT`, `sell GOAT` | Manage your goats |
| `league`, `rules`, `help`, `quit` | The rest |

Each reply ends with an empty line, and a refusal begins with `No:`. Lines that begin with `* ` are
news, and arrive between replies. The connection isn't encrypted, so keys can be overheard, and a
lost key can't be replaced.

## What's proved
These are about a given list of goats. That the list is just the goats in the garden is only tested,
and so are the number of hearts and who wins a tie.
- A goat follows at most one other, and no goat in sight gets more of its hearts. It follows nobody
  exactly when no other has a charm that it admires.
- When a gate opens, a goat is listed to leave exactly when the one that it follows is, or when it
  follows nobody and its owner is calling. No goat in a circle is ever listed.
- A goat with every charm and no tastes leads out the whole herd, if all the others are older and
  admire something. That the parish champion always arrives on those terms is only tested.
- Opening a gate earns a fee exactly when there's a job and none of its goats stays behind. Without
  a fee, no firm's coins change. A job that names only your own goats pays you nothing.
- Opening a gate never changes which goats a firm owns.

## What's checked on every change
Nothing is saved if one of these is broken.
- A goat's age, charms and tastes never change.
- A firm's goat never passes to another owner, and never vanishes from a garden.
- A job ends only when every goat that it names has left, and a fee is paid only as a job ends.

## What's only tested
Everything else, including that the listed goats are moved, that previews match what happens, the
amounts paid, that a job pays once, the bell, the market, keys, and surviving a crash. Random games
are compared with a plain model, and the whole server is run with races and disk faults.
test/crowd.py runs the real build with 10,000 firms and 200 players at once.
