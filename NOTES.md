# Notes

## Open questions about the spec
- **Can a goat have no favorite?** Here it can: it follows nobody unless a goat in sight has a charm
  that it admires. If every goat had to follow someone, every chain would end in a circle, and no
  garden could ever be emptied.
- **Who is paid when several firms work on one job?** The firm that opens the gate for the last
  named goat gets the whole fee.
- **What if nobody can shift a herd?** Jobs have a deadline, at which the parish sends in a goat
  that every goat likes best. Nobody is paid. Without that, a firm could lose all its goats for good.

## Rules that must always hold
1. A goat follows at most one other: its favorite among those it can see.
2. A goat's tastes and charms never change.
3. A goat leaves a garden only behind the goat it follows, or, if it follows nobody, when its owner
   calls. So a circle stays until a goat it likes better comes in.
4. A removal pays only when every goat named in the job has left the garden, and it pays once.
5. My goat stays mine, whoever it follows, and only I can send it out or sell it.
6. What I'm shown before I open a gate is what happens, unless the garden changes first.
7. What the server has confirmed is still there after a crash.
