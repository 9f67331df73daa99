# Goats to Remove Goats
A game of rival goat rental firms, served over TCP to a plain line-by-line client. SPEC.md has the idea.
