# Notes

## Open questions about the spec
- **What about a cycle on a database that can't add a foreign key later?** SQLite would accept a
  reference to a table that comes later, but the spec forbids one. So there the postponed key is
  emulated by triggers.
- **What if no type is wide enough, or a feature can't be emulated?** The call fails, and says
  why. It never returns a script that leaves out something that was declared.
- **May the developer's own names be shortened?** No. The product's queries use them, so a table
  or a column whose name is over the limit is refused.

## Rules that must always hold
1. No statement refers to a table that doesn't exist at that point, apart from the one it creates.
2. A foreign key is postponed only if it's on a cycle.
3. Every generated name fits the dialect's limit, and differs from every other one and from every
   table's name.
4. A column is never mapped to a narrower type: whatever fits as declared fits as stored.
5. The removal script removes all that the creation script made, even once the tables have rows.
6. Nothing that I declare is silently lost. It's in the script, it's listed as emulated, or the
   call fails.
7. No name or value of mine can break out of its quotes.
