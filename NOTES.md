# Notes

## Open questions about the spec
1. **Is a child owed anything for time away?** The spec doesn't define a share. Here, each minute of
   play is divided equally among the children who are there for it. So a child who is late, hurt or
   absent builds up no shortfall for the time that they miss.
2. **Should earlier weeks outweigh today?** A shortfall is added to today's share in full. So large
   shortfalls can squeeze another child out of a match, against the promise of a share of *each*
   match. The sheet then warns the coach, but doesn't overrule the order. Extra minutes from earlier
   weeks are never taken off today's share. They only cancel a later shortfall.
3. **Who is "eligible"?** Here it's a child who is there and isn't already on the field. For the
   goal, the child also has to be willing to keep goal.

## Rules that must always hold
1. No child holds two positions at once.
2. A child who isn't there is never on the field.
3. Minutes already played never change during a repair.
4. Open places go first to the eligible children who are furthest below their share, and no place
   is left open while an eligible child sits on the bench.
5. Following the substitution card reproduces the grid exactly.
6. A shortfall is carried into next week, and isn't lost or made up.
7. The coach's work is never lost silently, and a preview changes nothing until she accepts it.
