# Notes

## Open questions
- **What is a "separate batch"?** SPEC.md names it beside substituting, and doesn't define it.
  Here, substituting changes an ingredient throughout one meal. A separate batch changes it in one
  recipe for one dish, and the meal's other dishes keep the original, in a smaller batch.
- **Do meals share a batch?** Here they never do, since a substitution for one meal would then
  resize another's sauce. Only the shopping list adds meals together.
- **Is a cup 240 ml or 250?** SPEC.md asks for exact sums, so the program doesn't guess. US and
  metric amounts are added up separately, and so are volumes and weights.

## Rules that must always hold
1. Meat and dairy never reach the same meal, however deep in a recipe either is hidden.
2. My household's customs are followed at every depth too, and nobody else's are imposed on me.
3. I'm always asked about an ingredient that has no label, even one that came in as a substitute.
4. What I decide for one meal never alters another.
5. The shopping list is the exact sum of the adapted recipes. Nothing is rounded or left off.
6. No recipes or shopping list are written while a question is still open.
7. A decision that the screen shows as made is still there when I come back.
