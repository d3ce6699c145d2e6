# Notes

## Open questions
- **What is a "separate batch"?** SPEC.md names it beside substituting, and doesn't define it.
  Here, substituting changes an ingredient throughout one meal. A separate batch changes it in one
  recipe for one dish, and the meal's other dishes keep the original, in a smaller batch.
- **Do meals share a batch?** Here they never do, since a substitution for one meal would then
  resize another's sauce. Only the shopping list adds meals together.
- **Is a cup 240 ml or 250?** SPEC.md asks for exact sums, so the program doesn't guess. US and
  metric amounts are added up separately, and so are volumes and weights.
- **Should a clashing name anywhere in a note or a step be asked about?** Rule 8 is kept for a name
  that stands alone, as README.md defines it. So ", plus butter for the pan", ", fried in butter"
  and "> Brush with butter" reach a meat meal unasked, and a step still says "melt the butter" after
  it's replaced. Asking would also stop at "peanut butter" and "butter the pan".
- **Should an amount elsewhere in a line be a mistake?** "juice of 2 lemons" and "two eggs" are
  names, bought "as needed". The spoons in ", plus 2 tbsp for dusting" and "1 stick 2 tbsp butter"
  aren't rescaled or bought. Refusing every such number would refuse "2 cans 14 oz tomatoes" too.
- **Should a decision that's set aside be kept?** Here it's forgotten at the next decision, so
  renaming a meal loses its decisions. The alternative is to keep it until it applies again.

## Rules that must always hold
1. Meat and dairy never reach the same meal, however deep in a recipe either is hidden.
2. My household's customs are followed at every depth too, and nobody else's are imposed on me.
3. I'm always asked about an ingredient that has no label, even one that came in as a substitute.
4. What I decide for one meal never alters another.
5. The shopping list is the exact sum of the adapted recipes. Nothing is rounded or left off.
6. No recipes or shopping list are written while a question is still open.
7. A decision that the screen shows as made is still there when I come back.
8. An ingredient that my kitchen knows is never waved through because I listed it after a comma.
9. Any amount that the program writes can be typed back in, and means the same quantity.
10. A substitution never makes up an amount that I didn't give.

## Other rules that a user would notice
- Every meal says whether it's meat, dairy or pareve, and a clash is blamed on whatever differs.
  Waiting between meals, and which pots are used, are left to the cook.
- Names ignore case and spacing, but not plurals or accents, so "egg" and "eggs" are two
  ingredients. Ingredients are shown in lower case.
- A recipe can't have a label, or share its name with one of its own ingredients.
- A recipe's name is looked for before the amount, the longest first. If there's a Pound cake,
  "1 pound cake" is one of those, and "1 lb cake" is a weight. An ingredient's name isn't, so
  "5 spice powder" needs an amount before it.
- Any of Unicode's line breaks ends a line of kitchen.txt.
- A tag or an occasion has to be declared in [Household], so that a misspelling is reported. The
  first mistake in kitchen.txt is reported with its line, and the file isn't used until it's mended.
- Notes are checked once the rest of kitchen.txt has no mistake. Of two names that begin at the same
  word, the longer is reported. A label that's given on the screen doesn't make a name known.
- A label that's given on the screen holds for every meal. One in kitchen.txt overrides it, and
  it's asked for again if the household gains a tag.
- An ingredient is one question for each dish and each recipe that lists it, with the shortest path
  there. A path through more than 13 recipes is shown by its first and last six.
- A substitution changes only the lines whose units convert to its own, and the rest stay in the
  queue. One that contains what it replaces can't be chosen. One that would raise a new question,
  or have a part in an open one, can, with a warning.
- An ingredient with no amount is bought "as needed", and so is its substitute. A substitution
  with a recipe among its parts leaves that line in the queue, and its offer says that the line
  needs an amount. A recipe that I list myself with no amount means one batch.
- A sum with a number that has no unit, such as "2 + 1 eggs" or "1 + 1/2 cups", is a mistake.
- A decimal after a count is a size, as in "2 0.75 l bottles". A fraction that's pasted with
  Unicode's fraction slash is a mistake, and so is a volume or a weight with no name.
- A name may begin with a number, as in "1 cup 2% milk". Where it would be read as part of the
  amount, "of" keeps them apart, both in kitchen.txt and in what's written: "2 lb of 4 oz steaks".
- "Cloves" is the spice when no name follows it, even in a substitution such as
  "2 cloves + 1 tsp cinnamon".
- The shopping list puts "+" between totals that don't convert too, as in "4 lb + 200 g". Those are
  two amounts, and are typed back as two lines. A count among them is named: "2 onions + 1/2 cup".
- Counts aren't rounded up, so the list may say 4 1/2 eggs.
- A decision that kitchen.txt no longer allows, as when its substitution is reworded or no longer
  changes any line, is set aside with a warning, and forgotten at the next decision. Undoing a
  decision also undoes those that depended on it.
- `w` reads kitchen.txt again first, and stops to say so if that changes which decisions apply. The
  written files don't follow later changes, and `q` says whether they're up to date.
- Only one window can have a folder open.
