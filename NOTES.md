# Notes

## Rules that must always hold
1. No written meal has both a line that's labeled meat and one that's labeled dairy, however deep in
   its recipes either is. Notes and steps have only rules 8 and 9.
2. Lines at every depth follow my household's customs too, and nobody else's are imposed on me.
3. I'm always asked about a line's ingredient that has no label, even if it came in as a substitute.
4. What I decide for one meal never alters another.
5. What the list says I need on a trip is the exact sum of the adapted recipes of that trip's meals.
   It has every ingredient of theirs, at any depth, and no other. Only what I buy is rounded.
6. No recipes or shopping list are written while a question is still open.
7. A decision that the screen shows as made is still there when I come back.
8. A note that lists a known name, as README.md defines "lists" and "known", is always refused.
9. A written note or step has a caution under it if it mentions a labeled ingredient that would
   clash there, or the recipe or unlabeled ingredient that's been replaced in its recipe. README.md
   defines "mentions" and "replaced". A caution never changes my words, an amount or the list.
10. A substitution never makes up an amount that I didn't give.
11. Any amount that the program writes can be typed back in, and means the same quantity.
12. A mixed number is read whole, or refused.
13. I'm never short: what I buy and what I have cover every measured need. With one package fewer,
    or less of an unpackaged amount, they wouldn't. That goes for all my trips together, and no
    meal waits for a trip after its own.
14. My pantry, packages and trips change no question, offer, decision, caution or recipe.
15. Typing the number that's shown beside a choice picks that choice.

## Other rules that a user would notice

### Reading kitchen.txt
- Any of Unicode's line breaks ends a line of kitchen.txt.
- A tag or an occasion has to be declared in [Household], so that a misspelling is reported. The
  first mistake in kitchen.txt is reported with its line, and the file isn't used until it's mended.
- Notes are checked once the rest of kitchen.txt has no mistake. Of two names that begin at the same
  word, the longer is reported. A label that's given on the screen doesn't make a name known.
- Names ignore case and spacing, but not plurals or accents, so "egg" and "eggs" are two
  ingredients. Ingredients are shown in lower case.
- A recipe can't have a label, or share its name with one of its own ingredients.
- A recipe's name is looked for before the amount, the longest first. If there's a Pound cake,
  "1 pound cake" is one of those, and "1 lb cake" is a weight. If there's a recipe called
  "1/2-inch noodles", "2 1/2-inch noodles" is two of those. An ingredient's name isn't looked for,
  so "5 spice powder" needs an amount before it.
- A recipe that I list myself with no amount means one batch.
- A sum with a number that has no unit, such as "2 + 1 eggs" or "1 + 1/2 cups", is a mistake.
- "&" after an amount is a mistake, as "and" is. A mixed number may have a pasted or a non-breaking
  hyphen, but with a dash, "1–1/2" is a range. It may give a size too, as in "2 cans (14-1/2 oz)".
- A decimal after a count is a size, as in "2 0.75 l bottles". A fraction that's pasted with
  Unicode's fraction slash is a mistake, and so is a volume, a weight or a mixed number with no name.
- A name may begin with a number, as in "1 cup 2% milk". Where it would be read as part of the
  amount, "of" keeps them apart, both in kitchen.txt and in what's written: "2 lb of 4 oz steaks".
- "Cloves" is the spice when no name follows it, even in a substitution such as
  "2 cloves + 1 tsp cinnamon".

### Questions and decisions
- Every meal says whether it's meat, dairy or pareve, and a clash is blamed on whatever differs.
  Waiting between meals, and which pots are used, are left to the cook.
- An ingredient is one question for each dish and each recipe that lists it, with the shortest path
  there. A path through more than 13 recipes is shown by its first and last six.
- A label that's given on the screen holds for every meal. One in kitchen.txt overrides it, and
  it's asked for again if the household gains a tag. It counts for nothing once a recipe has that
  name.
- A substitution changes only the lines whose units convert to its own, directly or through the
  replaced ingredient's equivalents, and the rest stay in the queue. One that contains what it
  replaces can't be chosen. One that would raise a new question, or have a part in an open one, can,
  with a warning.
- An ingredient with no amount is bought "as needed", and so is its substitute. A substitution
  with a recipe among its parts leaves that line in the queue, and its offer says that the line
  needs an amount.
- A decision that kitchen.txt no longer allows, as when its substitution is reworded or no longer
  changes any line, is set aside, with a warning that the next decision will forget it. An undo
  forgets it too. Undoing a decision also undoes those that depended on it.

### The recipes
- When one dish gets a separate batch, the meal's other dishes keep the original, in a smaller
  batch. Meals never share a batch.
- A custom that keeps two things apart gives a caution to a mention of either, so "top with beef"
  gets one in a fish dish. If the dishes that share a batch have different problems with a mention,
  the caution gives the first dish's.
- A replaced line's note is written after "instead of butter", on each of its substitutes, and gets
  its cautions there.

### The shopping list
- The shopping list puts "+" between totals that don't convert too, as in "4 lb + 200 g". Those are
  two amounts, and are typed back as two lines. A count among them is named: "2 onions + 1/2 cup",
  or "2 × 12 eggs + 1/2 cup". So in the pantry, an amount may end with its ingredient's name.
- A total that equivalents bring together stands where the first of its parts would have. What I
  have is in the order of the pantry's lines.
- Only a package rounds a count up, so without one the list may say 4 1/2 eggs.
- A name that's repeated in one line of equivalents, the pantry or packages counts once. A second
  package line is a mistake even if its size is the same.
- In the pantry, the number before "×" may be a fraction, as in "1/2 × 1 lb". "Plenty" beside other
  lines for that ingredient is shown as just "plenty".
- A package size that's typed as a sum is written as typed, with no brackets.
- Once earlier trips have used up what the pantry had, a row has no "have", as in
  "[ ] beef: 2 lb (need 2 lb)". What's left of a package comes after the pantry's other amounts.
- A trip's name may have commas and colons. An empty "trip:" is reported at its own line, and isn't
  what makes another meal need one.
- An unlabeled ingredient with nothing to buy stays under "Not labeled yet", as
  "[ ] water: nothing (need 1 cup, have plenty)".

### The screen
- An offer that can't be made has a number too, which does nothing, as Enter does.
- An offer lists its clashes before its missing labels. If its warnings don't all fit, its last line
  says how many more there are. Its amounts are cut short if they'd push out the first warning.
- At 50 columns by 12 rows or larger, the help line shows "q quit". In a dialog `q` does nothing,
  and the help shows "escape cancel".
- From that size up, the selected question shows its ingredient, unless that alone is wider than a
  row, and the warning about decisions that were set aside is whole. The queue gives up its rows
  first. Then a path loses its start, and its label if need be. Last, the keys go out of sight, but
  still work. A notice that would push out the question is cut short.

### The folder
- `w` reads kitchen.txt again first, and stops to say so if that changes which decisions apply. The
  written files don't follow later changes.
