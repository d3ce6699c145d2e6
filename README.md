# Adapt the Holiday Menu

This is a full-screen terminal program for a home cook who is planning kosher meals. A clash can
hide deep in a dish, such as the butter in the roux in the sauce of a casserole at a meat meal. The
program finds each one, shows you the path that causes it, and lets you substitute, make a separate
batch or drop the dish. It then writes the recipes, rescaled for your guests, and one shopping list.

You describe your recipes, meals, labels, substitutions and customs in one text file. Keeping meat
and dairy apart is the only built-in rule, and the program knows nothing about an ingredient until
you label it.

## Try the example

The example is a meat Seder for 12 and a dairy lunch for 4. From the top of this project, build the
program, copy the example to a new folder and open that:

    stet release
    cp -r example ~/passover
    out/main ~/passover

You'll see a queue of six questions. The first one is:

    Potato casserole › White sauce › milk (dairy)
    That puts dairy in a meat meal.

Press these keys in order. `s` and `b` each show a list of substitutes, and `1` picks the first.

| Keys | The question | What they decide |
|-|-|-|
| `s` `1` | The white sauce has milk. | The Seder uses Almond milk instead. |
| `s` `1` | The roux has butter. | The Seder uses olive oil instead, which settles its baked apples too. |
| `s` `1` | The roux has flour, which is chametz. | The Seder uses potato starch instead. |
| `b` `1` | The brisket's glaze has worcestershire sauce, which has fish in it. | The brisket gets its own batch, with vinegar and salt. The salmon keeps the original. |
| `m` Enter | Schmaltz has no label. | It's meat, with no tags. |

Now press `w` to write the two files, and `q` to quit. In ~/passover/adapted-recipes.txt, lunch
still has its butter, but the Seder's roux has become:

    Roux
    ----
    Makes 1/2 cup, for Potato casserole
    - 3 tbsp olive oil (instead of butter)
    - 2 tbsp potato starch (instead of flour)
    1. Stir over a low heat for two minutes.

Beside it, shopping-list.txt says what to buy for both meals. This is one of its sections:

    Dairy
    -----
    [ ] butter: 1 × 1 lb + more as needed (need 1 2/3 oz + more as needed, have 1 oz)
    [ ] cheddar: 1 × 8 oz (need 4 oz)
    [ ] milk: 1 × 1 quart (need 1 1/3 cups)

## Adapt your own menu

Make a folder with a file called kitchen.txt, like this one, and run `out/main FOLDER`. The program
never changes that file. [example/kitchen.txt](example/kitchen.txt) is a longer one, and
[the fine print](#the-fine-print) has the rules for its lines, your pantry, packages and trips.

    [Household]
    tags: fish, kitniyot, veal
    occasions: Passover
    no veal
    no kitniyot on Passover
    no fish with meat in a dish
    no fish with dairy at a meal

    [Labels]
    butter, milk: dairy
    potatoes, oil, vinegar, salt, vegetable stock: pareve
    soy milk: pareve, kitniyot

    [Substitutions]
    milk = soy milk
    milk = vegetable stock
    1 cup butter = 3/4 cup oil + 1/4 tsp salt

    [Meal: Friday dinner]
    kind: meat
    serves: 6
    # This line is optional.
    occasion: Passover
    - Mash

    [Recipe: Mash]
    serves: 4
    - 2 lb potatoes, peeled
    - 1/2 cup Warm sauce
    - salt
    > Boil and mash.

    [Recipe: Warm sauce]
    makes: 1 cup
    - 4 tbsp butter
    - 3/4 cup milk

Answer each question with these keys, and then press `w`.

| Key | What it does |
|-|-|
| ↑ ↓ | Choose a question, or scroll |
| ← → | Turn to the queue, your decisions, the recipes or the shopping list |
| `s` | Substitute throughout this meal |
| `b` | Make a separate batch of one recipe, with a substitute, for this dish only |
| `x` | Drop the dish from this meal |
| `m` `d` `p` | Label an unlabeled ingredient as meat, dairy or pareve, and then tick its tags |
| `o` | When a custom keeps two ingredients apart, change the other one |
| `u` | Undo the latest decision, or the selected one on the page of decisions |
| `r` | Read kitchen.txt again |
| `w` | Write adapted-recipes.txt and shopping-list.txt, replacing the last ones |
| `q` | Quit. Each decision is already saved, in decisions.json |

A dialog says how many tags or substitutes it has. The first nine have a number, which picks that
one. Reach the others with ↑ ↓, and then press Space to tick a tag, or Enter to make a substitution.

## What's proved

The compiler has proved that these hold for every kitchen and every run of decisions. The proofs
begin once kitchen.txt has been read, and end before anything is laid out on the screen or in the
two files. They don't rule out a crash, and they rest on some jobs that are
[only tested](#whats-only-tested).

**The queue**
- Every ingredient, at any depth, that has no label, doesn't suit its meal or breaks one of your
  customs is in the queue. That includes ingredients that came in as substitutes.
- Every question in the queue is real. Each recipe on its path lists the next, the last one lists
  the ingredient, and its reason is true. The queue is brought up to date by every decision.
- The recipes and the list can be written when no question is left, and only then. No meal then has
  both an ingredient that's labeled meat and one that's labeled dairy, in its dishes or in the
  batches that are cooked for it.

**Cautions**
- Each note and step of a batch is given a caution for every labeled ingredient that it mentions and
  that would clash in one of the batch's dishes. So a labeled ingredient that's mentioned with no
  caution is pareve, or of the meal's own kind.
- It's also given one for every recipe or unlabeled ingredient that it mentions, if the batch has a
  line "instead of" that and no line of it. It's given no other.

**Decisions**
- Making or undoing a decision for one meal changes no other meal, no label and none of your
  original recipes.
- Each meal depends only on kitchen.txt and the decisions about that meal. The same kitchen and
  decisions always give the same meals and labels.
- After an undo, the meals and labels are what the remaining decisions lead to.
- A substitution replaces each line of its ingredient or recipe whose amount allows it, in the whole
  meal or in the one separate batch. It changes no other line, and no yield, title or step.
- A substitute's amount is in the exact ratio that you gave, through equivalents if the units
  differ.
- A substitute has an amount if the line that it replaces has one, and otherwise it has none.
- A decision is shown as made when saving it has succeeded, and only then.
- `w` writes only what was made from the folder as it has just been read, with the decisions that
  were on the screen. It ends with a warning unless the writing succeeded.

**Amounts**
- Adding, subtracting, multiplying and dividing quantities never rounds.
- Each batch has every line of its adapted recipe and no other, rescaled exactly.
- Each recipe inside a dish is made in exactly the amount that's called for, at any depth. A batch
  that dishes share makes exactly the sum of what each needs.

**The shopping list**
- Every meal is in its trip's part, and a part has no other meals. With no trips, they're all in one.
- What a part says you need is the exact sum of its meals' adapted recipes, with one total for all
  of an ingredient's amounts that convert. It says "as needed" if a line has no amount, and only
  then.
- What a part says you have is exactly the pantry and what earlier trips buy, less what they need.
- A part has every ingredient of every dish of its meals, at any depth, and no other.
- On each trip, what you buy and what you have cover every measured need. A need that converts to
  the package is bought in whole packages. With one fewer, or any less of an unpackaged amount,
  you'd be short, even with all that's left from earlier trips.
- "Plenty" leaves nothing to buy, and nothing else covers "as needed".

The proofs about amounts and the list rely on four more rules, which aren't proved. They're checked
each time the program runs, and it stops if one fails.
- The order of cooking has each recipe once, after every recipe that calls for it.
- A recipe is asked for with an amount, in its own measure.
- Dishes that share a batch agree on its lines, and on the batches inside it.
- Reducing a fraction leaves nothing over.

## What's only tested

Everything else is tried on examples and on generated kitchens, so a rare case could still be wrong.

**The proofs take these jobs on trust, and only tests check them.**
- The program reads kitchen.txt, with its amounts and customs. It knows the sizes of the units, and
  ignores case and spacing in names. It reports a note that lists a known name, and reads an amount
  or a mixed number whole or refuses it.
- It works out **how much of each dish a meal needs for its guests**.
- For a substitution, it chooses the right ingredient's equivalents.
- For cautions, it tells where a word begins and ends, what a substitute is "instead of" and which
  note it carries, and which dishes use a batch.

**These are compared with a second, plain version of the rules.** The generated menus have units,
lines with no amount, substitutes that are recipes, equivalents, pantries, packages, trips, saved
decisions and undo.
- The written list buys just enough for the written recipes, and cooking each dish from those uses
  up every batch.
- Each trip comes once, in order and under its heading, and the trips together buy what one would.
- The pantry, packages and trips change no question, offer, decision, caution or recipe.
- Each caution is written under its line or step, once, in order and with the right problem.
- The right substitutions are refused, and an undo takes the right later decisions with it.
- The right batches are shared or kept separate, and a question's path is the shortest.
- An offer's warnings come true, and cover the problems that its substitute has in the dish.

**The screen and the files have tests of their own.**
- A row of the list is in the right section, shows its need and what you have when it should, and
  gives packages as in "2 × 1 lb". Any amount that's written can be typed back in.
- An offer shows the right amounts, `o` turns a question round, the count of cautions is right, and
  `q` says whether the files are up to date.
- On screens from 50 columns by 12 rows up, an offer shows or counts each warning, with its clashes
  first, and the number beside a choice picks it. A question shows its ingredient, a warning about
  decisions that were set aside is whole, and the help line shows "q quit".
- Every key that decides something saves it, and decisions.json is read back. A power cut while the
  files are written never leaves a list beside other recipes.
- The built program is run on the example above, and on 20 meals from 1,000 recipes, nested 100
  deep, with no trips and with 20.

## The fine print

### The lines of kitchen.txt

- A line that has a recipe's name uses that recipe. Ask for it in units like those that it `makes`,
  or in `batches`. Either side of a substitution may be a recipe too, but a recipe can't stand in
  for a line that has no amount, such as `- milk, to brush`.
- A dish that `serves` some number is scaled to the meal. Any other is made once, unless you give an
  amount, as in `- 3 loaves Challah`.
- What follows a comma is a note, and what follows `>` is a step. Both are copied as they are, so
  give every ingredient a line of its own.
- A note that lists a known name is a mistake, as in `- salt, pepper and butter`. A known name is a
  recipe, or an ingredient that kitchen.txt has in a label, a substitution or a recipe's line. A
  note lists it when the whole name, with or without an amount, stands between any two of these: a
  comma, a semicolon, "and", "&", "or", "plus", "+" and either end of the note. Stops that touch a
  word are ignored, and so are all of Unicode's quotation marks and brackets, such as « » and { }.
- Other notes, and all steps, are never refused, asked about or reworded, but they may get a
  [caution](#cautions).
- The units are tsp, tbsp, fl oz, cup, pint, quart, gallon, oz, lb, ml, l, g and kg, and batch,
  bottle, bunch, can, clove, head, jar, loaf, package, pinch, serving, sheet, slice, sprig, stalk
  and stick. A number alone counts things. No conversion between US and metric, or volume and
  weight, is guessed. Only an ingredient's own [equivalents](#the-shopping-list) make one.
- A number is written like `2`, `1.5`, `1 1/2` or `1⅜`, with any single-character fraction. A whole
  number, a hyphen and a fraction below one, with no spaces, is a mixed number too: `1-1/2`.
- A whole number and then a fraction that touches anything but a known unit is a mistake, as
  `2c flour` is. So `1 1/2c flour` is one, and so is `1 1/2-inch piece ginger`, which could mean two
  things. "Of" keeps a count apart from such a name, both as you type it and as it's written:
  `2 of 1/2-inch sticks cinnamon`.
- An amount that's followed by the word "and" is a mistake, as in `1 and a half cups flour`.
- `1 cup + 2 tbsp`, `1 tbsp plus 1 tsp` and `1 lb 4 oz` are each one amount, wherever an amount has a
  unit. A sum whose units don't convert is a mistake. In a substitution, a `+` that follows a name
  begins the next part.
- A range, such as `2 to 3 cups`, `2 or 3 cups` or `2-3 cups`, is a mistake. Choose one amount.
- A line has one amount, so `2 eggs + 1 yolk`, `1 cup (240 ml) milk`, `200 g/7 oz flour` and
  `1 cup 2 tbsp flour` are mistakes. A name may give the size of each piece, as in
  `2 cans (14 oz) tomatoes`. **A number in a name, a note or a step is never rescaled or bought.**
  So `juice of 2 lemons` is a name, bought "as needed", and the spoons in
  `, plus 2 tbsp for dusting` or `1 stick 2 tbsp butter` aren't added to the list.

### The shopping list

Three optional sections of kitchen.txt turn the exact totals into a list that you can shop from.

    [Equivalents]
    butter: 1 stick = 8 tbsp = 4 oz

    [Pantry]
    butter: 1 stick
    salt, water: plenty

    [Packages]
    butter: 1 lb

An ingredient with a package or a pantry line says what to buy, the whole need, and all that you
have. With nothing to buy, it moves to "Already at home" once it has a label.

    [ ] butter: 1 × 1 lb (need 10 oz, have 4 oz)

    Already at home
    ---------------
    water: need 20 cups, have plenty

- A line holds for each ingredient that it names. Naming a recipe is a mistake, and so is a name
  that no label, substitution or recipe line has.
- **Equivalents** are two or more equal amounts, no two of whose units already convert. A
  substitution with amounts then replaces any line of that ingredient that converts to its units.
  Recipes keep their own units. On the list, whatever converts is one total, in the package's kind
  of unit if that converts too, or else in that of the line's first amount.
- **The pantry** has an amount, or "plenty", which covers everything. Several lines add up, and
  `2 × 1 lb` or `2 x 1 lb` is 2 lb. What you have is taken off the total for all the meals, once.
- **A package** is the size that you buy. What's left to buy is rounded up to the fewest whole ones.
  A size of one thing, such as `1` or `1 head`, gives a plain "5" or "2 heads".
- The pantry and packages change no question, offer, caution or recipe.

These sections have some limits.
- An ingredient has one package size, and one line of equivalents.
- Nothing else converts. A pantry amount that doesn't convert takes nothing off, and a total that
  doesn't convert to the package stays exact, as in "3 cups + 1 × 1 kg".
- Equivalents don't work inside one amount, so write `1 stick + 2 tbsp` as two lines.
- "×" multiplies the whole size, so `2 × 1 lb + 4 oz` is 40 oz. Only the pantry reads it.
- No amount covers "as needed", and it never becomes a package.
- Shopping and cooking don't change the pantry in kitchen.txt. You keep it up to date.

### Trips

To shop more than once, give each meal a line that names the trip you buy it on.

    [Meal: Lunch]
    kind: dairy
    serves: 4
    trip: Thursday
    - Cake

The list is still one file. There and on the screen it has a part for each trip, with just what that
trip's meals need:

    Shopping list: Thursday
    =======================
    For Lunch

    Dairy
    -----
    [ ] milk: 1 × 1 quart (need 5 cups, have 3 cups)

- A name is any text. Case and spacing are ignored, and it's shown as you first typed it.
- You make the trips in the order in which the meals first name them.
- If one meal has a trip, every meal needs just one. An empty name is a mistake. A kitchen with no
  trips has one list for all its meals, headed just "Shopping list".
- **Each trip begins with what the earlier ones leave.** Its "have" is the pantry and all that the
  earlier trips buy, less what their meals need. So the pantry is counted once, the rest of a
  package is used before you buy another, and the trips' amounts add up to what one would buy.
- The program doesn't know what spoils, so give no package size to something that you want fresh on
  each trip. "As needed" takes nothing from what's left.
- Trips change no question, decision, caution or recipe.

### Cautions

A note or a step may still tell you to use what you've replaced, or something that was never a line.
If it mentions a labeled ingredient that would clash as a line of that recipe, by the meal's kind or
by a custom, a caution follows it, on the Recipes page and in the written recipes:

    - 2 tbsp oil (instead of butter)
    1. Melt the butter, and mash.
      ! Mentions butter: dairy in a meat meal

A recipe or an unlabeled ingredient has no label to be judged by. It gets a caution where the
adapted recipe has a line "instead of" it, and no line of it left:

    - 2 cups stock (instead of White sauce)
    1. Pour on the white sauce.
      ! Mentions White sauce: replaced in this recipe

- A mention is the whole name, ignoring case and spacing, with no letter or digit touching either
  end. The program's own "instead of butter" isn't one.
- A name doesn't count where it's part of a longer one that's labeled, or that has a line or was
  replaced in that adapted recipe, such as "peanut butter".
- Each mention is judged alone. In a shared batch, a clash in any dish that uses it is enough.
- Once no question is open, the queue's page and the notice after `w` say how many cautions there
  are. They don't stop `w`, and change no question, offer, amount or shopping list.
- **Only the recipe that had the line says "replaced in this recipe".** If you replace the cream in a
  sauce, the pie's step "top with the rest of the cream" gets no caution unless cream has a label.
- **Other unlabeled words, other forms such as "buttered", and what's inside a recipe that's only
  mentioned aren't noticed.** "Butter the pan" is, since the program can't tell what words mean.

### Limits

- A decision stays in force after you mend its clash in kitchen.txt, until you undo it. If you drop
  a pie for its butter and then change the butter to oil, the pie is still dropped.
- A substitute with no label that's replaced in its turn gets no caution. If butter became
  margarine, and that became oil, "brush with margarine" is written without one.
- Ctrl-C doesn't say that the written files are out of date. Only `q` does.
- A comma ends a name, so `3 boneless, skinless chicken breasts` is listed as "boneless".
- A substitution with no amounts keeps the line's unit, so `butter = oil` turns a stick of butter
  into a stick of oil. For the same reason, `Crust = Oil crust` is refused if Crust makes pounds and
  Oil crust makes a batch. Write `1 batch Crust = 1 batch Oil crust` instead.
- `1.000 g` is one gram. In `1 1 / 2 cups flour` and `1 cup [240 ml] oil`, only the first number is
  rescaled. An invisible right-to-left mark before an amount, as in text that's pasted from a Hebrew
  page, makes the whole line a name.
- If shopping-list.txt is a link, `w` replaces it with a plain file, and the file that it pointed to
  keeps the old list. A link in place of adapted-recipes.txt, or of another of the program's files,
  is followed within the folder, and refused if it leads out.
- Only one window can have a folder open, but a folder that's replaced by a copy while it's open can
  be opened twice. Each window then saves its decisions over the other's.
