# Reviews

## 2027-01-08, at 52974bb

Two small bugs. I found no clash that was missed, no wrong sum on a trip and no panic.

**What I tried,** with the built program on a terminal:
- The example, and about 80 odd ingredient lines and notes.
- 200 random kitchens with trips, pantries, packages and equivalents. All 1,258 rows of their lists
  matched my own arithmetic. Random keys on 100 more, with recipes as substitutes, never stopped it.
- Files that were cut short, doubled, changed while open, linked or not UTF-8, a second window,
  control characters, and screens from 20 by 5 up.
- 20 meals from 1,000 recipes, with 400 substitutions made. Starting, `u`, `w` and `q` took about
  10 s each. That's far more than a home has.

### Bugs, worst first

**1. A mixed number loses its fraction if it touches a unit that the program doesn't know.**

    [Meal: Lunch]
    kind: dairy
    serves: 8
    - Cake
    [Recipe: Cake]
    serves: 4
    - 1 1/2c flour

Press `p` `w`.
- Right: three cups, as `1 1/2 c flour` gives, or a mistake, as `2c flour` and `1½c flour` are.
  README.md says that `1 1/2` is a number, and twice that is 3.
- Seen: the recipe says `- 2 1/2c flour`, which is half a cup short and looks right. The list says
  `[ ] 1/2c flour: 2`. The only hint is that she's asked to label "1/2c flour". `1 1/2tbs sugar`
  does the same.

**2. On a small screen, it asks what an ingredient is without naming it.**

    [Meal: Dinner]
    kind: meat
    serves: 4
    - Potato casserole
    [Recipe: Potato casserole]
    serves: 4
    - 1 cup Classic white sauce
    [Recipe: Classic white sauce]
    makes: 1 cup
    - 1/4 cup Golden roux
    [Recipe: Golden roux]
    makes: 1 cup
    - 1/2 cup ghee
    - 1/2 cup flour

Open it at 50 columns by 12 rows, the smallest size that NOTES.md names, or at 50 by 15 or 60 by 14.
- Right: "ghee" is on the screen. SPEC.md has each question traced to its ingredient.
- Seen: the queue has no rows, and the question reads "Potato casserole › Classic white sauce › …",
  then "This has no label yet. What is it?". The question about flour looks the same. `p` saves ghee
  as pareve, and only then names it. It's fine at 50 by 16 and 80 by 24.
- At 50 by 12 the warning about decisions that were set aside can be cut too, before "Your next
  decision will forget it".

### For the owner to decide

I saw each of these. Most are limits that README.md or NOTES.md gives, but they could hurt a cook.

1. **A step can still call for the dairy that was replaced, with no caution.** In a meat meal,
   replace an unlabeled `cream` without labeling it, or replace a whole dairy `White sauce`. "Stir in
   the cream" and "Pour on the White sauce" are written as they are, and the screen says "Every
   ingredient is labeled, and nothing clashes". "Serve with buttered toast" gets no caution either.
2. **Friday's fish can be bought on Monday,** which the ticket set out to avoid. With a package of
   `salmon: 2 lb`, and 1 lb needed on each trip, Friday's part has it under "Already at home". This
   is the open question in NOTES.md.
3. **A comma inside a name takes the food off the list.** Doubled, `3 boneless, skinless chicken
   breasts` is listed as `boneless: 6`, and "boneless" is all that she's asked to label.
   `1 cup flour, 2 large eggs` buys no eggs and gives no warning, even though eggs have a label.
4. **An amount that's left in a name isn't rescaled.** Doubled, `2 sticks (1 cup) butter` is written
   as `4 sticks (1 cup) butter`, and `1 and a half cups flour` as `2 and a half cups flour`.
5. **"As needed" uses nothing up.** With 1 cup of oil at home and `oil, for frying` on Monday, a
   Friday that needs 1 cup has it "Already at home". Monday's part does say to buy oil as needed.
6. **`w` replaces a shopping-list.txt that's a link with a plain file,** and says only that it wrote
   it. The file that it pointed to, such as a copy for her phone, keeps the old list. The other
   files' links are followed within the folder, and refused with "access is denied" if they leave it.
7. **A folder that's replaced by a copy while it's open can be opened in a second window.** Each
   window then saves its decisions over the other's.

## 2027-01-08, at c31138b

A second look at the same code, where the review above didn't go. Two more bugs: the first needs ten
tags or ten substitutes, and the second is slight. I found no wrong sum and no panic.

**What I tried,** with the built program on a terminal:
- 200 random nested menus, with random keys, mouse clicks, resizing, edits to kitchen.txt and a
  restart. They ended with 915 separate batches, 685 substitutions and 457 dropped dishes. Each
  meal's total of every recipe and ingredient, and every list, matched my own replay of the decisions.
- Dialogs with more than nine rows, a step taller than the screen, pasted text, Ctrl-Z, Ctrl-C, a
  closed terminal, pipes, and odd names and paths for the folder.
- Odd customs, and saved decisions after a tag, a meal or a recipe has changed.
- About 60 more lines and notes, some with Hebrew, invisible marks or foreign punctuation.
- 24 meals from 300 recipes with long steps (900 KB). 400 labels took 4 s in all, and `w` 0.4 s.

### Bugs, worst first

**1. Typing the number of the tenth tag ticks the first, so a custom is missed.**

    [Household]
    tags: fish, chametz, gebrokts, veal, wine, nuts, sesame, gluten, soy, kitniyot
    occasions: Passover
    no kitniyot on Passover
    [Meal: Seder]
    kind: meat
    serves: 4
    occasion: Passover
    - Pilaf
    [Recipe: Pilaf]
    serves: 4
    - 1 cup rice

Press `p` `1` `0` Enter `w`.
- Right: rice is labeled kitniyot and clashes, as it does when that row is ticked with Space. The
  dialog says "Tick each one with its number or Space", and the row reads "10 [ ] kitniyot".
- Seen: "Labeled rice: pareve, fish" and "Every ingredient is labeled, and nothing clashes". The
  Seder's recipes and list are written with rice. If she has scrolled down to row 10, the tick on
  row 1 is out of sight.
- Substitutes do the same. With twelve for butter, the dialog numbers them all and says "or press
  its number". Typing `12` makes and saves the first.

**2. A note that lists a known name is accepted if the name is in some kinds of quotes or brackets.**

    [Labels]
    salt, pepper: pareve
    [Meal: D]
    kind: meat
    serves: 4
    - P
    [Recipe: P]
    serves: 4
    - salt, and «pepper»

Press `w`.
- Right: a mistake at the last line, as with `"pepper"`. That's rule 8 in NOTES.md, and README.md
  says that "brackets and quotes that touch a word are ignored".
- Seen: both files are written with no warning, and the list has no pepper. `„pepper“` and
  `{pepper}` get through too.

### For the owner to decide

I saw each of these too. An owner could have wanted them, but they could hurt a cook.

1. **A decision outlives its clash, with no notice.** Drop a pie for its butter, and then change the
   butter to oil in kitchen.txt. `w` still writes "Dropped: Pie", and buys nothing for it. If a meat
   meal becomes a dairy one, it still has oil instead of butter.
2. **Only nine tags are shown at once,** even at 80 by 24. The scrollbar is the only sign of a tenth,
   and Enter saves the label without it.
3. **Ctrl-C doesn't say that the written list is out of date,** as `q` does. After `w`, dropping the
   brisket and leaving by Ctrl-C prints nothing, and the list still has brisket.
4. **`butter = oil` turns `1 stick butter` into `1 stick oil`,** even with `butter: 1 stick = 8 tbsp`.
   The list then says "[ ] oil: 1 stick (need 1 stick, have 4 cups)".
5. **`Crust = Oil crust` can't replace `1 batch Crust`** if Crust makes 1 lb and Oil crust makes
   1 batch: "its units don't convert to the recipe's". It can if the two yields are swapped, or if
   it's written `1 batch Crust = 1 batch Oil crust`.
6. **Some pasted amounts are misread without a mistake.** `1.000 g flour` is one gram, though
   `1,000 g` is refused. `salt, plus 1 cup (240 ml) oil` buys no oil, though it's refused without
   the brackets. After an invisible right-to-left mark, as in text from a Hebrew page, all of
   `2 cups flour` is a name. She's asked to label it, and it's never rescaled.
