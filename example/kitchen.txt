# A Passover in one household. Its customs and labels are an example, and not a ruling.

[Household]
tags: fish, chametz, kitniyot
occasions: Passover
no chametz on Passover
no kitniyot on Passover
no fish with meat in a dish

[Labels]
brisket, chicken: meat
butter, milk, cheddar: dairy
salmon, worcestershire sauce: pareve, fish
flour: pareve, chametz
soy milk, cornstarch: pareve, kitniyot
potatoes, onions, carrots, garlic, dill, apples, eggs, almonds: pareve
olive oil, potato starch, matzo meal, tomato paste, wine vinegar: pareve
honey, sugar, cinnamon, salt, water: pareve

[Substitutions]
1 cup butter = 3/4 cup olive oil
butter = margarine
milk = soy milk
milk = Almond milk
2 tbsp flour = 1 tbsp potato starch
2 tbsp flour = 1 tbsp cornstarch
1 tbsp worcestershire sauce = 2 tsp wine vinegar + 1/4 tsp salt

[Equivalents]
butter: 1 stick = 8 tbsp = 4 oz
garlic: 10 cloves = 1 head
honey: 1 cup = 12 oz
matzo meal: 1 cup = 4 oz
sugar: 7 oz = 1 cup
tomato paste: 1 can = 10 tbsp

[Pantry]
cinnamon, olive oil, salt, water, wine vinegar: plenty
butter: 2 tbsp
eggs: 9
sugar: 2 × 1 lb

[Packages]
apples, carrots, onions: 1
almonds, cheddar: 8 oz
butter, matzo meal: 1 lb
eggs: 12
garlic: 1 head
honey: 12 oz
milk: 1 quart
potatoes: 5 lb
tomato paste: 1 can

[Meal: Seder]
kind: meat
serves: 12
occasion: Passover
- Potato casserole
- Glazed brisket
- Glazed salmon
- Chicken soup
- Baked apples

[Meal: Lunch after Pesach]
kind: dairy
serves: 4
- Potato casserole
- Cheese omelet
- Baked apples

[Recipe: Potato casserole]
serves: 6
- 3 lb potatoes, thinly sliced
- 2 onions, sliced
- 2 cups White sauce
- salt
> Layer the potatoes and onions in a dish, and pour the sauce over them.
> Bake at 375°F for an hour.

[Recipe: White sauce]
makes: 2 cups
- 1/4 cup Roux
- 2 cups milk
> Whisk the liquid into the roux, and simmer until it's thick.

[Recipe: Roux]
makes: 1/2 cup
- 4 tbsp butter
- 4 tbsp flour
> Stir over a low heat for two minutes.

[Recipe: Glazed brisket]
serves: 8
- 4 lb brisket
- 2 onions, quartered
- 1 cup Honey glaze
> Cover and braise at 300°F for four hours, then glaze and brown.

[Recipe: Glazed salmon]
serves: 6
- 1 1/2 lb salmon
- 1/4 cup Honey glaze
> Brush with the glaze, and roast at 400°F for 12 minutes.

[Recipe: Honey glaze]
makes: 1 cup
- 1/2 cup honey
- 6 tbsp tomato paste
- 2 tbsp worcestershire sauce
- 2 cloves garlic, crushed
> Simmer for five minutes.

[Recipe: Chicken soup]
serves: 12
- 4 lb chicken
- 6 carrots
- 1 bunch dill
- 4 quarts water
- 24 Matzo balls
> Simmer for three hours, strain, and add the matzo balls.

[Recipe: Matzo balls]
makes: 12
- 1 cup matzo meal
- 4 eggs
- 1/4 cup schmaltz
- 1 tsp salt
> Mix, chill for an hour, shape, and boil for 40 minutes.

[Recipe: Baked apples]
serves: 4
- 4 apples, cored
- 2 tbsp butter
- 1/4 cup sugar
- 1 tsp cinnamon
> Fill the apples, and bake at 350°F for 45 minutes.

[Recipe: Cheese omelet]
serves: 1
- 3 eggs
- 1 oz cheddar, grated
- butter, for the pan
> Beat the eggs, cook gently, and fold around the cheese.

[Recipe: Almond milk]
makes: 4 cups
- 5 oz almonds, soaked overnight
- 4 cups water
> Blend and strain.
