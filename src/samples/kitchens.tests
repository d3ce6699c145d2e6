// The kitchens that the tests share, each as the text of a kitchen.txt.

// The one that README.md has a new cook try.
pub const example_kitchen: [u8] = embed "../../example/kitchen.txt"

// For tracing and rescaling. Its recipes are nested, as in Casserole › Sauce › Roux, and it has
// every form of substitution. It has no customs or meals but those in `more`.
pub fn casserole_kitchen(more: Str = "") -> Text {
  """
    [Household]
    tags: fish, kitniyot
    occasions: Passover

    [Labels]
    beef: meat
    butter, milk: dairy
    flour, potatoes, tomatoes, lettuce, oil, cashews, water, salt: pareve
    anchovies: pareve, fish
    soy milk: pareve, kitniyot

    [Substitutions]
    1 cup butter = 3/4 cup oil
    butter = margarine
    100 g butter = 80 ml oil
    milk = soy milk
    1 cup milk = 1/2 cup Cashew cream + 1/2 cup water
    Sauce = Cashew cream
    1 oz anchovies = 1/2 tsp salt
    1 cup flour = 1 cup Roux

    [Recipe: Casserole]
    serves: 4
    - 2 lb potatoes, sliced
    - 1 cup Sauce
    - salt
    > Layer and bake.

    [Recipe: Sauce]
    makes: 2 cups
    - 1/4 cup Roux
    - 2 cups milk

    [Recipe: Roux]
    makes: 1/2 cup
    - 4 tbsp butter
    - 4 tbsp flour

    [Recipe: Mash]
    serves: 4
    - 1 lb potatoes
    - 2 tbsp butter

    [Recipe: Steak]
    serves: 2
    - 1 lb beef
    - 1/4 cup Relish

    [Recipe: Salad]
    serves: 4
    - 1 head lettuce
    - 1/2 cup Relish

    [Recipe: Relish]
    makes: 1 cup
    - 3 tomatoes
    - 2 oz anchovies

    [Recipe: Cashew cream]
    makes: 2 cups
    - 100 g cashews
    - 1 1/2 cups water

    [Recipe: Tea]
    serves: 1
    - 1 tsp mystery leaves
    {more}
    """
}

// For trying out a few lines. `more` continues Pie, which serves 4, so a meat dinner for 12 triples
// it. Its cream has no label, and its butter has no substitute.
pub fn pie_kitchen(more: Str = "", guests: Int = 12) -> Text {
  """
    [Household]
    occasions: Passover
    [Labels]
    beef: meat
    butter, milk: dairy
    almonds, flour, oil, pepper, salt, stock, water: pareve
    [Substitutions]
    cream = stock
    White sauce = stock
    milk = Almond milk
    [Meal: Dinner]
    kind: meat
    serves: {guests}
    occasion: Passover
    - Pie
    [Recipe: Almond milk]
    makes: 4 cups
    - 5 oz almonds
    - 4 cups water
    [Recipe: White sauce]
    makes: 1 cup
    - 1 cup milk
    [Recipe: Pie]
    serves: 4
    - 1 lb beef
    {more}
    """
}

// Lines for that Pie, whose steps mention a recipe and an ingredient with no label.
pub const creamy_pie = """
  - 1 cup White sauce
  - 1/2 cup cream
  > Stir in the cream, then pour on the white sauce.
  > Bake until creamy.
  """

// A section for that kitchen. Margarine has no label, so it's asked about in its turn.
pub const butter_to_oil = "[Substitutions]\nbutter = margarine\nmargarine = oil"

// For cautions. Its Mash is in a dairy lunch, and inside the Pie of a meat dinner. Each argument
// continues that section.
pub fn mash_kitchen(pie: Str = "", mash: Str = "", dinner: Str = "", lunch: Str = "") -> Text {
  """
    [Household]
    tags: fish, chametz
    occasions: Passover
    no chametz on Passover
    no fish with meat in a dish
    [Labels]
    beef: meat
    butter, milk: dairy
    flour: pareve, chametz
    anchovies: pareve, fish
    oil, peanut butter, potatoes: pareve
    [Substitutions]
    butter = oil
    [Meal: Dinner]
    kind: meat
    serves: 4
    occasion: Passover
    - Pie
    {dinner}
    [Meal: Lunch]
    kind: dairy
    serves: 4
    - Mash
    {lunch}
    [Recipe: Mash]
    makes: 1 cup
    - 1 lb potatoes
    - 2 tbsp butter
    > Melt the butter, and mash.
    {mash}
    [Recipe: Pie]
    serves: 4
    - 1 lb beef
    - 1 cup Mash
    {pie}
    """
}

// For equivalents, the pantry and packages. Its butter comes in sticks and in spoons. `more`
// continues its equivalents.
pub fn cake_kitchen(more: Str = "") -> Text {
  """
    [Labels]
    beef: meat
    butter, milk: dairy
    eggs, flour, garlic, oil, onions, salt, water: pareve
    [Substitutions]
    1 cup butter = 3/4 cup oil
    [Meal: Dinner]
    kind: meat
    serves: 6
    - Pie
    [Meal: Lunch]
    kind: dairy
    serves: 4
    - Cake
    [Recipe: Pie]
    serves: 4
    - 1 lb beef
    - 1 stick butter
    - 3 onions
    - 8 cloves garlic
    - 3 eggs
    - 2 cups flour
    - 1 cup water
    - salt
    [Recipe: Cake]
    serves: 4
    - 2 sticks butter
    - 4 tbsp butter
    - 9 eggs
    - 200 g flour
    - 5 cups milk
    - 1 tsp salt
    [Equivalents]
    butter: 1 stick = 8 tbsp = 4 oz
    {more}
    """
}

// For trips. Its three meals are bought on two. Each argument is that meal's line for its trip.
pub fn week_kitchen(
  dinner: Str = "trip: Monday",
  lunch: Str = "trip: Thursday",
  supper: Str = "trip: monday",
) -> Text {
  """
    [Labels]
    beef: meat
    butter, milk: dairy
    eggs, flour, oil, salt: pareve
    [Substitutions]
    1 cup butter = 3/4 cup oil
    [Pantry]
    beef: 1 lb
    salt: plenty
    [Packages]
    milk: 1 quart
    [Meal: Dinner]
    kind: meat
    serves: 8
    {dinner}
    - Pie
    [Meal: Lunch]
    kind: dairy
    serves: 4
    {lunch}
    - Cake
    [Meal: Supper]
    kind: meat
    serves: 4
    {supper}
    - Stew
    [Recipe: Pie]
    serves: 4
    - 1 lb beef
    - 1 batch Crust
    - salt
    [Recipe: Crust]
    makes: 1 batch
    - 1/2 cup butter
    - 2 cups flour
    [Recipe: Cake]
    serves: 4
    - 1 cup butter
    - 3 eggs
    - 1 cup flour
    - 5 cups milk
    - 1 tsp salt
    [Recipe: Stew]
    serves: 4
    - 2 lb beef
    - 1/4 cup oil
    """
}
