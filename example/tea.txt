All dishes: prepared in a kitchen that handles peanuts.
Scone: with jam. Egg-free.
Fruit salad: melon and grapes.
