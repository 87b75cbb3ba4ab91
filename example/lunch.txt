Chicken skewers: marinated overnight and fried in Arachis Oil.
Brownie: a peanut-free favourite, topped with walnuts.
  Produced in a facility with sesame.
Flapjack: oats and syrup. Egg-free. May contain tree nuts.
Roast eggplant: with nutmeg. Free of sesame.
