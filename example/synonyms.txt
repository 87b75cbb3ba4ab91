Ada Okafor:
  peanut, groundnut, arachis oil, peanut butter
Ben Carter: none
Chloe Tan:
  tree nut, nut, walnut, almond, hazelnut
  sesame, tahini
Dev Patel:
  egg, mayonnaise
