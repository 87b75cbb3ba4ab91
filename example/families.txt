nut: peanut, tree nut
peanut, groundnut:
  arachis oil, satay
tree nut: walnut, almond
almond: marzipan
