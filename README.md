# allergen-check

Checks a field trip's menus against the allergies of the students who are going.
