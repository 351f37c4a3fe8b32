# Best partners in order

Finds every item's cheapest partner in a second ordered list with very few cost evaluations.
