# Copper in a Dish

A TCP server for a game of growing crystals. SPEC.md describes it.
