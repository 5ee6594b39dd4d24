test "whatever is called dry has no water, and is all flour if it had any" {
  word = each("dry", "Dried", "POWDERED", "deHydrated")
  start = each("{word}", "Organic {word} whole", "Freeze-{word}", "({word})", "{word}, sweet")
  for (endings, flour, _) in known {
    for ending in endings {
      expect flour_and_water("{start} {ending}") == (if flour > 0 { 1000 } else { 0 }, 0)
    }
  }
}

test "a part of a longer word doesn't make something dry" {
  expect flour_and_water(each("Sundry", "Dryden's", "Undried", "Édry") + " milk") == (0, 870)
}

expect flour_and_water(each("POWDERED MILK", "Dried egg", "Dried figs")) == (0, 0)
expect flour_and_water(each("Dried starter", "Dried rye flour")) == (1000, 0)
