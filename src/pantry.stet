// Typical flour and water in common ingredients, as a first guess for a new row.
import unicode
import ./recipe { PerThousand }

const known: List<(List<Text>, PerThousand, PerThousand)> = [
  (["flour", "wheat", "wholemeal", "rye", "spelt", "semolina", "einkorn", "durum"], 1000, 0),
  (["stiff starter", "biga"], 625, 375),
  (["starter", "levain", "leaven", "sourdough", "poolish", "culture"], 500, 500),
  (["water", "ice"], 0, 1000),
  (["whey"], 0, 930),
  (["beer"], 0, 920),
  (["buttermilk"], 0, 900),
  (["egg white"], 0, 880),
  (["milk"], 0, 870),
  (["yogurt", "yoghurt"], 0, 850),
  (["egg"], 0, 750),
  (["cream"], 0, 600),
  (["yolk"], 0, 500),
  (["honey"], 0, 170),
  (["butter"], 0, 160),
]

const words_for_dry: List<Text> = ["dry", "dried", "powdered", "dehydrated"]

pub fn flour_and_water(name: Str) -> (PerThousand, PerThousand) {
  (flour, water) = when_fresh(name)
  if not is_dry(name) { return (flour, water) }
  (if flour > 0 { 1000 } else { 0 }, 0)
}

// Punctuation ends a word too, as in "freeze-dried".
fn is_dry(name: Str) -> Bool {
  var spaced = ""
  for char in unicode.lower(name).chars {
    spaced.push_char(if unicode.is_letter(char) or char.is_digit() { char } else { ' ' })
  }

  spaced.words().any(word => words_for_dry.has(word))
}

// Goes by how the name ends, since rye starter is a starter and milk powder isn't milk.
fn when_fresh(name: Str) -> (PerThousand, PerThousand) {
  words = " " + unicode.lower(name)
  for (endings, flour, water) in known {
    if endings.any(ending => words.trim_suffix("s").ends_with(" {ending}")) {
      return (flour, water)
    }
  }

  (0, 0)
}

expect flour_and_water("Rye flour") == (1000, 0) and flour_and_water("Rye starter") == (500, 500)
expect flour_and_water("EGGS") == (0, 750) and flour_and_water("Egg whites") == (0, 880)
expect flour_and_water("Milk powder") == (0, 0) and flour_and_water("Rice") == (0, 0)
