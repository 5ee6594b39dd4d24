// Keeps a sheet in a JSON file.
import io
import json { Json }
import ./figures { Figure }
import ./recipe { Recipe }
import ./sheet { Sheet }

data Saved { recipe: Recipe, locks: List<Figure> }
Saved is Json { is_saved = true }

pub fn encode(sheet: Sheet) -> Text {
  json.pretty(json.encode(Saved { recipe: sheet.recipe, locks: sheet.locks })) + "\n"
}

pub data Problem { message: LogLine }

pub fn decode(bytes: [u8]) -> Sheet {
  saved = json.decode_saved<Saved>(bytes) catch e {
    fail Problem { message: "that file doesn't hold a recipe: {e}" }
  }

  Sheet.new(saved.recipe, saved.locks) catch flaw {
    fail Problem { message: "that file's recipe is damaged: {flaw.message}" }
  }
}

// `expected` is what the file may hold if nobody else has changed it. A save that fails may still
// have gone through, so there can be several.
pub type RecipeFile { path: Path, expected: Set<List<u8>> }

// The sheet is none if there's no such file yet.
pub fn open(take path: Path) -> (RecipeFile, Sheet?) {
  bytes = io.read(path) catch e {
    if e.reason is :missing { return (RecipeFile { path, expected: Set() }, none) }
    fail Problem { message: "can't read the recipe: {e}" }
  }

  (RecipeFile { path, expected: Set.of([bytes]) }, decode(bytes))
}

// Never writes over someone else's work, such as a second window's on the same file.
pub fn RecipeFile.save(edit self, sheet: Sheet) {
  claim never uses files except [io.update]
  claim if succeeds { io.update returned _ }

  bytes = encode(sheet).into_bytes()
  @expected.add(bytes)
  io.update(@path, wait: 2s, held => {
    if held is some(contents) and not @expected.has(contents) {
      fail Problem { message: "another program has changed the file" }
    }

    bytes
  }) catch io.Error(e) {
    fail Problem { message: "{e}" }
  }

  @expected = Set.of([bytes])
}
