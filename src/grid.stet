// Lays a recipe out as rows and columns, and says what each spot shows.
import ./figures { Figure }
import ./loads
import ./numbers
import ./recipe { IngredientId, Part, Recipe, Stage, StageId }

pub type Spot =
  | blank
  | label(Text)
  | ingredient(IngredientId)
  | stage(StageId)
  | content(IngredientId, Part)  // how much of an ingredient counts as flour, or as water
  | carried_in(StageId)          // what earlier stages bring
  | destination(StageId)
  | figure(Figure)
  | mixer(StageId)  // what its mixer holds
  | loads(StageId)

// Every row has the same number of spots. The first row and the first column are headings.
pub fn layout(recipe: Recipe) -> List<List<Spot>> {
  var heading: List<Spot> = [:blank, :label("Flour"), :label("Water")]
  for stage in recipe.stages { heading.push(:stage(stage.id)) }
  heading.extend([:label("Total"), :label("Baker's %")])

  ingredients = recipe.ingredients.map(each => ingredient_row(recipe, each.id))
  [heading] + ingredients + stage_rows(recipe)
}

fn ingredient_row(recipe: Recipe, id: IngredientId) -> List<Spot> {
  var row: List<Spot> = [:ingredient(id), :content(id, :flour), :content(id, :water)]
  for stage in recipe.stages { row.push(:figure(:amount(:cell(id, stage.id)))) }
  row.extend([:figure(:total(id)), :figure(:percent(id))])
  row
}

// Which stages have a spot in a row.
type Span = all_stages | before_dough | dough_only

fn stage_rows(recipe: Recipe) -> List<List<Spot>> {
  var rows: List<List<Spot>> = [
    stage_row(recipe, "Earlier stages", :all_stages, id => :carried_in(id)),
    stage_row(recipe, "Weight", :all_stages, id => :figure(:weight(id))),
    stage_row(recipe, "Kept back", :before_dough, id => :figure(:amount(:kept(id)))),
    stage_row(recipe, "Goes into", :before_dough, id => :destination(id)),
    stage_row(recipe, "All flour", :all_stages, id => :figure(:flour(id))),
    stage_row(recipe, "All water", :all_stages, id => :figure(:water(id))),
    stage_row(recipe, "Wetness", :all_stages, id => :figure(:wetness(id))),
    stage_row(recipe, "Share of flour", :before_dough, id => :figure(:flour_share(id))),
    stage_row(recipe, "Loaves", :dough_only, _ => :figure(:loaves)),
    stage_row(recipe, "Loaf weight", :dough_only, _ => :figure(:loaf_weight)),
    stage_row(recipe, "Mixer holds", :all_stages, id => :mixer(id)),
  ]

  if recipe.stages.any(stage => stage.mixer is not none) {
    rows.push(stage_row(recipe, "Loads", :all_stages, id => :loads(id)))
  }

  rows
}

fn stage_row(recipe: Recipe, label: Str, span: Span, spot: fn(StageId) -> Spot) -> List<Spot> {
  var row: List<Spot> = [:label(label), :blank, :blank]
  for stage in recipe.stages {
    row.push(if span.has(stage) { spot(stage.id) } else { :blank })
  }

  row.extend([:blank, :blank])
  row
}

fn Span.has(self, stage: Stage) -> Bool {
  match self {
    :all_stages => true
    :before_dough => stage.into is not none
    :dough_only => stage.into is none
  }
}

const empty = "·"

pub fn Spot.text(self, recipe: Recipe) -> Text {
  match self {
    :blank => ""
    :label(text) => text
    :ingredient(id) => recipe.ingredient(id).name
    :stage(id) => recipe.stage(id).name
    :content(id, part) => {
      share = recipe.ingredient(id).share_of(part)
      if share == 0 { empty } else { "{numbers.format_short(share, 1)}%" }
    }
    :carried_in(id) => {
      feeders = recipe.feeders(id)
      if feeders.is_empty() { return empty }
      numbers.format(feeders.sum(feeder => recipe.passed_on(feeder.id)), 1)
    }
    :destination(id) => {
      into = recipe.stage(id).into else return ""
      if into == recipe.dough() { "dough" } else { recipe.stage(into).name }
    }
    :figure(figure) => {
      reading = figure.reading(recipe) else return empty
      match figure.unit() {
        :grams => numbers.format(reading, 1)
        :fine_percent | :percent => "{numbers.format(reading, figure.unit().places)}%"
        :count => figure.quantity(reading)
      }
    }
    :mixer(id) => numbers.format(recipe.stage(id).mixer else return empty, 1)
    :loads(id) => "{loads.count_for(recipe, id)}"
  }
}
