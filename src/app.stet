// The state of the interface, and what the baker can do to it. There are no ports here.
import ./recipe { Recipe }

pub data App { recipe: Recipe }

pub fn App.new(take recipe: Recipe) -> App { App { recipe } }
