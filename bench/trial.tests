import ./made_up { Recipe }

test "runs of made-up programs come back step for step" {
  recipe = Recipe { functions: 20, luck: each(0.0, 0.5), interrupt_gap: each(none, some(100)) }
  expect run(:made_up(made_up.Program.new(recipe, 1)), 100_000).steps == 100_000
}
