// Blends seed from several lots into a new one.
part of book

// No ingredient's test says how the mixture germinates, so a blend starts with none.
fn Book.blend(edit self, lot: Str, ingredients: [Portion], date: Date) {
  claim succeeds == (old self).can_blend(lot, ingredients)
  claim if fails { identical(self, old self) }
  claim if succeeds { @is_blend(lot, ingredients) }
  claim if succeeds {
    @stock.held.last() is some(grams) and grams == total(ingredients)
  }

  claim if succeeds { @follows(old self, date, :blend(lot, ingredients)) }

  @check_is_new(lot)
  if ingredients.size < 2 { fail Refusal.too_few_ingredients }
  check_distinct(ingredients)
  draws = ingredients.map(portion => @draw(portion))
  prove draws.sum(draw => draw.weight) == total(ingredients)
  prove every id, each in @lots {
    stock.drawn_from(id, draws) == shares_of(each.name, ingredients)
  }

  mixture = Lot { name: lot, testable_since: date }
  _ = @add_lot(mixture, draws.map(draw => @limit(:ingredient(draw.lot))), draws)

  spec event = Event { date, action: :blend(lot, ingredients) }
  spec log = @events + [event]
  prove every name: Text {
    @grams_in(name) == (old self).grams_in(name) + gained_by_blend(name, lot, ingredients)
  }

  prove every name: Text { @test_of(name) == (old self).test_after(name, event) }
  prove every name: Text {
    @testable_since(name) == (old self).testable_since_after(name, event)
  }

  prove every name: Text { (old self).is_next_stage(name, event, @stage_of(name)) }

  proof evidence_lasts(old self, self, event)
  prove if (old self).is_shown_by(@events) { @is_shown_by(log) }
}
