// What the seed manager logs, and the reasons that it can be refused.
import time { Date }
import ./stock { Grams, Weight }

pub data Event { date: Date, action: Action }

pub data Portion { lot: Text, weight: Weight }

pub type Action =
  | receive(Portion, class: Text)                 // A new lot comes from the breeder, or is bought.
  | split(lot: Text, pieces: List<Portion>)       // The pieces are new lots. The rest stays behind.
  | blend(lot: Text, ingredients: List<Portion>)  // The blend is a new lot.
  | discard(Portion)

pub type Refusal =
  | out_of_order(last: Date)
  | unknown_lot(Text)
  | unknown_class(Text)
  | lot_exists(Text)
  | listed_twice(Text)
  | no_pieces
  | too_few_ingredients
  | not_enough(lot: Text, held: Grams)
  | too_heavy

Refusal is Shown {
  fn text(self) -> Text {
    match self {
      :out_of_order(last) => "the record has already reached {last}"
      :unknown_lot(lot) => "there's no lot {lot}"
      :unknown_class(class) => "there's no class {class}"
      :lot_exists(lot) => "there's already a lot {lot}"
      :listed_twice(lot) => "{lot} is listed twice"
      :no_pieces => "a split needs at least one piece"
      :too_few_ingredients => "a blend needs at least two ingredients"
      :not_enough(lot, held) => "{lot} holds only {held} g"
      :too_heavy => "that's more seed than can be counted in grams"
    }
  }
}
