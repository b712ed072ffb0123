// What the seed manager logs, and the reasons that it can be refused.
import time { Date }
import ./germination { Verdict }
import ./ladder { Percent }
import ./stock { Grams, Weight }

pub data Event { date: Date, action: Action }

pub data Portion { lot: Text, weight: Weight }

pub type Action =
  | receive(Portion, class: Text)                 // A new lot comes from the breeder, or is bought.
  | split(lot: Text, pieces: List<Portion>)       // The pieces are new lots. The rest stays behind.
  | blend(lot: Text, ingredients: List<Portion>)  // The blend is a new lot.
  | discard(Portion)
  | open_field(field: Text, clear_since: Date)    // Before that, it may have grown anything.
  | other_crop(field: Text)                       // Other seed of the same crop came off the field.
  | plant(lot: Text, field: Text, seed: Portion)  // The new lot is empty until it's harvested.
  | inspect(lot: Text, Finding)
  | harvest(Portion)
  | abandon(lot: Text)                            // The crop ends with no harvest.
  | germination(lot: Text, Percent, made: Date?)  // With no day, it was made on the event's.
  | sell(Portion, buyer: Text?)
  | notice(lot: Text, buyer: Text?)               // They were told how their sales of it stand.
  | take_back(Portion, buyer: Text?, into: Text)  // They returned it, and it's a new lot.

pub type Finding = passed | failed | no_better_than(class: Text)

pub type Refusal =
  | out_of_order(last: Date)
  | unknown_lot(Text)
  | unknown_class(Text)
  | unknown_field(Text)
  | lot_exists(Text)
  | field_exists(Text)
  | not_yet_clear(field: Text)
  | listed_twice(Text)
  | no_pieces
  | too_few_ingredients
  | not_enough(lot: Text, held: Grams)
  | too_heavy
  | field_in_use(field: Text, lot: Text)
  | not_growing(lot: Text)
  | not_harvested(lot: Text)
  | not_yet_tested(lot: Text)
  | tested_too_early(lot: Text, earliest: Date)  // This and the next give its `testable_since`.
  | tested_before_return(lot: Text, returned: Date)
  | uncertified(lot: Text)
  | needs_test(lot: Text, Verdict)
  | nothing_to_tell(lot: Text, buyer: Text?)
  | more_than_bought(lot: Text, buyer: Text?, returnable: Grams)

Refusal is Shown {
  fn text(self) -> Text {
    match self {
      :out_of_order(last) => "the record has already reached {last}"
      :unknown_lot(lot) => "there's no lot {lot}"
      :unknown_class(class) => "there's no class {class}"
      :unknown_field(field) => "there's no field {field}"
      :field_exists(field) => "there's already a field {field}"
      :not_yet_clear(field) => "{field} can't be clear since a date that's still to come"
      :lot_exists(lot) => "there's already a lot {lot}"
      :listed_twice(lot) => "{lot} is listed twice"
      :no_pieces => "a split needs at least one piece"
      :too_few_ingredients => "a blend needs at least two ingredients"
      :not_enough(lot, held) => "{lot} holds only {held} g"
      :too_heavy => "that's more seed than can be counted in grams"
      :field_in_use(field, lot) => "{lot} is still growing in {field}"
      :not_growing(lot) => "{lot} isn't growing"
      :not_harvested(lot) => "{lot} hasn't been harvested"
      :not_yet_tested(lot) => "{lot} can't have been tested on a date that's still to come"
      :tested_too_early(lot, since) =>
        "{lot} can't have been tested before {since}, when its seed was harvested or blended"
      :tested_before_return(lot, since) =>
        "{lot} can't have been tested before {since}, when its seed was returned"
      :uncertified(lot) => "{lot} can't be sold: it's uncertified"
      :needs_test(lot, verdict) => "{lot} can't be sold: {verdict.meaning}"
      :nothing_to_tell(lot, some(buyer)) => "no sale of {lot} to {buyer} needs recalling"
      :nothing_to_tell(lot, none) => "no sale of {lot} without a buyer needs recalling"
      :more_than_bought(lot, some(buyer), grams) => "{buyer} has only {grams} g of {lot} to return"
      :more_than_bought(lot, none, grams) =>
        "the sales without a buyer have only {grams} g of {lot} to return"
    }
  }
}
