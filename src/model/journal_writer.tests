// Writes a model's events as a journal, without any of the code that reads one.
import ../events { Action, Portion }
import ./model { Model }

pub fn journal_text(model: Model) -> Text {
  var text = ""
  for class in model.classes {
    text.add("class {class.name} rest-years {class.rest_years} inspections {class.inspections}")
    text.add(" germination {class.min_germination}% test-months {class.test_months}\n")
  }

  for event in model.log { text.add("{event.date} {action_text(event.action)}\n") }

  text
}

fn action_text(action: Action) -> Text {
  match action {
    :open_field(field, since) => "field {field} clear-since {since}"
    :other_crop(field) => "other-crop {field}"
    :receive(portion, class) => "receive {portions_text([portion])} as {class}"
    :plant(lot, field, seed) => "plant {lot} in {field} from {portions_text([seed])}"
    :inspect(lot, :passed) => "inspect {lot} pass"
    :inspect(lot, :failed) => "inspect {lot} fail"
    :inspect(lot, :no_better_than(class)) => "inspect {lot} as {class}"
    :harvest(portion) => "harvest {portions_text([portion])}"
    :abandon(lot) => "abandon {lot}"
    :germination(lot, percent, none) => "test {lot} {percent}%"
    :germination(lot, percent, some(made)) => "test {lot} {percent}% made {made}"
    :split(lot, pieces) => "split {lot} into {portions_text(pieces)}"
    :blend(lot, parts) => "blend {lot} from {portions_text(parts)}"
    :sell(portion, none) => "sell {portions_text([portion])}"
    :sell(portion, some(buyer)) => "sell {portions_text([portion])} to {buyer}"
    :notice(lot, none) => "notice {lot}"
    :notice(lot, some(buyer)) => "notice {lot} to {buyer}"
    :take_back(portion, none, into) => "return {portions_text([portion])} into {into}"
    :take_back(portion, some(buyer), into) =>
      "return {portions_text([portion])} from {buyer} into {into}"
    :discard(portion) => "discard {portions_text([portion])}"
  }
}

fn portions_text(portions: [Portion]) -> Text {
  portions.map(portion => "{portion.lot} {portion.weight}g").join(" ")
}
