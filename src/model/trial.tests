// Logs the same events in a book and in the model. Every generated run goes through this.
import time { Date }
import ../book { Book }
import ../events { Action, Event }
import ../ladder { Class, Ladder }
import ./model { Model, Ranks }

pub data Trial {
  book: Book,
  model: Model,
  history: List<Ranks>,  // the model's ranks before each event, and last its ranks now
  today: Date,           // the date of the next event
}

pub fn Trial.new(classes: List<Class>, today: Date) -> Trial {
  Trial { book: Book.new(Ladder.new(classes)), model: Model { classes }, history: [Ranks()], today }
}

// Returns whether the action was logged. The book has to take or refuse it just as the model does.
pub fn Trial.offer(edit self, action: Action) -> Bool {
  event = Event { date: @today, action }
  if not @model.is_allowed(event) {
    expect @book.record(event) fails _
    return false
  }

  @book.record(event)
  @model.log.push(event)
  @history.push(@model.ranks())
  true
}

// The same, for an action that mustn't be refused.
pub fn Trial.log(edit self, action: Action) { expect @offer(action) }

pub fn Trial.wait(edit self, days: Int) {
  @today = @today.plus_days(days) else panic("a near date")
}

pub fn Trial.lot_names(self) -> List<Text> { @book.lots.map(lot => lot.name) }

// The ranks that the model gives the lots now.
pub fn Trial.ranks(self) -> read Ranks { @history[@model.log.size] }
