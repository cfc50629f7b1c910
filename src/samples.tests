// Mail for the tests of several modules.
import ./threads { Id, Message }

// The message "m3" has the number 3.
pub fn message(id: Str, references: [Id] = []) -> Message {
  number = id[1..].to_int() else panic("a sample's id is a letter and a number")
  Message { id, number, sender: "Dana", subject: "Budget", references }
}
