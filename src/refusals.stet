// Why a device can't do what the user asks of it, or answer them.
import ./actions { Device }
import ./threads { Id }

// A `number` is the one that the user typed, which may be too large for an Int.
pub type Refusal =
  | crashed
  | not_received(Id)
  | nothing_to_undo
  | not_heard_of(author: Device, number: Text)
  | already_undone(author: Device, number: Text)

pub fn Refusal.reason(self) -> Text {
  match self {
    :crashed => "it has crashed"
    :not_received(id) => "it hasn't received {id}"
    :nothing_to_undo => "it has nothing to undo"
    :not_heard_of(author, number) => "it hasn't heard of {author} {number}"
    :already_undone(author, number) => "{author} {number} is already undone"
  }
}
