// Why a request was rejected.
pub type Rejection =
  | unknown    // There's no such command.
  | bad(Text)  // This part of the command is missing, malformed or out of range.

pub fn Rejection.reply(self) -> Text {
  match self {
    :unknown => "ERR unknown"
    :bad(what) => "ERR bad {what}"
  }
}
