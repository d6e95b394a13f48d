// Why a request was rejected.
pub type Rejection =
  | unknown    // There's no such command.
  | token      // The token isn't a supplier's.
  | later      // The client's address has tried too many wrong tokens.
  | denied     // The command is for suppliers who have signed in.
  | bad(Text)  // This part of the command is missing, malformed or out of range.
  | missing    // The client has nothing with that id.
  | exists     // The client already has a need with that id.
  | full       // The client has used up its quota.

pub fn Rejection.reply(self) -> Text {
  match self {
    :unknown => "ERR unknown"
    :token => "ERR token"
    :later => "ERR later"
    :denied => "ERR denied"
    :bad(what) => "ERR bad {what}"
    :missing => "ERR missing"
    :exists => "ERR exists"
    :full => "ERR full"
  }
}

// After these, the client may be speaking another protocol or guessing tokens, so its later lines
// mustn't run as commands.
pub fn Rejection.ends_connection(self) -> Bool { self is :unknown | :token | :later }
