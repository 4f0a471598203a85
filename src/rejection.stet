// Why a request was rejected. The client gets "ERR" and the case's name, and nothing is changed.
pub type Rejection =
  | bad  // The line isn't a request, or one of its words is malformed or out of range.
  | denied  // The client didn't begin with a valid token.
  | busy  // The server has no room for the client, or its address has sent too many wrong tokens.
  | unannounced  // The piece belongs to no reading that the server has.
