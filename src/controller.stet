// What the server knows of one controller, and the rules for changing it.
must not panic

import server/store

// A controller opens a session each time it starts, which ends the one before. `greeting` is the id
// of the HELLO that opened it.
pub data Session { token: u64, address: Text, greeting: u64, opened_at: Moment }

pub type Controller { pub readonly session: Session }

pub Controller is store.Row

pub fn Controller.new(session: Session) -> Controller { Controller { session } }

// A second copy of the same HELLO keeps the session that the first one opened.
pub fn Controller.greet(edit self, offered: Session) {
  if offered.greeting == @session.greeting and offered.address == @session.address { return }
  @session = offered
}
