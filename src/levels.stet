// The levels that an input can be read at, and the one that it should rest at.
import ./drawing { Contact }

pub type Level = off | on | flickering

pub table rest_level(contact: Contact) -> Level {
  :normally_open   => :off
  :normally_closed => :on
}
