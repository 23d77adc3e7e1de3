// What the chief officer lists. They set every field and none is secret, so the page and the store
// use the same types.
import json { Json }
import ./words { Name, Note }

pub type PlaceId = Text

// An office or a shop that issues documents.
pub data Place { name: Name, nepali_name: Note = "", directions: Note = "" }

pub Place is Json

// Something in the catalog, with the id that it's saved under.
pub data Entry<T: Owned> { key id: Text, details: T }
