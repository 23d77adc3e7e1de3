// What the chief officer lists. They set every field and none is secret, so the page and the store
// use the same types.
import json { Json }
import ./words { Name, Note }

pub type PlaceId = Text
pub type DocumentId = Text
pub type DeskId = Text

pub type Ids = List<Text>
  where it.size <= 100 and it.all(id => it.count(other => other == id) == 1),
    "Choose up to 100, and each only once."

// The district office itself, as its receipts and slips name it.
pub data Office {
  name: Name = "District Administration Office",
  nepali_name: Note = "जिल्ला प्रशासन कार्यालय",
  phone: Note = "",
  website: Note = "",
  place: PlaceId? = none,  // which of the catalog's places it is
}

pub Office is Json

// An office or a shop that issues documents.
pub data Place { name: Name, nepali_name: Note = "", directions: Note = "" }

pub Place is Json

// To have a faulty copy put right, an applicant takes it to `place` with what this `requires`.
pub data Correction { place: PlaceId, requires: Ids = [], advice: Note = "" }

pub Correction is Json

// A kind of document. To get one, an applicant goes to `place` and shows what it `requires`.
pub data Document {
  name: Name,
  nepali_name: Note = "",
  place: PlaceId,
  requires: Ids = [],
  advice: Note = "",
  correction: Correction? = none,
}

pub Document is Json

// `officers` has the user ids of those who may answer for it.
pub data Desk { name: Name, officers: Ids = [] }

pub Desk is Json

// What people apply for, with the documents that they bring and the desks that have to answer.
pub data Service { name: Name, nepali_name: Note = "", documents: Ids = [], desks: Ids = [] }

pub Service is Json

// Something in the catalog, with the id that it's saved under.
pub data Entry<T: Owned> { key id: Text, details: T }
