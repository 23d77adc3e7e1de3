import json { Json }
import ./words { Name, Note }

// Who a file is for. A clerk types all of it, so the page and the store use the same type.
pub data Applicant { name: Name, address: Note = "", phone: Note = "" }

pub Applicant is Json
