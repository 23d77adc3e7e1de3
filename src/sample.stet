// A catalog to start from. It's an illustration, and not a statement of the law.
import calls
import server/backend { User }
import /share/entries { Correction, Desk, Document, Ids, Place, Service }
import ./access
import ./state { State }

table SamplePlace | title: Str              | nepali: Str            | directions: Str {
  ward            | "Ward office"           | "वडा कार्यालय"          | "In your own ward. Sunday to Friday, 10 to 5."
  studio          | "Photo studio"          | "फोटो स्टुडियो"          | "Any studio will do."
  health_post     | "Health post"           | "स्वास्थ्य चौकी"          | "The one where the birth was recorded."
  school          | "Your school"           | "तपाईंको विद्यालय"       | ""
  police          | "Area police office"    | "इलाका प्रहरी कार्यालय"  | "Open every day."
  bank            | "Rastriya Banijya Bank" | "राष्ट्रिय वाणिज्य बैंक"    | "Any branch, before 3."
  district        | "District office"       | "जिल्ला प्रशासन कार्यालय" | "At the front counter."
}

table SampleDocument | title: Str                 | nepali: Str           | place: SamplePlace {
  photos             | "Passport photos"          | "पासपोर्ट साइजको फोटो" | :studio
  birth_report       | "Birth report"             | "जन्म प्रतिवेदन"         | :health_post
  birth              | "Birth certificate"        | "जन्म दर्ता प्रमाणपत्र"   | :ward
  kinship            | "Relationship certificate" | "नाता प्रमाणित"        | :ward
  letter             | "Ward recommendation"      | "वडाको सिफारिस"       | :ward
  schooling          | "School certificate"       | "शैक्षिक प्रमाणपत्र"      | :school
  police_report      | "Police report"            | "प्रहरी प्रतिवेदन"       | :police
  voucher            | "Fee voucher"              | "राजस्व भौचर"          | :bank
  citizenship        | "Citizenship certificate"  | "नागरिकताको प्रमाणपत्र" | :district
  national_id        | "National ID card"         | "राष्ट्रिय परिचयपत्र"    | :district
}

table requires(document: SampleDocument) -> List<SampleDocument> {
  :birth              => [:birth_report]
  :kinship or :letter => [:birth, :photos]
  :police_report      => [:letter]
  :citizenship        => [:letter, :birth, :kinship, :schooling, :photos]
  :national_id        => [:citizenship]
  else                => []
}

table advice(document: SampleDocument) -> Str {
  :photos  => "Four copies, with both ears showing."
  :letter  => "Check that the ward chair has signed and sealed it."
  :voucher => "Keep the bank's stamped copy."
  else     => ""
}

table correction(document: SampleDocument) -> Correction? {
  :letter      => corrected_at(:ward, [])
  :birth       => corrected_at(:ward, [:schooling])
  :citizenship => corrected_at(:district, [:letter, :schooling])
  else         => none
}

fn corrected_at(place: SamplePlace, showing: [SampleDocument]) -> Correction {
  Correction { place: place.name, requires: ids(showing) }
}

table SampleDesk | title: Str {
  verification   | "Verification"
  records        | "Records"
  accounts       | "Accounts"
}

fn ids(documents: [SampleDocument]) -> Ids { documents.map(document => Text(document.name)) }

fn services() -> List<(Text, Service)> {
  [
    (
      "new_citizenship",
      Service {
        name: "Citizenship by descent",
        nepali_name: "वंशजको आधारमा नागरिकता",
        documents: ids(requires(:citizenship)),
        desks: ["verification", "records"],
      },
    ),
    (
      "duplicate",
      Service {
        name: "Duplicate citizenship",
        nepali_name: "नागरिकताको प्रतिलिपि",
        documents: ids([:letter, :police_report, :photos, :voucher]),
        desks: ["records", "accounts"],
      },
    ),
    (
      "passport",
      Service {
        name: "Passport",
        nepali_name: "राहदानी",
        documents: ids([:citizenship, :national_id, :voucher]),
        desks: ["verification", "records", "accounts"],
      },
    ),
  ]
}

// This seats the chief officer at every desk, so that they can try a file from start to end.
export mutation load(user: User, edit db: State) {
  access.permit(user, :edit_catalog)
  if db.places.size() > 0 or db.desks.size() > 0 {
    fail calls.invalid("The sample can only be loaded into an empty catalog.")
  }

  for it in SamplePlace.all {
    db.places.put(it.name, Place {
      name: it.title,
      nepali_name: it.nepali,
      directions: it.directions,
    })
  }

  db.office.place = SamplePlace.district.name
  for it in SampleDocument.all { db.documents.put(it.name, document_for(it)) }
  for it in SampleDesk.all {
    db.desks.put(it.name, Desk { name: it.title, officers: [user.id] })
  }

  for (id, service) in services() { db.services.put(id, service) }
}

fn document_for(sample: SampleDocument) -> Document {
  Document {
    name: sample.title,
    nepali_name: sample.nepali,
    place: sample.place.name,
    requires: ids(requires(sample)),
    advice: advice(sample),
    correction: correction(sample),
  }
}
