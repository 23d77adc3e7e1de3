# Notes

## Open questions
None.

## Rules that always hold

### Who may see and do what
- Nobody has an account unless a chief officer invited them.
- Only a **chief officer** changes the catalog (documents, places, services, desks, and which place is this office), seats people at desks, manages accounts, reads the report, and gives or refuses consent. They can also do all that a clerk can.
- A **clerk** sees every file. Only a clerk or a chief officer opens a file, records its papers, marks what's at home, corrects the applicant's details, returns it, takes it back in, or closes it.
- A **desk officer** sees only the files that go to a desk where they sit. Nobody answers for a desk unless they sit at it, whatever their role.
- An **applicant** has no account. Their code shows where their file stands, and its slip only while the file is returned. It never shows a name, address or phone number that the file has or has had. Anyone may read which documents a service needs, and where to get them.

### The file
- A file is returned or completed only if every desk has answered since its papers last changed, and no objection awaits a decision. It's returned only if an objection stands, and completed only if none does.
- A new objection to an unchanged document reaches a slip only with a chief officer's **consent**. What a desk's form says about consent is what happens when it's sent.
- An objection on the last slip ends only because its document was handed in, or because someone chose to end it and the history says who.
- A **mark**, which says that a document is at home, never counts as handing it in. It meets no objection, changes no answer, consent or stage, and isn't on the receipt.
- A file is never deleted, keeps every paper from its earlier visits, and keeps the desks that its service had when it was opened. A closed file stays as it is, and so does an issued slip, even if the catalog changes.

### The slip
- A slip lists each needed document once. It has every objection that stands, and whatever its steps show, unless the file has a sound copy or it's at home. Nobody is sent for a document that they don't need, or that's marked.
- A slip never lists a document before the ones required to issue it, directly or through others, even if those others are in the file or at home. A document that's corrected also comes after all that its correction needs, which includes what it takes to issue or correct those.
- Someone who follows a slip has all that the catalog asks for at each counter, and ends with every document objected to. A faulty copy serves only for its own correction.
- "Take these with you" has one entry for each paper that a step shows and that the applicant starts out with, in either language, even if two have the same name.
- What's issued or corrected at **this office** goes at the end of a journey, together. It comes sooner only if a step elsewhere has to follow it, directly or through other steps, so the office may be two stops or more. The choice of this office never adds a document or a stop for handing in, drops a document, or changes where one is got.

### The history
- Every change to a file is in its history. What a line says never changes.
- A line of history, a desk's answer and a slip's "Issued by" keep the name that their author had at the time.

### The catalog
- No document needs itself, through any mix of issuing and correcting.
- Nothing is removed from the catalog while something else refers to it. A mark counts, even on a closed file, and so does being chosen as this office.

## Other rules

### A desk's answer
- Desks answer in any order, and can change an answer until the file is returned or closed.
- A desk has to say what's wrong with a faulty document, and can't call one faulty that isn't in the file. It may tick that a faulty one **needs a new one**, which is then part of the objection.
- If a clerk corrects which papers were handed in, each desk has to answer again, even if a later correction puts them back. Its form starts from its earlier answer, except for a paper that has since been ticked or unticked. Saving the same papers changes nothing.
- Leaving a desk's form by a link, Back or reload asks first if it has an unsent choice, tick or note, even a hidden one. Staying keeps all of it. Cancel and sending don't ask.
- If a colleague saves a desk's answer or corrects the papers while someone has that form open, the form shows both people's changes, and the next press is stopped so that they look again.

### Consent
- An objection is **new** unless the last slip had it, for the same document, with the same fault and tick, and in the same words. Having been a step toward another document doesn't count. A document is **unchanged** unless a clerk has recorded that a copy was handed in since that slip.
- A file awaits consent as soon as one objection does, even if other desks have yet to answer. A chief officer may consent to their own objection, as a separate step.
- A decision covers every desk that uses those words, and lasts until the file is next returned. A refused objection counts as not made, unless a clerk then records that a new copy of its document came.
- A desk's form says of each such objection that it will need consent, has it, or has been refused, and shows a decision as it comes. If it has missed one on an objection that it's sending, that press is stopped.
- An objection on the last slip is **unmet** while its document hasn't been handed in on this visit. The form of each desk that made it starts with it repeated until that desk answers, and other desks' forms point it out. Every desk still has to answer.
- A desk ends its unmet objection by choosing "No objection", or by putting it in words that were already refused on this visit, of which its form warns. Other new words need consent, and the chief officer sees both wordings, and is told that refusing ends the objection altogether. The history quotes the old words each time.

### Marks
- While a file is in the office, a clerk can mark or unmark any document, and each change is saved at once. A mark lasts from visit to visit, until a copy is newly recorded as handed in, and that line of history says so. Unticking a paper neither removes a mark nor brings one back. A mark adds no row to the file's papers or to a desk's form.
- A mark on a paper that's in the file means that another, good copy is at home, and the screen says so. That includes a mark that arrives just after a colleague records the paper. While no objection to the paper stands, the file's copy serves, and the slip reads as if there were no mark.
- A marked document with a standing objection is listed under "Bring from home", after the stops, where a faulty one reads "The copy in your file is faulty". A step that shows it counts on the copy at home, and a slip may have no stops. "Take these with you" says which papers are at home, and which are faulty copies.
- A file's screen has an "At home" box for each mark and each step. While it's open, a change of marks never moves or removes a box, and a new one goes after the rest. The menu above them always lists the whole catalog.

### Journeys
- The chief officer may give a document a **correction**: a place, other documents to show there, and advice, which replaces the usual even if it's blank. A slip uses it if every standing objection to the document is "faulty" with no tick. That step says "Get it corrected" and shows the faulty copy, and nothing is fetched for issuing it.
- Any other step is for a new copy, as is every step of the public guide, and a faulty objection then reads "Get a new one". Objections that would read the same are printed once.
- The chief officer may choose a place as this office, and change or clear that. All the staff can see it, and it stays chosen if it's renamed. Drafts and the public guide follow the choice at once. The sample chooses "District office".

### The rest
- A file can be withdrawn at any time before it's closed, with a reason.
- No two places, documents, services or desks have the same name, whatever their capitals and spacing. Nor is a document, place or service saved if a Nepali page would name it the same as another of its kind.
- What applicants read can be shown in Nepali. Anything without a Nepali name keeps its other one, and notes, advice and directions appear as they were typed.
- The history of a correction to an applicant gives each changed detail, before and after, to those who may see the file. A reprinted slip or receipt has the corrected details.
- A receipt has the day that the file was opened or last taken back in, and a slip has the day that it was issued. Dates are Gregorian, in Nepal's time.
- Someone who is disabled loses their seats at desks, and can't be given one. Being enabled doesn't bring them back. Lists of staff and seats show today's names.
- A search of the register finds a file by its whole number, by four or more digits of the phone number, or by any part of the name, address or service. Digits may be Western or Devanagari, and the spaces and signs in a phone number don't count.
