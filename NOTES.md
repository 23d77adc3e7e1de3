# Notes

## Open questions
None.

## Rules that always hold

### Who may see and do what
- Nobody has an account unless a chief officer invited them.
- Only a **chief officer** changes the catalog (documents, places, services, desks, and which place is this office), seats people at desks, manages accounts, reads the report, and gives or refuses consent. They can also do all that a clerk can.
- A **clerk** sees every file. Only a clerk or a chief officer opens a file, records its papers, marks what's at home, corrects the applicant's details, returns it, takes it back in, or closes it.
- A **desk officer** sees only the files that go to a desk where they sit.
- Nobody answers for a desk unless they sit at it, whatever their role.
- An **applicant** has no account. The code on their receipt shows where their file stands and its slip, but not the name, address or phone number that the file has or has had.
- Anyone may read which documents a service needs, and where to get them.

### The slip
- A slip lists each needed document once.
- A slip never lists a document before the ones required to obtain it, directly or through others, even if those others are in the file or at home. That goes for a document that's corrected too, which also comes after every listed one that its correction needs.
- What a correction needs through others includes what it takes to issue them and what *their* corrections need, even if they're sound and in the file.
- A slip leaves nothing out. It has every objection that stands, and whatever its steps show, unless the file has a sound copy or it's at home.
- Someone who follows a slip has all that the catalog asks for at each counter, and ends with every document objected to. A faulty copy serves only for its own correction.
- Nobody is sent for a document that they don't need, or that's marked as at home.
- "Take these with you" has one entry for each paper, in either language, even if two have the same name.
- The choice of which place is this office never adds a document to a journey, drops one from it, or changes where one is got.
- A document from this office comes before the last stop only if a step elsewhere has to follow it, directly or through other steps. The rest still go at the end, so the office may be two stops or more.
- A slip never changes once it's issued, even if the catalog or that choice does.
- No document needs itself, through any mix of issuing and correcting.

### The file
- A file is returned or completed only if every desk has answered since its papers last changed.
- A new objection to an unchanged document reaches a slip only with a chief officer's consent.
- What a desk's form says about consent is what happens when it's sent.
- A file isn't returned or completed while an objection waits for that decision.
- A file is completed only when every desk has answered and no objection stands.
- An objection on the last slip ends only because its document was handed in, or because someone chose to end it and the history says who.
- A file keeps every paper from its earlier visits.
- What's said to be at home never counts as handed in. A mark meets no objection, changes no answer, consent or stage, and isn't on the receipt.
- A file is never deleted, its desks never change, and a closed file stays as it is.
- Every change to a file is in its history, under the name of whoever made it. What the history says, and whose name it gives, never changes.
- Nothing is removed from the catalog while something else refers to it.

## Other rules
- A file goes to the desks that its service had when it was opened. They answer in any order.
- A desk can change its answer until the file is returned or closed.
- Leaving a desk's form by a link, Back or reload asks first if it has an unsent choice, tick or note, even one that's hidden for now. Staying keeps all of it. Cancel and sending don't ask, and nor does a form that's as it started.
- If a colleague saves a desk's answer or corrects the papers while someone has that form open, the form shows both people's changes, and the next press is stopped so that they look again.
- A desk has to say what's wrong with a faulty document, and can't call one faulty that isn't in the file.
- A desk that calls a paper faulty may tick that it **needs a new one**. The tick is part of the objection, and is shown and repeated with it. A missing document can't have one.
- If a clerk corrects which papers were handed in, each desk has to answer again, even if a later correction puts them back. Its form starts from its earlier answer, except for a paper that has since been ticked or unticked. Saving the same papers changes nothing.
- An objection is **new** if the last slip didn't have it, for the same document, with the same fault and tick, and in the same words. So a reworded one is new, and so is one that's revived from an older slip.
- A document has **changed** when a clerk records that a copy was handed in since the last slip. The app takes the clerk's word, and the history names the clerk.
- Asking for a document that nobody asked for needs consent, even if the last slip listed it as a step toward another.
- A chief officer may consent to their own objection. It's still a separate step, which the history records.
- An objection on the last slip is **unmet** while its document hasn't been handed in on this visit. The form of each desk that made it starts with it repeated, and other desks' forms point it out. Every desk still has to answer.
- A desk drops its unmet objection by choosing "No objection". That answer's line in the history says so and quotes it, and the form then starts from the saved answer.
- Rewording an unmet objection, or changing its fault or its tick, needs consent, unless the new words are on the last slip too. The chief officer sees both wordings, and is told that refusing ends that desk's objection altogether. The history quotes the old words at the rewording and at a refusal.
- A desk that rewords its unmet objection in words that were already refused on this visit drops it. Its form warns of that, and the history says so.
- The chief officer's decision on an objection lasts until the file is next returned. A refused objection counts as not made, unless a clerk then records that a new copy of its document came, so that it needs no consent.
- A desk's form says of each new objection to an unchanged document that it will need consent, has it, or has been refused and won't count, whichever desk first made it. An open form shows a decision as it comes. If the form has missed one on an objection that it's sending, that press is stopped so that the officer looks again.
- A file with no standing objection can't be returned.
- A file can be withdrawn at any time before it's closed, with a reason.
- The chief officer may give a document a **correction**: a place, other documents to show there, and advice. Its advice replaces the usual even if it's blank.
- A document is **corrected** if the catalog has a correction for it, and every standing objection to it is "faulty" with no tick. Its step says "Get it corrected", and shows the faulty copy and the correction's documents. What it takes to issue it isn't fetched for its sake.
- Any other document that gets a step is issued afresh, and a faulty objection to it reads "Get a new one". On a slip from before there were corrections, it still reads "Get it corrected". Objections that would read the same are printed once.
- While a file is in the office, a clerk can **mark** any document as at home, or unmark it. Each change is saved at once, with a line of history. Marks last from visit to visit.
- A mark on a paper that's in the file means that another, good copy is at home, and its box and the list of marks say so. While no objection to it stands, the file's copy serves, and the slip reads as if there were no mark. A mark that arrives just after a colleague records the paper counts as one of these.
- A file's screen has an "At home" box for each mark and each step. While it's open, a change of marks never moves or removes a box. One whose step has left the draft stays and still works, and a new one goes after the rest. The menu above them always lists the same documents.
- Recording that a copy was handed in removes its mark, and that line of history says so. A correction does that only for the papers that it newly ticks. Unticking a paper neither removes a mark nor brings one back.
- A marked document gets no step. If an objection to it stands, it's listed under "Bring from home", after the stops, and a step that shows it counts on the copy at home. There a faulty objection reads "The copy in your file is faulty". A slip may have no stops.
- A mark keeps its document in the catalog, even once the file is closed. It doesn't add a row to the file's papers or to a desk's form.
- "Take these with you" names each paper that a step shows and that the applicant starts out with. It says which are faulty copies, and which are at home.
- The public guide only issues documents, so corrections make no difference to it.
- The chief officer may choose one of the places as **this office**, and change or clear that. The other staff can see it, and the list of places shows it. It stays chosen if it's renamed, and can't be removed while it's chosen. The sample chooses "District office".
- What's issued or corrected at this office goes at the end of a journey, together, as the last stop. A correction goes by where it's corrected. That holds for a draft, which follows the choice at once, for a slip as it's issued, and for the public guide. No stop is added just for handing the papers in.
- Otherwise a journey keeps one place's documents together where it can, but doesn't promise the fewest possible stops.
- No two places, documents, services or desks have the same name, whatever their capitals and spacing.
- A document, place or service isn't saved if a Nepali page would name it the same as another of its kind, whatever the capitals and spacing. One with no Nepali name goes by its other name there. A pair that an earlier build saved stays, but neither can be saved again until they differ.
- A line of history, a desk's answer and a slip's "Issued by" keep the name that the person had at the time. Lists of staff and seats show today's.
- The history of a correction to an applicant gives each changed detail, before and after. Only those who may see the applicant's details see these. A reprinted slip or receipt has the corrected details in its heading.
- A receipt has the day that the file was opened or last taken back in, and nothing else moves that date. A slip has the day that it was issued.
- Dates are Gregorian, in Nepal's time.
- Someone who is disabled loses their seats at desks, and can't be given one. Being enabled doesn't bring them back.
- A search of the register finds a file by its whole number, by four or more digits of the phone number, or by any part of the name, address or service. Digits may be Western or Devanagari, and the spaces and signs in a phone number don't count.
- An applicant's code shows a slip only while their file is returned, and never one that's still being worked out.
- What applicants read can be shown in Nepali. Anything without a Nepali name keeps its other one, and notes, advice and directions appear as they were typed.
- A file counts as awaiting consent as soon as one objection does, even if other desks have yet to answer.
