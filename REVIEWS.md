# Reviews

## 2027-01-08, of 56555d0

I ran the built server, with the page in Chromium. I found three small bugs, all around the Nepali pages. None loses data, shows a file to the wrong person, or breaks a rule in SPEC.md.

### Bugs
1. **A Nepali slip can leave a paper out of "Take these with you".**
   - Input: in the sample, give both the ward recommendation and the school certificate the Nepali name "सिफारिस". Open a Passport file with its three papers and those two. Records calls the citizenship certificate faulty, and the other desks clear it. Return it, and show the slip in Nepali.
   - Right answer: the second name is refused, or the list has three papers, as it does in English. NOTES.md says that no two documents have the same name, and that the list names each paper that a step shows.
   - What happened: both names were saved. The list has two papers, the faulty copy and one "सिफारिस", while the step below asks for "सिफारिस, सिफारिस". Someone who packs by the list is a paper short.
2. **When the signal drops, the Nepali guide goes on saying "You have everything", and warns only in English.**
   - Input: at /guide/passport?lang=ne, tick the three papers to bring. Go offline, and untick the fee voucher.
   - Right answer: it stops saying so, or warns in Nepali. The voucher is lacking, and NOTES.md says that what applicants read can be shown in Nepali.
   - What happened: "यो सेवाका लागि चाहिने सबै कागजात तपाईंसँग छन्।" stayed under the unticked box. The only warning was "This page couldn't be brought up to date. It will keep trying." The English guide keeps its message too, until the signal is back.
3. **Pressing "Nepali" spoils an invitation's link.**
   - Input: open the mailed link, press "Nepali" at the top, type a password and press "Set password".
   - Right answer: the password is set, as it is without that press. The link is new and unused.
   - What happened: "This link has been used or has expired." Opening the same link from the mail again did work, but the page suggests getting a new one.

### For the owner to decide
README.md or NOTES.md names each of these gaps. I tried them, and each could hurt someone.
1. **A slip can send someone to a place twice when once would do.** Add "Ward verification" (ward office, needs the police report) and "Bank account letter" (bank, needs that verification) to the sample. A Duplicate citizenship file has the birth certificate and the photos, and the desks miss the voucher and the bank's letter. The slip has five stops: bank, ward, police, ward, bank. With the voucher renamed "Zee voucher", it has four: ward, police, ward, bank. NOTES.md doesn't promise the fewest stops, but it and the ticket both say that a place's documents stay together where they can. Of some 300 drawn catalogs of seven documents, 9 gave a journey with a needless stop. A cure would change some journeys that the ticket says are to stay as they are.
2. **Refusing a rewording makes a faulty paper count as sound.** Slip 1 calls the birth certificate faulty, "Wrong date", and the recommendation missing. The applicant brings neither. Records writes "Wrong date." with a full stop, and the chief officer refuses it, despite the warning. Slip 2 tells the applicant to take that same certificate to the ward office, with no word of its fault.
3. **A clerk's tick does away with consent.** A late objection to the citizenship certificate awaited consent. A clerk ticked "a new copy", the desks answered again, and the file was ready to return with no decision. The history has the tick, but the chief officer isn't told.
4. **A file that was back in the office under a build before b1e25dc can lose its objection.** On data that such a build saved, a voucher was still missing. Accounts' form pointed that out, but started at "No objection". Sent untouched, the forms left the file ready to complete, and the history didn't say that an objection had ended.
5. **Any of the staff can stall the server.** A desk officer with no seat sent eight made-up slips of 1.9 MB at once. They took 30 seconds to refuse, and a clerk waited 9 seconds to open a file. A stranger's is refused at once.
6. **A slip that's too large can't be issued.** With 60 documents that each need all before them, and the longest advice in Nepali, returning the file gets "the request is too large". No real office is likely to get there.
7. **Our office can be two stops,** which is the open question in NOTES.md. If the voucher needs the citizenship certificate, the guide to a Passport ends with the district office, the bank and the district office again.

### Tried, with nothing found
- Those 300 catalogs, with corrections and marks, against a model of my own: the documents, their places, their order and the last stop all agreed.
- A repeated call, three returns at once, and two chief officers demoting each other. A kill while busy lost none of 1,432 files. A data file that's cut short stops the server with a clear message.
- Forms and confirmations that are open while a colleague saves, a slow mark followed by a return, double clicks on Consent, reload, Back, signing out, and a long slip in its print style.
- Inviting a taken address, a disabled person's link, a demotion during a session, and restarts with other values of ADMIN_EMAIL.
- Searches in both scripts, odd page numbers, 20,000 open files (0.35 s at worst), and a slip of 100 documents that each need 10 (0.5 s).

This machine has no Devanagari font, so I read the Nepali pages as text.
