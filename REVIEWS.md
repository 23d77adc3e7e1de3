# Reviews

## 2027-01-08, of 56555d0

I ran the built server, with the page in Chromium. I found three small bugs, all around the Nepali pages. None loses data, shows a file to the wrong person, or breaks a rule in SPEC.md.

### Bugs
1. **A Nepali slip can leave a paper out of "Take these with you".**
   - Input: in the sample, give both the ward recommendation and the school certificate the Nepali name "सिफारिस". Open a Passport file with its three papers and those two. Records calls the citizenship certificate faulty, and the other desks clear it. Return it, and show the slip in Nepali.
   - Right answer: the second name is refused, or the list has three papers, as it does in English. NOTES.md says that no two documents have the same name, and that the list names each paper that a step shows.
   - What happened: both names were saved. The list has two papers, the faulty copy and one "सिफारिस", while the step below asks for "सिफारिस, सिफारिस". Someone who packs by the list is a paper short.
2. **When the signal drops, the Nepali guide goes on saying "You have everything", and warns only in English.**
   - Input: at /guide/passport?lang=ne, tick the three papers to bring. Go offline, and untick the fee voucher.
   - Right answer: it stops saying so, or warns in Nepali. The voucher is lacking, and NOTES.md says that what applicants read can be shown in Nepali.
   - What happened: "यो सेवाका लागि चाहिने सबै कागजात तपाईंसँग छन्।" stayed under the unticked box. The only warning was "This page couldn't be brought up to date. It will keep trying." The English guide keeps its message too, until the signal is back.
3. **Pressing "Nepali" spoils an invitation's link.**
   - Input: open the mailed link, press "Nepali" at the top, type a password and press "Set password".
   - Right answer: the password is set, as it is without that press. The link is new and unused.
   - What happened: "This link has been used or has expired." Opening the same link from the mail again did work, but the page suggests getting a new one.

### For the owner to decide
README.md or NOTES.md names each of these gaps. I tried them, and each could hurt someone.
1. **A slip can send someone to a place twice when once would do.** Add "Ward verification" (ward office, needs the police report) and "Bank account letter" (bank, needs that verification) to the sample. A Duplicate citizenship file has the birth certificate and the photos, and the desks miss the voucher and the bank's letter. The slip has five stops: bank, ward, police, ward, bank. With the voucher renamed "Zee voucher", it has four: ward, police, ward, bank. NOTES.md doesn't promise the fewest stops, but it and the ticket both say that a place's documents stay together where they can. Of some 300 drawn catalogs of seven documents, 9 gave a journey with a needless stop. A cure would change some journeys that the ticket says are to stay as they are.
2. **Refusing a rewording makes a faulty paper count as sound.** Slip 1 calls the birth certificate faulty, "Wrong date", and the recommendation missing. The applicant brings neither. Records writes "Wrong date." with a full stop, and the chief officer refuses it, despite the warning. Slip 2 tells the applicant to take that same certificate to the ward office, with no word of its fault.
3. **A clerk's tick does away with consent.** A late objection to the citizenship certificate awaited consent. A clerk ticked "a new copy", the desks answered again, and the file was ready to return with no decision. The history has the tick, but the chief officer isn't told.
4. **A file that was back in the office under a build before b1e25dc can lose its objection.** On data that such a build saved, a voucher was still missing. Accounts' form pointed that out, but started at "No objection". Sent untouched, the forms left the file ready to complete, and the history didn't say that an objection had ended.
5. **Any of the staff can stall the server.** A desk officer with no seat sent eight made-up slips of 1.9 MB at once. They took 30 seconds to refuse, and a clerk waited 9 seconds to open a file. A stranger's is refused at once.
6. **A slip that's too large can't be issued.** With 60 documents that each need all before them, and the longest advice in Nepali, returning the file gets "the request is too large". No real office is likely to get there.
7. **Our office can be two stops,** which is the open question in NOTES.md. If the voucher needs the citizenship certificate, the guide to a Passport ends with the district office, the bank and the district office again.

### Tried, with nothing found
- Those 300 catalogs, with corrections and marks, against a model of my own: the documents, their places, their order and the last stop all agreed.
- A repeated call, three returns at once, and two chief officers demoting each other. A kill while busy lost none of 1,432 files. A data file that's cut short stops the server with a clear message.
- Forms and confirmations that are open while a colleague saves, a slow mark followed by a return, double clicks on Consent, reload, Back, signing out, and a long slip in its print style.
- Inviting a taken address, a disabled person's link, a demotion during a session, and restarts with other values of ADMIN_EMAIL.
- Searches in both scripts, odd page numbers, 20,000 open files (0.35 s at worst), and a slip of 100 documents that each need 10 (0.5 s).

This machine has no Devanagari font, so I read the Nepali pages as text.

## 2027-01-08, second review, of ac0aa26

The code is the same as above, so I looked elsewhere: at the staff's forms, a file's later visits, mail, upgrades and large catalogs. I ran the built server, with the page in Chromium. I found three more small bugs, all in the staff's screens. None loses saved data, shows a file to the wrong person, or breaks a rule in SPEC.md. Each starts from the sample.

### Bugs
1. **A desk is told that its objection will need consent, when it has already been refused.**
   - Input: a Duplicate citizenship file lacks the voucher, is returned for blurred photos, and comes back with new ones. Records calls the voucher missing, with no note, and the chief officer refuses that. The officer at Accounts then opens the file from their queue, and calls the voucher missing too.
   - Right answer: the form says that this objection has been refused and won't count, as it does for a refused rewording. NOTES.md says that a decision lasts until the file is next returned.
   - What happened: the form said "This will need the chief officer's consent.", and then "Your answer on file 1 is saved." The chief officer was never asked, and the file went straight to "Ready to complete". The clerk completed it with no voucher, after the usual line about absent papers. Accounts would learn of the refusal only by opening the file's own screen.
2. **A desk's form forgets its unsent objections, with no warning.**
   - Input: in a desk's form for a Passport file, press "Missing" for two papers, and type no note. Follow the form's own link to the file, as if to read what other desks said, and press Back.
   - Right answer: the two objections are still chosen, or the page says that they're gone. It does say so if a note was typed. One that's left off the first slip needs consent later, and costs another journey.
   - What happened: every paper was back at "No objection", and nothing asked or warned. "Send 2 objections" had become "Clear this file".
3. **The "At home" boxes move after a tick, so a quick second tick marks another document.**
   - Input: a Passport file has its three papers. Records calls the citizenship certificate faulty, and the other desks clear it. With 0.4 seconds of network delay, the clerk ticks "Birth certificate", and 0.55 seconds later clicks where "Passport photos" was.
   - Right answer: the photos are marked, or the click is dropped with a notice. The clerk never chose the school certificate.
   - What happened: when the first reply came, the box for "Birth report" went and the rest moved up, so "School certificate" was marked. The wrong tick does show, but a clerk who misses it issues a slip with no stop at the school. That slip asks for the school certificate at the district office, and sends the applicant for photos that they have.

### For the owner to decide
NOTES.md names the first three. I tried each, and each could hurt someone.
1. **A new copy that was left at home can't be marked.** Slip 1 asks for a new birth certificate, "Torn". The applicant gets one, and comes back without it. The mark is refused, since the torn copy is in the file. So slip 2 sends them to the health post and the ward office again, though NOTES.md also says that nobody is sent for a document that they have at home.
2. **A paper that was ticked by mistake stays in the file once it has been returned.** A clerk ticks a recommendation that never came. Records calls it missing, and the file is returned. Nobody can untick it then or on the next visit, and the receipt goes on saying that the office received it.
3. **A Nepali slip can give its reasons and directions in English.** A desk's note, a document's advice and a place's directions each have one field. So with the sample, "Any branch, before 3." and "Four copies, with both ears showing." reach a Nepali reader in English.
4. **Two staff with the same name can't be told apart when they're seated.** With two people called Ram Thapa, "Who sits here" offers "Ram Thapa" twice, with no address or role. Choosing the wrong one gives them that desk's files.

### Tried, with nothing found
- 250 files, through some 11,000 drawn steps, against a model of my own. The steps were answers, decisions, corrected papers, marks, returns and changes to the catalog. Stages and each slip's objections agreed, and no unmet objection left a form without a line of history. After a restart, so did the 308 slips, the receipts, the desks' queues and the report. Only two of the files were completed.
- Upgrading from 2bffc7f with its pages still open: the old Office form can't clear the chosen place, and the old build refuses the new data. A second server on the same data is refused.
- Mail through a relay: refused addresses among good ones, an outage with a restart, a SITE_URL that ends in a slash, and withdrawing an invitation that has just been accepted.
- The catalog's dialogs by keyboard and while a colleague renames the row, presses before the script has loaded, a screen 360 pixels wide, seven browser languages, and the print style in dark mode and offline. The server's log had no applicant's name or code.
- A catalog of 400 linked documents: 1.1 s to save one, and 0.9 s to issue a slip of some 350 steps.

`stet release` passed. I couldn't try `--verify`, `stet deploy docker` or out/backup, since this copy of Stet lacks those tools.
