# District office application files

Reaching a district office in Nepal can take a day, so being sent back twice is costly. This app gathers every desk's objections into one return slip, which says what to fetch, from where and in what order.

- **The chief officer** lists the documents and how each is issued or corrected, and the places, services and desks. They say which place is this office, so that journeys end there. They also invite the staff, decide on late objections, and see why people are sent back.
- **Clerks** open files, mark what an applicant has at home, print receipts and slips, and take files back in.
- **Desk officers** clear the files in their queue, or name what's missing or faulty, and whether it needs a new one.
- **Applicants** need no account. They can look up what to bring, and check their file with the code on their receipt, in English or Nepali.

NOTES.md has the rules.

## Starting it

    ADMIN_EMAIL=you@example.com ADMIN_PASSWORD=choose-a-password stet run --watch

Sign in at http://127.0.0.1:8081 as the chief officer. "Start from a sample" loads a catalog and seats you at each of its desks, so that you can take a file from start to end. The sample is an illustration, and not the law. Until mail is set up, invitations are printed in the terminal.

To check a change, run `stet prove --thorough` and `stet test --thorough --scripts`. Running and testing need Node 22.15 or later, and the tests of where boxes are drawn need Chromium.

## What's proved
These rules are proved of the server. A *step* is a document that a slip says to get, and a *mark* is a clerk's note that a document is at home. If the file has that paper too, the mark is for another, good copy.

### A file
These hold for every change that the server saves, even by code that's added later (src/state.stet and src/file_rules.stet).
- A file is opened with all the desks of a listed service. That it's the service the clerk chose is only tested.
- It isn't returned or completed until every desk has answered since its papers last changed, even if they were then put back.
- A new objection to an unchanged document reaches a slip only with a chief officer's consent.
- A slip has every desk's objections and no others, leaving out only those that needed consent and were refused it. A file is completed only if that leaves none.
- A file that comes back starts with no answers and no consent. It keeps each desk's objections on its last slip. That the desk's form starts with the unmet ones is only tested.
- A file keeps the papers of earlier visits. Only this visit's can be changed.
- A mark is put on or taken off by itself only while the file is in the office, and that changes no paper, answer or consent. Any other change removes just the marks of the papers that it newly records as handed in.
- Only someone seated at a desk changes its answer, and only while the file is in the office.
- Only a clerk or a chief officer opens a file, records its papers or marks, returns it, takes it back in or closes it.
- Only a chief officer changes the catalog, or which place is this office.
- A file is never deleted, and its desks and issued slips never change. A printed slip's heading isn't part of the slip, and has today's details of the applicant and the office.
- Once a file is closed, neither it nor its applicant's details change.
- Each change to a file adds a line to its history, and no line is ever rewritten. Each line, answer and slip is saved under the name that its author had at the time. What a line says, such as who ended an objection, and that the saved name is the one shown, are only tested.

### An issued slip
These too hold for code that's added later (src/slip_rules.stet).
- It never lists a document before another that's needed to issue it, or a correction before a document that it needs. That holds through any chain of documents, even if the rest of the chain is in the file or at home.
- It says to get a paper corrected when the catalog has a correction for it, the file has a copy, and every objection to it is "faulty" without "needs a new one". Any other step is for a new copy.
- Each step has the place, the requirements and the advice that the catalog had when the slip was issued.
- It lists only what's objected to, and what a step requires and the file lacks.
- It counts on a paper only if it's marked, or is in the file with no objection on this slip. So a paper that an earlier slip called faulty counts as sound once that objection has ended.
- It has no step for a marked document. What it says to bring from home is marked and objected to.
- It counts on the copy at home of a marked paper that's in the file just when there's an objection to it on this slip. That the slip otherwise reads as if there were no mark is only tested.
- So whoever follows it has all that the catalog asks for at each counter, including the faulty copy for a correction, and ends with every document objected to. This also rests on the checks on every slip, below.

### Working out a journey
These hold for today's code (src/itinerary.stet).
- A journey lists each document once, and leaves out none that was asked for. Whatever a step requires comes earlier, or is something that the applicant starts out with.
- What's issued or corrected at this office comes last, together. A step here comes sooner only if one elsewhere has to follow it, directly or through other steps.
- Which place is this office makes no difference to which documents are listed, or to where each is got. That the order is as before when no place is chosen, or there's nothing to get here, is only tested.
- Working it out never crashes, if the catalog has every document and place that it refers to, and no document needs itself. That it finishes is only tested.

Nothing is proved about the number of stops, and a journey can visit a place twice where once would do.

### Saving what the staff do
These hold for today's code (src/counter.stet, src/answers.stet, src/consent.stet and src/progress.stet).
- The papers handed in, a mark, a desk's objections and a chief officer's decision are saved as they were sent, apart from stray spaces.
- A desk's form sends what it said about consent for each objection, and the answer is saved only if that's what then holds. That the form sends what it showed, and that a form which is up to date isn't stopped, are only tested. A page from an earlier build sends nothing of the kind, and isn't checked.
- The slip that's saved is the one that the clerk was shown. It's worked out as above, with the place that's then chosen as this office.
- Once every desk has answered and no objection awaits a decision, a clerk can return the file, or complete it if no objection stands. Marks make no difference to that. The proof supposes that the file's documents and desks are in the catalog. It doesn't rule out a crash, a failure of the checks below, or a slip that's too large to send (see Limits).

### Who sees what
These hold for today's code (src/access.stet, src/privacy.stet, src/tracking.stet and src/report.stet).
- An applicant's saved name, address, phone number and code can be read only by clerks, chief officers and those seated at one of the file's desks. So can the earlier details that the history keeps. That opening a file or correcting those details copies them nowhere else is only tested.
- Anyone else who asks for the file, its answer form, its receipt or a slip is refused just as if it didn't exist. The proof covers those four requests, and not how long they take.
- A code shows a slip only while its file is returned, and then shows the last one issued. That it finds the right file is only tested.
- Only a chief officer gets the report.

### What all of these leave out
- They take a clerk's word for what was handed in and what's at home. A document that's ticked as a new copy isn't "unchanged", so an objection to it needs no consent.
- They trust Stet's store and sign-in. That only a chief officer gives someone an account or a role is only tested.
- They stop at the server. That the page sends what was ticked and draws what it's sent is only tested. So is "Take these with you", which the page works out.
- They're about the changes that this build makes, and not what an earlier one saved.

## What's checked as it runs
- On every save: that no document needs itself through any mix of issuing and correcting, that nothing which is referred to has been removed, and that only a chief officer sets someone else's name.
- On every slip, whichever code makes it: that it lists each document once, lists every one that it objects to, and has whatever a step requires earlier, in hand or at home.

## What's only tested
Everything else: what a receipt says, including its date and that it leaves marks out, that a journey keeps the other places' documents together, that the public guide asks for the right journey and follows the choice of this office, which rows each list shows, the report's figures, the rest of what a code reveals, unique names in both languages, that a paper in the file can be marked, that a service has at least one desk, that nobody who is disabled has a seat, accounts and invitations, and the page. That includes asking before a desk's form is left, and keeping the "At home" boxes in place.

src/routes.tests takes a file through generated visits, and compares the server with a plain model. src/procedure.tests follows slips through generated catalogs, with corrections and marks, and compares their last stop with a plain model. src/unmet.tests follows a slip's objections through generated answers, corrections and decisions. src/consent.tests compares what a desk's form says with what happens, through generated decisions. src/access.tests tries every route for leaks, including those through a list or a count. Other tests cover screens that are out of date, forms that are open while a colleague saves, lost replies, crashes and people acting at once. The gate tries each race in only a few orders, and `stet test --for 5m` tries more.

## Limits
- No Nepali speaker has reviewed site/catalogs/ne.json or the sample's names, and the Nepali pages haven't been seen in a Devanagari font. The staff's screens are in English.
- The register reads every file on the chosen tab. With 19,000 closed files, that took about 0.2 seconds.
- Returning a file sends its whole slip, and a request is limited to 2 MB. With the longest advice in Nepali, a slip of 100 documents that each require 10 others fits, and one where each requires all before it doesn't. Any of the staff can also send a made-up slip that takes the server's limit of 10 seconds to check.
- Files are numbered in order, so a desk officer can tell how many others were opened between two of theirs.
- Any chief officer can demote or disable another.

## Files that an earlier build saved
They still open, and their receipts have the right date. Where they lack what a rule needs, they behave as they did:
- A file that was already back in the office doesn't say which desk made each objection on its last slip. For that visit, forms point out an unmet objection but start at "No objection", and neither the history nor the chief officer is told that one ends. A file that was still with the applicant follows the rules in full.
- An answer that had come to count again, because the papers were put back, counts until they next change.
- Older lines of history, answers and slips show today's names, and older corrections to an applicant don't say what changed.

A catalog from before there were corrections has none, even if it came from the sample, so the chief officer has to add them. Until then a faulty paper reads "Get a new one". Slips that were already issued read as they did. src/fixtures/ has data that such a build saved, which a scene starts on.

Data from before this office could be chosen has no place chosen, even if it came from the sample. Journeys stay as they were until the chief officer chooses one, under Catalog and then Office.

Data in which two documents, places or services have the same Nepali name still opens, and its slips list both papers. The chief officer is asked to change that name when they next save either.

An earlier build won't start on data that this one has added to, so back it up before you upgrade.

## Finding your way
- src/ is the server. Start with case_file.stet and procedure.stet, which have a file and its steps. unmet.stet follows an objection from one visit to the next, and itinerary.stet works out a slip's steps.
- share/ has the types that the server and the page both use.
- site/ is the page, which starts in site/src/app.stet.

The page uses Stet's look, data table, dialogs, menus, tabs, toasts, combobox and icons. It leaves out the tree view, which would repeat a document that several others require, and the sortable list, since a slip's order is worked out and not chosen. Tooltips and shortcuts would add little to so few controls.

## Putting it online
Stet's pages are experimental, and `stet doc KNOWN.pages` lists their known bugs.

For a hosting service, run `stet release --verify --target x86_64-linux-gnu` and then `stet deploy docker`, which adds a Dockerfile and out/backup. Ship everything in out/, and give it these settings. `stet doc DEPLOY BACKUPS` has the rest.
- HOST=0.0.0.0 serves other machines, and PORT is 8080 by default. HOSTS lists the names that people call it by, separated by commas, such as notes.example.com or a router's nas.lan or nas.fritz.box. The server refuses any other, apart from an address or a local name such as localhost.
- STET_BEHIND_PROXY=https says that a proxy in front of it handles TLS. With no proxy, as on a local network, set it to `none`. Passwords and cookies then travel unencrypted.
- DATA is the folder that it saves in, which has to be on a disk that lasts. After the first start, set DATA_THERE=1, so that it won't start empty if that disk is missing. Back it up with `out/backup --from FOLDER --to NEW_FOLDER`, and never with cp.
- ADMIN_EMAIL and ADMIN_PASSWORD add a chief officer. Use an address that's yours, since its mail can reset the password. If no chief officer can sign in, a new address adds another.
- SMTP is the mail relay's HOST:PORT, and SMTP_LOGIN is user:password@HOST if it needs a login. MAIL_FROM is the sender's address, and SITE_URL is where a mail's links lead.
