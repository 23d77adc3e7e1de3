# District office application files

Reaching a district office in Nepal can take a day, so being sent back twice is costly. This app gathers every desk's objections into one return slip, which says what to fetch, from where and in what order.

- **The chief officer** lists the documents and how each is issued or corrected, and the places, services and desks. They say which place is this office, so that journeys end there. They also invite the staff, decide on late objections, and see why people are sent back.
- **Clerks** open files, mark what an applicant has at home, print receipts and slips, and take files back in.
- **Desk officers** clear the files in their queue, or name what's missing or faulty, and whether it needs a new one.
- **Applicants** need no account. They can look up what to bring, and check their file with the code on their receipt, in English or Nepali.

NOTES.md has the rules.

## Starting it

    ADMIN_EMAIL=you@example.com ADMIN_PASSWORD=choose-a-password stet run --watch

Sign in at http://127.0.0.1:8081 as the chief officer. "Start from a sample" loads a catalog and seats you at each of its desks, so that you can take a file from start to end. The sample is an illustration, and not the law. Until mail is set up, invitations are printed in the terminal.

To check a change, run `stet prove --thorough` and `stet test --thorough --scripts`. Running and testing need Node 22.15 or later.

## What's proved
Of every mutation, including any that's added later (src/state.stet, src/file_rules.stet and src/slip_rules.stet):
- A file is opened with all the desks of a listed service. It isn't returned or completed until each has answered since its papers last changed, even if they were then put back.
- A file that comes back keeps its papers, and each desk's objections on its last slip. It starts with no answers and no consent. Only this visit's papers can be corrected. That a form starts with the unmet objections, and that the history says who ended one, is only tested.
- A new objection to an unchanged document reaches a slip only with consent, which only a chief officer can give.
- When a file is returned or completed, each desk's objections are on the slip, except those that needed consent and were refused it. The slip has no others.
- A slip that's saved has a document corrected just when the catalog has a correction for it, the file has a copy, and it's objected to only as faulty, with no tick. Each step has the place, the requirements and the advice that the catalog then has for issuing or correcting it.
- A slip never lists a document before another that it takes to issue it, or a correction before a document that it needs. That holds however long the chain between them, and even if the rest of that chain is in the file or at home.
- A slip counts a paper as in hand only if it's in the file, with no objection on that slip, though an earlier one may have had one. Each document that it lists is objected to, or is one that a step requires and the file lacks.
- A slip has no step for a marked document, and counts on nothing else being at home. What it says to bring from home is marked and objected to.
- So whoever follows a slip has all that the catalog asks for at each counter, including the faulty copy for a correction, and ends with every document objected to. This takes the marks on trust, and rests on the checks on every slip, below. What "Take these with you" names is only tested.
- A mark may go when its paper is handed in. Otherwise marks change only while the file is in the office, and no paper, answer or consent changes with them. They make no difference to whether a file is ready to return or complete. That the receipt leaves marks out is only tested.
- Only someone seated at a desk changes its answer, in their own name, and while the file is in the office. Only a clerk or a chief officer opens a file, moves it on, or records its papers or marks. Only a chief officer changes the catalog, or which place is this office.
- A file is never deleted, and its desks and issued slips never change. Nor does a closed file, or its applicant's details. A printed slip's heading isn't part of it, and is looked up each time.
- Each change to a file adds a line to its history, and no line is ever rewritten. A line, a desk's answer and a slip are saved with the caller's account, and the name that it has at the time. What a line says, and that the saved name is the one shown, is only tested.

Of the code that works out a slip (src/itinerary.stet):
- It lists each document once, and leaves out none that it's asked for. Whatever a step requires is listed earlier, or is something that the applicant starts out with.
- What's issued or corrected at the place that's chosen as this office comes last, together. A step there comes sooner only if one elsewhere has to follow it, directly or through other steps.
- That choice makes no difference to which documents get a step, or to where each is got. That the order is as it was with no place chosen, or with nothing to get there, is only tested.
- It never panics, if those documents are in a catalog that has no circle and no loose reference. That it finishes is only tested.

Of today's mutations (src/counter.stet, src/answers.stet, src/consent.stet and src/progress.stet):
- The papers that are saved as new are the ones that the clerk sent. A mark, a desk's objections with their ticks, and a chief officer's decision are saved as they were sent too, apart from stray spaces.
- The slip that's saved is the one that the code above works out, with the place that's then chosen as this office, and the one that the clerk was shown.
- If every desk has answered and no objection awaits a decision, a clerk who looks at the file can return it, or complete it if no objection stands. This supposes that the file's documents and desks are in the catalog. It doesn't cover a panic, the checks on each save, or the limit of 2 MB on a request, which has to carry the slip.

Of who sees what (src/access.stet, src/privacy.stet, src/tracking.stet and src/report.stet):
- The saved name, address, phone number and code of an applicant can be read only through one function, and what a correction's line of history quotes of them through one other. Both refuse everyone but clerks, chief officers and those seated at one of the file's desks, and nothing that they tell anyone else depends on those details. That a correction puts them nowhere else is only tested.
- Anyone else who asks for the file, its answer sheet, its receipt or a slip is refused just as if it didn't exist. The proof covers those four queries, and not how long they take.
- A code shows a slip only while its file is returned, and then shows the last one issued. That it finds the right file is only tested.
- Only a chief officer gets the report.

The proofs take Stet's store and sign-in on trust. They're about the changes that this build makes, and not rows that an earlier one saved. They stop at the server, so that the page sends what was ticked and draws what it's sent is only tested.

## What's checked as it runs
- On every save: that no document needs itself through any mix of issuing and correcting, that nothing which is referred to has been removed, that no paper is both in a file and marked, and that only a chief officer sets someone else's name.
- On every slip, whichever code makes it: that it lists each document once, lists every one that it objects to, and has whatever a step requires earlier, in hand or at home.

## What's only tested
Everything else: a receipt's date, that a slip keeps the other places' documents together, that the public guide follows the choice of this office, which rows each list shows, the report's figures, the rest of what a code reveals, unique names, that a service has at least one desk, that nobody who is disabled has a seat, accounts and invitations, and the page.

src/routes.tests takes a file through generated visits, and compares the server with a plain model. src/procedure.tests follows slips through generated catalogs, with corrections and marks, and compares their last stop with a plain model. src/unmet.tests follows a slip's objections through generated answers, corrections and decisions. src/access.tests tries every route for leaks, including those through a list or a count. Other tests cover screens that are out of date, forms that are open while a colleague saves, lost replies, crashes and people acting at once. The gate tries each race in only a few orders, and `stet test --for 5m` tries more.

## Limits
- No Nepali speaker has reviewed site/catalogs/ne.json or the sample's names, and the Nepali pages haven't been seen in a Devanagari font. The staff's screens are in English.
- The register reads every file on the chosen tab. With 19,000 closed files, that took about 0.2 seconds.
- Returning a file sends its whole slip, and a request is limited to 2 MB. With the longest advice in Nepali, a slip of 100 documents that each require 10 others fits, and one where each requires all before it doesn't. Any of the staff can also send a made-up slip that takes the server's limit of 10 seconds to check.
- Files are numbered in order, so a desk officer can tell how many others were opened between two of theirs.
- Any chief officer can demote or disable another.

## Files that an earlier build saved
They still open, and their receipts have the right date. Where they lack what a rule needs, they behave as they did:
- A file that was already back in the office doesn't say which desk made each objection on its last slip. For that visit, forms point out an unmet objection but start at "No objection", and neither the history nor the chief officer is told that one ends. A file that was still with the applicant follows the rules in full.
- An answer that had come to count again, because the papers were put back, counts until they next change.
- Older lines of history, answers and slips show today's names, and older corrections to an applicant don't say what changed.

A catalog from before there were corrections has none, even if it came from the sample, so the chief officer has to add them. Until then a faulty paper reads "Get a new one". Slips that were already issued read as they did. src/fixtures/ has data that such a build saved, which a scene starts on.

Data from before this office could be chosen has no place chosen, even if it came from the sample. Journeys stay as they were until the chief officer chooses one, under Catalog and then Office.

An earlier build won't start on data that this one has added to, so back it up before you upgrade.

## Finding your way
- src/ is the server. Start with case_file.stet and procedure.stet, which have a file and its steps. unmet.stet follows an objection from one visit to the next, and itinerary.stet works out a slip's steps.
- share/ has the types that the server and the page both use.
- site/ is the page, which starts in site/src/app.stet.

The page uses Stet's look, data table, dialogs, menus, tabs, toasts, combobox and icons. It leaves out the tree view, which would repeat a document that several others require, and the sortable list, since a slip's order is worked out and not chosen. Tooltips and shortcuts would add little to so few controls.

## Putting it online
Stet's pages are experimental, and `stet doc KNOWN.pages` lists their known bugs.

For a hosting service, run `stet release --verify --target x86_64-linux-gnu` and then `stet deploy docker`, which adds a Dockerfile and out/backup. Ship everything in out/, and give it these settings. `stet doc DEPLOY BACKUPS` has the rest.
- HOST=0.0.0.0 serves other machines, and PORT is 8080 by default. HOSTS lists the names that people call it by, separated by commas, such as notes.example.com or a router's nas.lan or nas.fritz.box. The server refuses any other, apart from an address or a local name such as localhost.
- STET_BEHIND_PROXY=https says that a proxy in front of it handles TLS. With no proxy, as on a local network, set it to `none`. Passwords and cookies then travel unencrypted.
- DATA is the folder that it saves in, which has to be on a disk that lasts. After the first start, set DATA_THERE=1, so that it won't start empty if that disk is missing. Back it up with `out/backup --from FOLDER --to NEW_FOLDER`, and never with cp.
- ADMIN_EMAIL and ADMIN_PASSWORD add a chief officer. Use an address that's yours, since its mail can reset the password. If no chief officer can sign in, a new address adds another.
- SMTP is the mail relay's HOST:PORT, and SMTP_LOGIN is user:password@HOST if it needs a login. MAIL_FROM is the sender's address, and SITE_URL is where a mail's links lead.
