# District office application files

Reaching a district office in Nepal can take a day, so being sent back twice is costly. This app gathers every desk's objections to an applicant's file into one return slip, which says what to fetch, from where and in what order.

- **The chief officer** keeps the catalog, which lists the documents, where each is issued or corrected and what that takes, and the office's services and desks. They also invite the staff, and decide whether a desk may raise something new once an applicant has been sent back.
- **Clerks** open files, mark what an applicant has at home, print receipts and slips, and take files back in.
- **Desk officers** clear the files in their queue, or name the documents that are missing or faulty.
- **Applicants** need no account. They can look up what to bring, and check their file with the code on their receipt, in English or Nepali.

NOTES.md has the rules in full.

## From starting it to a printed slip
You need Stet, and Node 22.15 or later. Start the server in this folder:

    ADMIN_EMAIL=you@example.com ADMIN_PASSWORD=choose-a-password stet run --watch

1. Open http://127.0.0.1:8081, and sign in with that address and password. You are the chief officer.
2. Press "Start from a sample". That loads a catalog, and seats you at every desk so that you can play each part. The sample is an illustration, and not the law.
3. Go to "Today", and press "Open a file". Enter the name Sita Budha, and choose "Duplicate citizenship". Tick every paper but the fee voucher, and press "Send to the desks".
4. Press "Answer" beside Records. Choose "Faulty" for the ward recommendation, type the note "No seal", and press "Send 1 objection".
5. Under "At your desk: Accounts", open Sita's file. Choose "Missing" for the fee voucher, and press "Send 1 objection".
6. Under "At the counter", open her file again. Press "Return with slip", then "Issue the slip", and then "Print".

The slip begins with the office, her name and the date, and ends with the code for checking her file. In between, it says:

    Fetch these 2 documents, in this order
    Take these with you: Ward recommendation (faulty copy)

    Stop 1: Rastriya Banijya Bank
    Any branch, before 3.
        Fee voucher
        Missing
        Keep the bank's stamped copy.

    Stop 2: Ward office
    In your own ward. Sunday to Friday, 10 to 5.
        Ward recommendation
        Get it corrected: No seal
        Show there: Ward recommendation (faulty copy)

When she returns, press "The applicant is back" on her file, and the desks answer again. You can invite staff under "People". Until mail is set up, their invitations are printed in the terminal.

## What's proved, and what's only tested
To check a change, run `stet prove --thorough` and then `stet test --thorough --scripts`. A few of the tests need Chromium.

**These are proved of every change that the server saves,** even by code that's added later:
- A file isn't returned or completed until every desk has answered since its papers last changed.
- A slip has every desk's objections and no others. The exception is a new objection to a document that hasn't changed since the last slip, which is on it only if a chief officer consents. A file is completed only if that leaves none.
- A slip never lists a document before another that it takes to issue or correct it. It lists only what's objected to and what's lacking to get that, and sends nobody for what's marked as at home.
- Only someone seated at a desk answers for it. Only a clerk or a chief officer opens, returns or closes a file, or records its papers. Only a chief officer changes the catalog or gives consent.
- A file is never deleted, and a closed file or an issued slip never changes. Each change to a file adds a line to its history, under its author's name, and no line is rewritten.

**These are proved of today's code:**
- A planned journey lists each document once, and whatever a step requires comes earlier or is something that the applicant starts out with. What's got at this office comes last, unless a step elsewhere has to follow it.
- The papers, marks, objections and decisions that the staff send are saved as they were sent, apart from stray spaces. The slip that's saved is the one that the clerk was shown.
- Once every desk has answered and nothing awaits consent, a clerk isn't refused for returning the file, or for completing it if no objection stands. That supposes that the catalog has its documents and desks, and doesn't rule out a crash, a failure of the checks below, or a slip that's too large to send.
- An applicant's saved details can be read only by clerks, chief officers and those seated at one of the file's desks. A code shows a slip only while its file is returned, and only a chief officer gets the report.

The proofs stop at the server, trust Stet's store and sign-in, and say nothing of what an earlier build saved. They take a clerk's word for what was handed in, so an objection to a paper that's ticked as a new copy needs no consent. A paper that an earlier slip called faulty counts as sound once that objection has ended.

**These are checked as it runs:** no document needs itself, nothing that's referred to is removed, and only a chief officer sets someone else's name. Every slip is also checked to list each document once, to list all that it objects to, and to have what each step requires by then.

**Whatever has no claim is only tested,** and `stet prove --list-claims` prints every claim. What's only tested includes the whole page, with "Take these with you" and the objections that a desk's form starts with. It also includes receipts, the public guide, the lists, the report's figures, the words of the history, accounts and invitations, that a code finds the right file, that an applicant's details are copied nowhere else, and that planning a journey comes to an end. The tests compare the server with plain models on generated cases, try every route for leaks, and cover crashes, lost replies and people acting at once.

## Limits
These faults are known:
- With no signal, the guide can go on saying "You have everything", and warns only in English.
- Pressing "Nepali" on an invitation's page spoils the link, until it's opened again from the mail.
- Two staff with one name look alike in "Who sits here".
- A paper that was ticked by mistake stays in the file once it has been returned.
- On a phone, a double tap in "Mark a document…" can tick the box beneath.

It also has these limits:
- A journey keeps one place's documents together where it can, but may still visit a place twice where once would do.
- No Nepali speaker has reviewed site/catalogs/ne.json or the sample's names, and the Nepali pages haven't been seen in a Devanagari font. The staff's screens are in English.
- The register reads every file on the chosen tab. With 19,000 closed files, that took about 0.2 seconds.
- Returning a file sends its whole slip, and a request is limited to 2 MB. With the longest advice in Nepali, a slip of 100 documents that each require 10 others fits, and one where each requires all before it doesn't. Any of the staff can also send a made-up slip that takes the server's limit of 10 seconds to check.
- Files are numbered in order, so a desk officer can tell how many others were opened between two of theirs.
- Any chief officer can demote or disable another.

## Upgrading
An earlier build may refuse to start on data that this one has added to, so back it up before you upgrade. Data that an earlier build saved still opens. Where it lacks something, it behaves as it did:
- The first builds didn't record which desk made each objection on a slip. If such a file was already back in the office, then for that visit a desk's form points out what hasn't come, but starts at "No objection". Neither the history nor the chief officer is told if that ends an objection.
- An answer that had come to count again, because the papers were put back, counts until they next change.
- Older lines of history, answers and slips show today's names, and older corrections to an applicant don't say what changed.
- An older catalog, even the sample, doesn't say how any document is corrected. A faulty paper reads "Get a new one" until the chief officer adds that. Slips that were already issued read as they did.
- An older catalog has no place chosen as this office. Journeys stay as they were until the chief officer chooses one, under Catalog and then Office.
- Two documents, places or services may have been saved with the same Nepali name. Slips list both papers, and the chief officer is asked to change that name when they next save either.

## Putting it online
Stet's pages are experimental, and `stet doc KNOWN.pages` lists their known bugs.

For a hosting service, run `stet release --verify --target x86_64-linux-gnu` and then `stet deploy docker`, which adds a Dockerfile and out/backup. Ship everything in out/, and give it these settings. `stet doc DEPLOY BACKUPS` has the rest.
- HOST=0.0.0.0 serves other machines, and PORT is 8080 by default. HOSTS lists the names that people call it by, separated by commas, such as notes.example.com or a router's nas.lan or nas.fritz.box. The server refuses any other, apart from an address or a local name such as localhost.
- STET_BEHIND_PROXY=https says that a proxy in front of it handles TLS. With no proxy, as on a local network, set it to `none`. Passwords and cookies then travel unencrypted.
- DATA is the folder that it saves in, which has to be on a disk that lasts. After the first start, set DATA_THERE=1, so that it won't start empty if that disk is missing. Back it up with `out/backup --from FOLDER --to NEW_FOLDER`, and never with cp.
- ADMIN_EMAIL and ADMIN_PASSWORD add a chief officer. Use an address that's yours, since its mail can reset the password. If no chief officer can sign in, a new address adds another.
- SMTP is the mail relay's HOST:PORT, and SMTP_LOGIN is user:password@HOST if it needs a login. MAIL_FROM is the sender's address, and SITE_URL is where a mail's links lead.

## Finding your way
- src/ is the server. Start with case_file.stet and procedure.stet, which have a file and its steps. itinerary.stet plans a slip's journey, and state.stet has the tables and leads to the rules that every change has to pass.
- share/ has the types that the server and the page both use.
- site/ is the page, which starts in site/src/app.stet.
- A module's tests are beside it. src/scenes/ has the tests of features that span several modules, src/testing/ has the helpers that tests share, and src/fixtures/ has data that earlier builds saved.

The page uses Stet's look, data table, dialogs, menus, tabs, toasts, combobox and icons. It leaves out the tree view, which would repeat a document that several others require, and the sortable list, since a slip's order is worked out and not chosen. Tooltips and shortcuts would add little to so few controls.
