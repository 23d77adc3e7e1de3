# District office application files

Reaching a district office in Nepal can take a day, so being sent back twice is costly. This app gathers every desk's objections into one return slip, which says what to fetch, from where and in what order.

- **The chief officer** lists the documents, places, services and desks, invites the staff, decides on late objections, and sees why people are sent back.
- **Clerks** open files, print receipts and slips, and take files back in.
- **Desk officers** clear the files in their queue, or name what's missing or faulty.
- **Applicants** need no account. They can look up what to bring, and check their file with the code on their receipt, in English or Nepali.

NOTES.md has the rules, and the questions that the brief leaves open.

## Starting it

    ADMIN_EMAIL=you@example.com ADMIN_PASSWORD=choose-a-password stet run --watch

Sign in at http://127.0.0.1:8081 as the chief officer. "Start from a sample" loads a catalog and seats you at each of its desks, so that you can take a file from start to end. The sample is an illustration, and not the law. Until mail is set up, invitations are printed in the terminal.

To check a change, run `stet prove --thorough` and `stet test --thorough --scripts`. Running and testing need Node 22.15 or later.

## What's proved
Of every mutation, including any that's added later (src/state.stet and src/file_rules.stet):
- A file isn't returned or completed until every desk has answered about its current papers. One that comes back starts with no answers and no consent.
- A new objection to an unchanged document reaches a slip only with consent, which only a chief officer can give. That the papers saved as new are the ones the clerk ticked is only tested.
- When a file is returned or completed, each desk's objections are on the slip or have been refused.
- Only someone seated at a desk changes its answer. Only a clerk or a chief officer opens a file, moves it on or records its papers. Only a chief officer changes the catalog.
- A file is never deleted, and its desks and issued slips never change. Nor does a closed file, though for its applicant's details that's only tested.
- Each change to a file adds a line to its history in the caller's name, and no line is ever rewritten. What the line says is only tested.

Of the code that works out a slip, whenever it returns one (src/itinerary.stet and src/case_file.stet):
- It lists each document once, with the place that issues it, and never before one that's required to obtain it.
- It lists every document that its objections name. Whatever a step requires is either listed earlier, or is in the file with no objection on the slip.
- Each of its objections was made by a desk. Any other document on it is one that a step requires and the file lacks.

An applicant's name, address, phone number and code can be read only through one function. It's proved to refuse everyone but clerks, chief officers and those seated at one of the file's desks (src/access.stet).

## What's checked or only tested
Every save checks that no document requires itself, and that nothing which is referred to has been removed.

The rest is only tested: that a slip can always be worked out, that it keeps a place's documents together, which rows each list shows, the report's figures, what a code reveals, and everything on the page. The tests also cover screens that are out of date, people acting at once, lost replies and crashes.

## Limits
- No Nepali speaker has reviewed site/catalogs/ne.json or the sample's names, and the Nepali pages haven't been seen in a Devanagari font. The staff's screens are in English.
- The register reads every file on the chosen tab. With 19,000 closed files, that took about 0.2 seconds.
- Any chief officer can demote or disable another.

## Finding your way
- src/ is the server. Start with case_file.stet and procedure.stet, which have a file and its steps.
- share/ has the types that the server and the page both use.
- site/ is the page, which starts in site/src/app.stet.

The page uses Stet's look, data table, dialogs, menus, tabs, toasts, combobox and icons. It leaves out the tree view, which would repeat a document that several others require, and the sortable list, since a slip's order is worked out and not chosen. Tooltips and shortcuts would add little to so few controls.

## Putting it online
Stet's pages are experimental, and `stet doc KNOWN.pages` lists their known bugs.

For a hosting service, run `stet release --verify --target x86_64-linux-gnu` and then `stet deploy docker`, which adds a Dockerfile and out/backup. Ship everything in out/, and give it these settings. `stet doc DEPLOY BACKUPS` has the rest.
- HOST=0.0.0.0 serves other machines, and PORT is 8080 by default. HOSTS lists the names that people call it by, separated by commas, such as notes.example.com or a router's nas.lan or nas.fritz.box. The server refuses any other, apart from an address or a local name such as localhost.
- STET_BEHIND_PROXY=https says that a proxy in front of it handles TLS. With no proxy, as on a local network, set it to `none`. Passwords and cookies then travel unencrypted.
- DATA is the folder that it saves in, which has to be on a disk that lasts. After the first start, set DATA_THERE=1, so that it won't start empty if that disk is missing. Back it up with `out/backup --from FOLDER --to NEW_FOLDER`, and never with cp.
- ADMIN_EMAIL and ADMIN_PASSWORD add a chief officer. Use an address that's yours, since its mail can reset the password. If no chief officer can sign in, a new address adds another.
- SMTP is the mail relay's HOST:PORT, and SMTP_LOGIN is user:password@HOST if it needs a login. MAIL_FROM is the sender's address, and SITE_URL is where a mail's links lead.
