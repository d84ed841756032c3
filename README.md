# Nights in Camp Count

A poll for a fly-in, fly-out mining camp. The manager records each worker's roster, and posts questions that cover a stretch of dates. Each ballot weighs as many nights as its voter is rostered in camp during those dates, and the weights are fixed when the question opens. When voting closes, the weighted result is shown beside the plain head count. NOTES.md has the rules.

## Starting it
    ADMIN_EMAIL=you@example.com ADMIN_PASSWORD=choose-a-password stet run --watch

Open http://127.0.0.1:8081 and sign in. Then:
1. Under **People**, invite the workers and any other managers, and set the camp's name and time zone. `stet run` prints each email in place of sending it.
2. Under **Rosters**, record each rotation, with any leave or extra nights. **Import a sheet** there invites and rosters up to 1,000 workers at once, from a CSV file or pasted cells. **Download the sheet** gives one to edit and import again. A CSV file that's typed by hand needs its quotes and commas right, since a stray one can join two rows or move a date into the next column, with no mistake listed. Pasted cells that are edited by hand need every row at its full length. If one stops short at a ditto mark (`"`) and the next starts with one, the two can be read as one row, which leaves out a person with no mistake listed.
3. Under **Questions**, write one, check its weights and open it. **Send a reminder** mails those who haven't voted, at most once in 24 hours. The result shows at its closing time, or you can count it as soon as everyone has voted.

A new address needs plain ASCII before the @, and has to sign in just as it's typed. Anyone who is already listed at one that doesn't, such as `zoë@example.com` or `al@straße.de`, still matches their row in a sheet, but may not be able to sign in. They need inviting at another address, with their roster, and the old account disabling or its invitation withdrawing. That only puts them on the rolls of later questions.

The server also starts with no settings, but nobody can sign in until it's given an admin. Admins can demote or disable each other.

To check it, run `stet prove` and `stet test --scripts`. The tests and `--watch` need Node 22.15 or later, two scripts need Python 3.9, and the tests of addresses, of layout, of importing and of the Rosters board need Chromium.

## What's proved
These hold for every input, given that Stet's store, accounts and calendar work as documented. They're about what the server saves and replies, and don't rule out a request that panics. "A manager" includes an admin.

Three things that they rely on are only tested:
- **The page:** that it shows what it's sent, and sends what was chosen.
- **Mail:** that one is queued for each person who is due it, goes to their address, says the right thing and arrives.
- **Accounts:** who can sign in, that only an admin gives out roles, and that an account gets the role that was asked for.

### Weights and results
- **The count of nights** is the number of dates from the first to the last, including both, on which the roster has the worker in camp. share/roster_spec.stet says what that means.
- **Each saved weight is that count,** from the voter's roster at opening. Everyone who has a roster then is on the roll, unless they're disabled, and no change alters a roll afterward.
- **An opened question** has the words and the closing time that its manager confirmed, and is never reworded, extended or deleted. It ends once. While it's open, a manager can withdraw it, or count it if everyone on the roll has voted. From its closing time on, it can only be closed. That the server does close it then is only tested.
- **A signed-in voter's ballot** is taken exactly when they're on the roll, voting is open, it's for one of the options, and no other vote of theirs has been saved since their screen was drawn. It's saved for the option that they chose. Nobody else can save it, and it's never removed.
- **The result** gives each option the weights and the head count of just those who chose it. src/result_spec.stet says what that means. Totals are sent once a question has been closed or counted early, and at no other time. No ballot or weight can change after that.
- **The figures that are sent with a question** are the saved ones: the turnout, your own weight and ballot, and each weight and mark on the roll. Which questions the first screen lists, and in what order, is only tested.
- **The leaders** are the options with the highest score above 0, and a percentage is the nearest whole one. That the page picks the winner by nights is only tested.

### Reminders
- **A reminder** is accepted exactly when voting is open, the question has had none for 24 hours, and the number to remind is above 0. The 24 hours are between presses, so a mail that's held up can arrive just before the next. Only a manager can send one, and it changes no question, roll or ballot.
- **Its mailing list** has everyone on the roll who hasn't voted and isn't disabled or withdrawn, once each, and nobody else. A refusal makes no list.
- **Before each try at mailing it,** the server checks that the worker is on the roll and hasn't voted, and that voting is open. A vote that's saved during the try doesn't stop that mail. That it's dropped for someone who has since been disabled or withdrawn is only tested.
- **The number to remind** is the size of that list, unless it's marked "up to". That only happens if someone on the roll is disabled. The number may then be too high, even when the list is empty, but never too low. How much too high is only tested. This proof assumes that everyone who has voted has accepted their invitation and still has an account.

### People and sheets
- **Disabling a voter, or withdrawing their invitation,** puts a mark by their name on every open roll that they're on. Nobody else is marked, and a mark is never changed or removed.
- **Only a manager** changes a roster, a draft, a question, someone else's name or the camp's settings. The one exception is that the server closes a question whose time has come.
- **Only an admin** changes the name of a manager or an admin, even one who is only invited. That a question records the name of whoever opened or withdrew it is only tested.
- **Inviting someone** never changes the name or the role of anyone who is already listed.
- **"Forgot your password?"** only adds time to the invitation of a worker who hasn't accepted and isn't disabled. Doing so changes no name, roster or weight. That such a worker does get a link is only tested.
- **A confirmed import** saves the new names and the rosters in its preview, and no others, though it may reorder a roster's leave and extra nights. It's refused if someone listed in it has since been disabled, enabled or withdrawn, or if a roster that it showed now has other entries. That the preview matches the sheet, that each new account has the address that was shown, and that an up-to-date preview is accepted, are only tested.
- **An import** never renames or enables anyone, changes a disabled person's roster, or touches a question, a roll or a ballot. It only ever asks for a new person to be a worker, and invites nobody if nobody is new.
- **Two rosters that count as the same,** when an import compares them, put their worker in camp on the same nights. That a downloaded sheet reads back the same is only tested.

### Secrecy
- **Reading** a question, its roll, the list of questions or your own roster tells you nothing of other people's ballots, apart from the turnout and a counted question's totals. Nor does it show drafts, or other people's current rosters.
- **A refusal** to vote, open, withdraw, count early or remind tells you nothing of those ballots beyond the turnout, the totals and whether everyone has voted. Nor does a reminder's line.

Those proofs, in src/secrecy.stet, cover no other screen or call, and neither mail nor timing. Nor do they cover the copies of rosters that a roll keeps, or anything else that a call saves for later. Some things do get out: the totals can give a vote away (see "Who is trusted"), and a manager knows that anyone who is still "Invited" hasn't voted.

The compiler also checks that only four functions can read what a ballot chose, though others can see that it was cast. It checks that only the two calls that mark the rolls disable or remove an account, that only two set a role, that only three start or renew an invitation, that only one queues a reminder, and that no change skips the proofs.

## What's checked as it runs
The proved rules about saved data are also checked on every change. They say nothing of rows that another release saved, so a start checks that each of those ballots is its voter's own, on the roll and for one of the options. It doesn't recount their weights.

## What's only tested
- **The rest of secrecy.** Scenes are played twice, with a different ballot, roster or email address. Outsiders then make every call, and have to be sent the same. In the scenes about ballots, a manager also opens, counts and withdraws questions, and sends reminders, even after disabling a voter.
- **The page:** its figures, calendars, bars and messages, and that it sends the option that was picked and says which vote that replaces.
- That a question's screens, the roster form and the lists of questions, rosters and people fit a phone 360 pixels wide, in Chromium, with the longest words that can be typed.
- That the import preview, the Rosters board, People and a roll fit without scrolling sideways, that a roster's words stay whole and by their dates, and that the board cuts off no day number. They're measured in Chromium, at about 30 widths from 360 to 1,920 pixels, with the longest names, addresses and entries.
- Turning a closing time in the camp's zone into an instant, the preview's weights, the emails, and accounts.
- That a valid roster, draft or opening is accepted, and that a roster or a draft is saved as it was typed. Also the names on a roll, and that no two options look the same.
- That an account which is recorded as disabled can't sign in, and one that's enabled again can.
- The time that a reminder's refusal gives, and that a new reminder replaces one that's still held up.
- Lost replies, votes and roles that arrive out of order, people acting at once, crashes and restarts, and a slow disk or a clock that's set back at the closing time.
- **Sheets:** reading them, their mistakes, matching addresses, the preview's warnings, and that no cell of the download runs as a formula. Generated rosters are written and read back, and imported twice. Generated quotation marks are pasted among people's cells. No real spreadsheet has opened the download.
- That an import or another manager's save doesn't undo an edit in an open roster form. Generated pairs of edits are compared with a plain model of whose is kept.
- Generated histories of rosters, imports, votes, reminders, shut-outs and endings, against a plain model of the rules.
- That whoever is invited can get in by typing their address. Odd characters are drawn into addresses, and domains in several scripts are typed in Chromium. No other browser has been tried.
- Generated histories of an invitee, against a plain model of when a link is mailed and how long it works.
- That asking for a link gets the same reply for any address, and the same wait for a slow disk. Measured by hand, the one request in ten minutes that renews an invitation takes about 0.15 ms longer.
- A camp of 1,000 workers, through the built server, with weights and results that are worked out separately in Python. They share one IP address, and each gets in after asking three times for a new link. When 400 have voted, the other 600 are reminded. One question is counted early, and another closes while votes are still arriving.
- A sheet of 1,000 workers, through the built server, which is killed before it can mail them. Each is then given the longest roster there is.

## Who is trusted
- **Managers, with rosters and invitations, until a question opens.** One can cut a roster or disable a worker, open the question and put things back, and the roll has no mark. One can also invite a second address of their own under any name, and vote with it.
- **Admins, with names and roles.** A question records who opened or withdrew it by name alone, so an admin could take another's name, withdraw it and change back. Only the server's log would say who it was. An admin could also make a worker whose invitation has lapsed a manager for a while, which stops them from getting a link, and the roll would have no mark.
- **Whoever runs the server, with ballots.** Its data says how each person voted, and its log says when. Whoever runs the mail relay can see who was reminded, and so who hadn't voted. So can anyone who reads MAIL_FROM's bounces and automatic replies, so don't give that mailbox to a manager.

In a small poll the totals can give a vote away too. If everyone votes, with two options and weights of 10 to 24 nights, they give away about 90% of the ballots on a roll of 4, 25% on one of 10, and 2% on one of 14. A large roll is no protection if few vote, or if an option gets only one or two votes.

## Finding your way
- share/ has what the server and the page both use: rosters, the wording of a question, and the tally.
- src/ is the server. Start with state.stet and rules.stet for what's saved, and access.stet for who may see it. A sheet goes through sheet_reader.stet, import_plan.stet, spreadsheet.stet and entry_ids.stet, and address.stet says which addresses can be invited. import_spec.stet, reminder_spec.stet, result_spec.stet and secrecy.stet are only for proofs.
- site/src/ is the page, with a file for each screen.

The page uses Stet's look, data_table, dialog, toasts, menus, combobox, relative_time, avatar, icons and uploads' file button. It leaves out tabs, since a ballot, its weight and the roll are meant to be read together, and tooltips, which a phone can't show. The example of a sheet is a plain table, since it has to keep a spreadsheet's rows and columns, where data_table would sort them or make cards. A sheet is read and not stored, so it has no upload queue. This copy of Stet has no parts for charts or calendars, so those are drawn by hand.

## Putting it online
Stet's pages are experimental.

For a hosting service, run `stet release --verify --target x86_64-linux-gnu` and then `stet deploy docker`, which adds a Dockerfile and out/backup. Ship everything in out/, and give it these settings. `stet doc DEPLOY BACKUPS` has the rest.
- HOST=0.0.0.0 serves other machines, and PORT is 8080 by default. HOSTS lists the names that people call it by, separated by commas, such as notes.example.com or a router's nas.lan or nas.fritz.box. The server refuses any other, apart from an address or a local name such as localhost.
- STET_BEHIND_PROXY=https says that a proxy in front of it handles TLS. With no proxy, as on a local network, set it to `none`. Passwords and cookies then travel unencrypted. Have a proxy allow bodies of 32 MB under /_calls/spreadsheet/, as the server does. An ordinary import of 1,000 people sends about 1 MB.
- DATA is the folder that it saves in, which has to be on a disk that lasts. After the first start, set DATA_THERE=1, so that it won't start empty if that disk is missing. Back it up with `out/backup --from FOLDER --to NEW_FOLDER`, and never with cp.
- ADMIN_EMAIL and ADMIN_PASSWORD add an admin. Use an address that's yours, since its mail can reset the password, and write it in plain ASCII, since it isn't checked as an invitation's is. If no admin can sign in, a new address adds another.
- SMTP is the mail relay's HOST:PORT, and SMTP_LOGIN is user:password@HOST if it needs a login. MAIL_FROM is the sender's address, and SITE_URL is where a mail's links lead.

A whole camp may share one IP address, so "Forgot your password?" takes 10,000 requests at once from each, and then 10,000 more an hour.
