# Nights in Camp Count

This is a web app for polls at a fly-in, fly-out mining camp. It gives more say to those who will have to live with a decision.

The camp manager records each worker's roster, and posts questions that cover a stretch of dates, such as the gym's hours in March. Workers vote from camp or from home. Each vote weighs as many nights as its voter is rostered in camp during those dates. The list of voters and their weights is called the roll, and it's fixed when the question opens. When voting ends, the weighted result is shown beside the plain head count.

## Run a first poll
You need Stet and a browser. You'll play the manager and three workers, and no real email is sent.

1. **Start the server** from this folder, and wait for it to print `ready 8080`. It saves everything in a new folder called data.

   ```sh
   ADMIN_EMAIL=you@example.com ADMIN_PASSWORD=choose-a-password stet run
   ```

   Open http://127.0.0.1:8080, and sign in with that address and password.

2. **Import the workers.** Press **Rosters** and then **Import a sheet**, and paste this into the box. A rotation of 21/7 means 21 nights in camp and then 7 away, repeating from the fly-in date.

   ```csv
   Name,Email,Rotation,Fly-in
   Ann,ann@example.com,21/7,5/1/2026
   Bo,bo@example.com,5/9,5/1/2026
   Cy,cy@example.com,2/5,5/1/2026
   ```

   Press **Preview**, which shows three new people, and then **Confirm the import**.

3. **Open a question.** Press **Questions** and then **New question**. Ask `Gym hours?`, with the options `Early` and `Late`. The form suggests next month's dates. Keep its **First night**, which is the 1st, and change both **Last night** and **Closing day** to the 28th of that same month.

   Press **Save and check the weights**. Ann has 21 nights, Bo has 10 and Cy has 8. Each of these rotations fits exactly into 28 nights, so you'll get those weights whichever month it is, this year or later. You have no roster, so you have no vote. Press **Open for voting**, and then **Open it**.

4. **Vote as each worker.** The server prints each email in its terminal. Find the invitation to ann@example.com, and open its link, which starts with `http://127.0.0.1:8080/reset#`. Type a password, such as `choose-a-password`, and press **Set password** and then **Sign in with it**. Sign in as ann@example.com, open **Gym hours?**, choose **Early** and press **Cast my vote**.

   Do the same for bo@example.com and cy@example.com, who both choose **Late**.

5. **Read the result.** Sign out with the button beside Cy's name, sign in as you@example.com, and open **Gym hours?**. Everyone has voted, so you needn't wait for the closing time. Press **Count it now**, and then **Close and count**.

   | Option | Weighted by nights | Plain head count |
   |-|-|-|
   | Early | 21 nights · 54% | 1 vote · 33% |
   | Late | 18 nights · 46% | 2 votes · 67% |

   The screen says that “Early” wins, and that a head count would have picked “Late”. Ann will be in camp for more nights than Bo and Cy together.

To start again, stop the server with Ctrl-C and delete the data folder. In a real camp, use **People** to set the camp's name and time zone and to invite other managers, and **Rosters** to record leave. NOTES.md has all the rules.

## What is proved, and what is only tested
A proved statement has been checked by the compiler for every possible input. A tested one has only been tried on examples. The proofs are about what the server saves and replies. They assume that Stet's own storage, accounts and calendar work as documented, and they don't rule out a request that crashes. Here, "a manager" includes an admin.

### These are proved
- **Weights are exact and fixed.** Everyone who has a roster when a question opens is on its roll, unless they're disabled. Each weight is the number of the question's nights, including the first and the last, on which that roster has them in camp. No later change alters a roll.
- **An open question can't be altered.** It keeps the words and the closing time that its manager confirmed, and it's never deleted. It ends just once, and only ends early if it's withdrawn or everyone has voted.
- **Only you cast your ballot.** Once you're signed in, it's accepted exactly when you're on the roll, voting is open, it's for one of the options, and no other vote of yours has been saved since your screen was drawn. It's saved for the option that was sent, and it's never removed.
- **The count is right.** Each option gets the weights and the head count of just those who chose it. The totals are sent only once a question has been closed or counted early.
- **A question's screens keep ballots secret.** What the server sends for a question, its roll or the list of questions tells you nothing of other people's ballots, apart from the turnout and the final totals. Nor does a refusal to vote, open, withdraw, count or remind, though it may show whether everyone has voted.
- **Shutting a voter out leaves a mark.** Disabling someone or withdrawing their invitation marks their name, for good, on every open roll that they're on.
- **Only a manager runs the camp.** Nobody else changes a roster, a draft, a question, another person's name or the camp's settings, except that the server closes a question whose time has come. Only an admin renames a manager or an admin.
- **Only a worker renews their own invitation.** "Forgot your password?" adds time to an invitation only for a worker who hasn't accepted and isn't disabled.
- **Reminders go to the right list.** A question's reminders are accepted only while voting is open, and at least 24 hours apart. Each one's mailing list has just those on the roll who haven't voted and aren't disabled or withdrawn.
- **An import saves what it previewed.** It saves the new names and the rosters in its preview, and no others. It never renames or enables anyone, or touches a question, a roll or a ballot.

The server also checks the rules about saved data on every change. When it starts, it checks that each ballot from an earlier release can be counted, but it doesn't recount the weights.

### These are only tested
- **The screens** are tested to show what the server sends, to send what you chose, to name the winner by nights, and to fit a phone, a tablet and a desktop. Chromium is the only real browser that has been tried.
- **Accounts** are tested for who can sign in, that whoever is invited can get in, and that only an admin gives out roles.
- **Email** is tested to reach each person who is due it, and to say the right thing.
- **Forms** are tested to save a roster or a draft as it was typed, and not to lose an edit when two managers work at once.
- **Sheets** are tested to give the right preview or list of mistakes, to invite the addresses shown, and to download and import again unchanged. No real spreadsheet program has opened the download.
- **Closing on time** is tested in the camp's time zone, after a restart, and with a slow disk or a clock that's set back.
- **The rest of secrecy** is tested by playing a scene twice with a different secret, and checking that outsiders are sent the same. That doesn't cover email, or how long a reply takes.
- **A camp of 1,000 workers** is run through the real server, against weights and results that are worked out separately. Crashes, lost replies and people acting at once are simulated.

To check it all, run `stet prove` and then `stet test --scripts`. The tests need Node 22.15 or later, Python 3.9 or later, and Chromium.

## Known limits
- **The totals can give a vote away,** since everyone can see the weights. If everyone votes, with two options and weights of 10 to 24 nights, they give away about 90% of the ballots on a roll of 4, 25% on one of 10, and 2% on one of 14. A large roll is no protection if few vote, or if an option gets only one or two votes. A manager also knows that anyone who is still "Invited" hasn't voted.
- **A CSV file that's typed by hand needs its quotes and commas right.** A stray one can join two rows or move a date into the next column, with no mistake listed.
- **Pasted cells that are edited by hand need every row at its full length.** If one stops short at a ditto mark (`"`) and the next starts with one, the two can be read as one row, which leaves out a person with no mistake listed.
- **Some addresses can't be invited.** A new address needs plain ASCII before the @, and has to sign in just as it's typed. Anyone who is already listed at one that doesn't, such as `zoë@example.com` or `al@straße.de`, still matches their row in a sheet, but may not be able to sign in. Invite them at another address, with their roster, and disable the old account or withdraw its invitation. That only puts them on the rolls of later questions.
- **A reminder that's held up can arrive just before the next,** since the 24 hours are counted between presses. A vote that's cast while one is being mailed doesn't stop it.

## Who is trusted
- **Managers are trusted with rosters and invitations until a question opens.** One can cut a roster or disable a worker, open the question and put things back, and the roll has no mark. One can also invite a second address of their own under any name, and vote with it.
- **Admins are trusted with names and roles,** and can demote or disable each other. A question records who opened or withdrew it by name alone, so an admin could take another's name, withdraw it and change back. Only the server's log would say who it was. An admin could also make a worker whose invitation has lapsed a manager for a while, which stops them from getting a link, and the roll would have no mark.
- **Whoever runs the server is trusted with ballots.** Its data says how each person voted, and its log says when. Whoever runs the mail relay can see who was reminded, and so who hadn't voted. So can anyone who reads MAIL_FROM's bounces and automatic replies, so don't give that mailbox to a manager.

## Putting it online
Stet's pages are experimental.

For a hosting service, run `stet release --verify --target x86_64-linux-gnu` and then `stet deploy docker`, which adds a Dockerfile and out/backup. Ship everything in out/, and give it these settings. `stet doc DEPLOY BACKUPS` has the rest.
- HOST=0.0.0.0 serves other machines, and PORT is 8080 by default. HOSTS lists the names that people call it by, separated by commas, such as camp.example.com. The server refuses any other, apart from an address or a local name such as localhost.
- STET_BEHIND_PROXY=https says that a proxy in front of it handles TLS. With no proxy, as on a local network, set it to `none`. Passwords and cookies then travel unencrypted. Have a proxy allow bodies of 32 MB under /_calls/spreadsheet/, as the server does. An ordinary import of 1,000 people sends about 1 MB.
- DATA is the folder that it saves in, which has to be on a disk that lasts. After the first start, set DATA_THERE=1, so that it won't start empty if that disk is missing. Back it up with `out/backup --from FOLDER --to NEW_FOLDER`, and never with cp.
- ADMIN_EMAIL and ADMIN_PASSWORD add an admin, and nobody can sign in until there is one. Use an address that's yours, since its mail can reset the password, and write it in plain ASCII, since it isn't checked as an invitation's is. If no admin can sign in, a new address adds another.
- SMTP is the mail relay's HOST:PORT, and SMTP_LOGIN is user:password@HOST if it needs a login. MAIL_FROM is the sender's address, and SITE_URL is where a mail's links lead.

A whole camp may share one IP address, so "Forgot your password?" takes 10,000 requests at once from each, and then 10,000 more an hour.

## Changing it
AGENTS.md says where things are, and what a change has to keep true.

The page uses Stet's look, data_table, dialog, toasts, menus, combobox, relative_time, avatar, icons and uploads' file button. It leaves out tabs, since a ballot, its weight and the roll are meant to be read together, and tooltips, which a phone can't show. The example of a sheet is a plain table, since data_table would sort its rows or make cards of them. A sheet is read and not stored, so it has no upload queue. This copy of Stet has no parts for charts or calendars, so those are drawn by hand.
