# Notes

## Open questions
None.

## Rules that must always hold

### Who may see and do what
- A **visitor** can only sign in, or ask for a new password. Nobody joins without an invitation.
- A **worker** sees their own roster, every question that has been opened, its roll, how many have voted, their own ballot, and the result once voting has closed. They vote.
- A **manager** also sees and records every roster, drafts, opens and withdraws questions, sends reminders and sees each question's latest, names the camp and sets its time zone, invites, renames and disables workers, and imports and downloads the sheet of people and rosters.
- An **admin** is a manager who also gives out roles, and can change anyone's name, including their own.

Only a manager can change a roster, a draft, a question or the camp's settings. The server itself only closes a question whose closing time has come.

### Rosters and weights
1. My ballot weighs exactly my rostered nights within the question's dates, including both ends.
2. Everyone who has a roster when a question opens is on its roll, even a manager, unless their account is disabled. From then on no weight changes, and nobody is added to the roll or taken off it.
3. If a manager disables me or withdraws my invitation while voting is open, I can't vote, but my weight and any ballot stay. The roll says so for good, even if I'm enabled again.
4. Saving a roster never brings back an entry that I removed and nobody else changed, or saves one that nobody entered.
5. The Rosters board has a coloured cell for every night, and every day number that it shows can be read whole. It leaves them out where two digits don't fit.

### Questions
6. Once a question is open, its words, options, dates and closing time never change, even after an outage, and it's never deleted.
7. Voting ends early only if everyone on the roll has voted, or if the question is withdrawn. A question that has ended stays as it ended, even if the server's clock was fast and is set back.

### Ballots
8. I have one ballot on a question, and only if I'm on its roll. It's for one of the question's options.
9. Nobody else can cast, change or remove my ballot, and I can only cast or change it while voting is open.
10. Nobody else is shown my ballot, or whether I've voted. That includes managers, though they can tell that someone who is still "Invited" hasn't voted.
11. Nobody sees any totals until voting has closed, and never those of a withdrawn question.
12. Every ballot is counted once, for its own option, in both the weighted result and the head count.

### Accounts
13. Once I'm invited, I can get in by typing my own address, even when the whole camp shares my connection. If I'm a worker on an open roll, and I'm not disabled or withdrawn, my own mailbox is all that I need to get in and vote.
14. Asking for a link never changes anyone's name, role, roster or weight, and never tells a visitor who is listed.
15. Nobody but an admin can change the name that a manager or an admin acts under. This goes by the roles when the change is saved, and covers people who are only invited.

### Importing a sheet
16. Each person in the cells that I paste is in the preview with their own roster, or the import is stopped. The one exception is cells that were edited by hand, as README.md's known limits say.
17. I can read all that an import will do to a person before I confirm it. At any width from 360 to 1,920 pixels, the preview shows their name, address, status, rosters and nights without scrolling sideways. A roster breaks only between words, and each entry stays with its dates. A long name or address may break anywhere.
18. Nothing is saved or mailed until I confirm a preview. The import then saves exactly what that showed, or saves and mails nothing.
19. An import never changes a listed person's name, role or access, or any opened question's roll, weights or ballots.
20. Importing the sheet that I just downloaded, or just imported, changes nothing and mails nobody.

### Reminders
21. I'm only reminded of a question whose roll I'm on, while it's open and I haven't voted. A mail that's held up is dropped if I vote or am shut out, or if voting ends.
22. A question never has two reminders within 24 hours, whoever sends them, and even if two managers press at once. A reminder changes no weight, ballot or closing time.

## Other rules

### Rosters
- A night goes by the date of its evening. Someone who flies in on the 1st and out on the 8th has seven nights.
- A flight stays the next one until its day is over.
- A rotation starts on a fly-in date, and repeats its swings from then until the next rotation starts. It gives no nights before that date.
- Extra nights add to the rotation, and leave takes nights away. Where they overlap, leave wins. Nothing counts after a roster's last night.
- A manager may record their own roster.
- If a roster is changed while its form is open, by an import or another form, the next Save is stopped once. An entry that only one side changed is kept as they left it. If both changed or removed it differently, the form shows what's saved and asks which to keep, and keeps that one whole.
- A sheet doesn't say which entry became which. For an open roster form, a new rotation is a change to the one with the nearest fly-in that has gone, and new leave or extra nights to the nearest of that kind that shared a night with them. Anything else is a new entry.

### Questions and voting
- A question has 2 to 8 different options, and covers up to 366 nights. Case, extra spaces and invisible characters don't make two options different, but a look-alike letter from another alphabet does. "6 am" and "6am" are different.
- Voting closes at a date and time on the camp's clock, no later than the day of the question's last night. The server saves the closing when that time comes, or as soon as it's running again, and the result shows only after that.
- A question can't be opened once its closing time has passed, or if nobody has a night in its dates. Its dates may already have begun, and the nights that have passed count too.
- Everyone on the roll is emailed when a question opens, with their weight and its closing time. Someone who hasn't accepted their invitation is also told how to get in. The roll doesn't show who has accepted.
- Someone with a roster but no nights in the dates may vote. They add one to the head count, and nothing to the weighted result.
- The ballot warns that the totals can give a vote away.
- If a vote is refused because another of the voter's own was saved first, they're told, and can press again.
- The option with the most nights wins. A tie is reported as a tie, and the head count doesn't break it.
- Withdrawing a question takes a reason, which everyone sees.

### Accounts
- Each person needs an email address of their own. An invitation's link lasts a week, and ends sooner if they're disabled. A manager can send a new one from that person's menu.
- Besides those in README.md's known limits, a new address is refused if it can't be mailed (`a%b@example.com`). That goes for a sheet and a single invitation. One like `ann@müller.de` is listed as `ann@xn--mller-kva.de`, and signs in by either spelling.
- An invited worker can also get a link from "Forgot your password?", however old the invitation is. It works once, lasts a week, and ends any earlier link.
- For an invited manager or admin, that form only replaces a link that still works, and adds no time. Once it has lapsed, they need an admin's "Send a new link". This goes by their role when they ask.
- The form sends one address at most one mail in ten minutes, unless that mail's link has been used. It sends nothing to someone who is disabled, or whose invitation was withdrawn.
- A change of role is refused if the role is no longer the one that was shown. A held-up change to an account still lands if that was changed and changed back meanwhile.

### Reminders
- A manager confirms a reminder first. It mails everyone on the roll who hasn't voted, even with no nights, unless they're disabled or their invitation was withdrawn. Its subject is "Reminder: a camp question needs your vote", and the rest is as in the opening mail.
- The first can go at any time after opening. Pressing too soon for a later one is refused with the time that it can go, to the second, and says so if voting closes first.
- It's also refused if voting has ended, or there's nobody to remind. A refusal mails nobody, and doesn't restart the 24 hours.
- A question's next reminder replaces any of its reminders that are still held up, so that nobody gets two at once. Like the opening mail, one is given up after failing for three days, and isn't tried again if the relay refuses it for good.
- Managers see who sent the latest reminder, by their name at the time, with its date and how many were due a mail, whether or not it reached them. That stays after voting ends. The date, and the time in a refusal, go by the camp's time zone as it's set now.
- If the roll has someone who accepted their invitation and is now disabled, the number is the most that can have been due, going by the turnout. It says "up to" unless the turnout settles it, and there's only "nobody to remind" if that number is 0. An exact number would let a manager disable someone and tell whether they had voted.

### The sheet
- A sheet is a CSV file in UTF-8, or pasted cells with tabs between them. It has from 1 to 1,000 people, one to a row, and the server takes up to 32 MB. That counts everyone in it, changed or not, so a larger camp splits its download. Blank rows, spaces around a cell and a byte order mark are ignored.
- Its first row names the columns, in any order or case: Name, Email, Rotation, Fly-in, Leave, Extra nights, Last night. Email is required, Rotation and Fly-in come together, and none may be repeated. Other columns are ignored, and the preview names them.
- A row that stops short has empty cells. One with something beyond the first row's last column is a mistake, since a stray comma has probably moved its cells.
- In pasted cells, a cell that holds a tab is a mistake, in any column, since two ditto marks would otherwise quote everything between them. It's listed at the row where it starts, and the rest of that row isn't checked. Text with commas between its cells is read as a file, even if it's pasted.
- A date is `2027-03-01` or `1/3/2027`, day first, with a four-digit year. A rotation is `14/7`, `5/2/4/3` or `14 in, 7 away`, always in nights, even `2/1`. Leave and Extra nights take a date, or `DATE to DATE`. Semicolons separate entries, and rotations pair with fly-in dates, earliest first.
- People are matched by address, as at sign-in, and an address on two rows is a mistake. A new address needs a name, and is invited as a worker. For someone listed, only the roster changes, and no mail is sent. A disabled person's row is skipped.
- A cell replaces its part of the roster, an empty cell clears it, and a missing column leaves it alone. What's left alone counts toward a roster's limits.
- A roster with the same entries as before, in any order, is unchanged, and keeps who last changed it and when.
- The preview lists the new, changed, unchanged and skipped, with rosters and a month's nights, and names anyone with a roster who is missing and isn't disabled.
- It warns if someone would lose their whole roster, or if a new person has the name of anyone else in the sheet or the camp, even someone disabled. Case, spacing and invisible characters don't make names different. Warnings don't stop an import.
- Any mistake stops it, even on a disabled person's row, though the limit of 100 stretches isn't checked on a row that's skipped. The first 50 are listed by row and column, at most one to a cell, with a count of the rest.
- Confirming is refused, and the preview refreshed, if someone in the sheet has since been invited, withdrawn, disabled, enabled or given other entries in their roster. Nothing else holds it up, not even a change to the roster of someone who is skipped.
- The download has the seven columns and everyone who isn't disabled, in order of name, with dates like `2027-03-01` and rotations like `14 in, 7 away`. A cell that could run as a formula gets a `'` before it, which an import takes off.

### Small screens
- On a phone 360 pixels wide, a question's screen is read whole without scrolling sideways. Names, marks and links wrap.
- Where there's no room for a table, as in a window under about 1,100 pixels wide, the import preview and the Rosters board have a card for each person.
