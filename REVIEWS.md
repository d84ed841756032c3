# Reviews

## 9 January 2027, at fcfb668
This found three bugs. None is in the count of nights, the fixing of weights or the tally.

### What was tried
Most of it was on the built server, with a small mail relay and Chromium. Waits of a day were simulated.
- **Reminders:** 16 presses at once, a worker and a visitor, a kill during a mail outage, and a relay that defers or refuses some addresses, or all of them.
- **Sheets:** quotes, line breaks, formulas, odd dates and addresses, a sheet that's cut short or pasted twice, and importing a download. No real spreadsheet was at hand, so pasted cells were typed out.
- **The page:** double clicks, Back between two ballots, two people on one browser, a roster that changes under an open form or the "Open it" dialog, and a question that closes while it's on screen.
- **The server:** years 1 and 9999, ADMIN_EMAIL set to a worker's address, a data file cut short, wrong passwords from strangers, and 25 hours of asking for links.
- **Size:** 1,000 of the longest rosters, imported, opened and reminded through the page, and 120 questions on a roll of 1,000. Nothing took over a few seconds.

### Bugs

**1. Ditto marks in pasted cells give one worker another's roster, and drop the other.**
- **Input:** paste this under "Import a sheet", with a tab for each `→`. Crew is a column that's ignored, and `"` is a ditto mark.

      Name→Email→Crew→Rotation→Fly-in
      Ed→ed@example.com→A crew→14/7→1/3/2027
      Fi→fi@example.com→"→14/7→1/3/2027
      Gus→gus@example.com→"→7/7→8/3/2027

- **Right answer:** three new people, with Fi on 14/7 from 1 March, or else a mistake that stops the import. NOTES.md has one person to a row, and other columns ignored. The same cells in a CSV file give three people, and a lone ditto mark is refused as a stray quotation mark.
- **What it did:** the preview had two new people, with no mistake or warning. Fi had Gus's roster, "7 in, 7 away from 8 Mar 2027", and Gus was nowhere. Once it was confirmed, a question on 1 to 31 March fixed Fi's weight at 14 and not 24, and Gus had no invitation and no vote. The preview does show Fi's wrong roster, but only a check against the sheet would catch it.

**2. A worker with an accent before the @ is put on the roll, and can't sign in.**
- **Input:** import `Zoë,zoë@example.com,14/7,1/3/2027`, under `Name,Email,Rotation,Fly-in`, and open a question on March. Zoë follows her invitation, sets a password and signs in, in Chromium.
- **Right answer:** she gets in and votes, by rule 13. Or else the import lists her address as a mistake.
- **What it did:** it took the address, mailed her, accepted her password and gave her 24 nights. The sign-in form then refused to send: "A part followed by '@' should not contain the symbol 'ë'." So did "Forgot your password?". The roll has no mark, and an address can't be changed.
- **Likewise** for `al@straße.de`, which is imported and mailed. Typing that to sign in gets "Those details don't match an account."

**3. One kind of mistake doesn't stop an import if it's on a disabled person's row.** This is minor, since the row is skipped.
- **Input:** disable Bo, and preview a sheet of `Email,Leave` in which his cell has 101 dates.
- **Right answer:** a mistake, since NOTES.md says "Any mistake stops it, even on a disabled person's row". For Ann, who isn't disabled, that cell gets "A roster holds up to 100 stretches…".
- **What it did:** the preview was ready to confirm.

### For the owner to decide
Each of these was seen, and may be as you want it.
- **A reminder can reach nobody, while the manager is told that it went.** If the relay answers "552 5.2.2 Mailbox full", or a bare "550 Daily sending limit exceeded", the mail is given up after one try, and not after the three days in NOTES.md. Only the log says so. The line said 2 people, and the next press was refused for 24 hours. A press is also accepted and counted with MAIL_FROM unset, when an invitation is refused with "This site can't send email yet."
- **"Up to" is still an open question,** in NOTES.md. With Bo disabled, and everyone else having voted, a press was accepted and counted as "up to 1", where the ticket asks for a refusal.
- **A worker can get two reminders within minutes.** The 24 hours run from the press. After an outage of 23 hours 44 minutes, the held-up mail went, and the next reminder followed within 16 minutes.
- **The People screen shows managers some who haven't voted,** since anyone marked "Invited" can't have. Rule 10 has no such exception.
- **A manager can leave a worker off a roll with no trace,** by disabling them, opening the question and enabling them again. README.md says so.
- **Totals can give a vote away.** An option with one vote and 14 nights narrowed its voter to two of the 156 on the roll, so a low turnout does this even in a large camp. README.md only warns of small polls.
- **"6 am" and "6am" can be two options of one question,** though NOTES.md says that spacing doesn't make options different.

## 9 January 2027, again, at 597556d
This looked where the review above didn't, and found two more bugs, one of them only cosmetic. The code hasn't changed since that review, so its three still stand.

### What was tried
It was all on the built server, with a small mail relay and Chromium, apart from one simulated wait of eight days.
- **The roster form:** two-digit years, half-typed dates, odd numbers, Cancel, a reload, copying a crewmate, and imports that land while it's open.
- **The rest of the page:** Back after signing out, signing out offline, nine windows at once, People changing under an open menu or dialog, a corrected file chosen again, a UTF-16 file, and nine screens at a phone's width.
- **Accounts:** two admins who demote or disable each other at once, a link after a change of password, a restart with ADMIN_EMAIL's admin disabled, and many people behind one IP address or a proxy.
- **Text:** 29 odd addresses, apostrophes and control characters through a download and an import, control characters in a question's mail, and options that differ only by a symbol.
- **Upgrades:** data from two earlier builds (2e9b063 and dbd50ae), with ballots, a disabled voter, held-up mail and a question past its closing time. It all carried over, and going back was refused with a reason.
- **Size:** a camp of 5,000, a slow relay, and 300 votes while 1,000 workers each asked for their screen's questions once a second. No vote was refused or slow.
- **Not tried:** backups, since `stet deploy docker` doesn't run in this copy of Stet.

### Bugs

**1. An import that moves a flight brings back leave that a manager is cancelling, and the worker's weight is too low.**
- **Input:** Ann is on 14/7 from 1 March 2027, with leave from 5 to 12 March. Meg opens Ann's roster and removes the leave. Before she saves, an admin downloads the sheet, changes only Ann's fly-in to 2 March, and imports it. Meg presses "Save roster", is told that the roster has changed, and presses again. A question on 1 to 31 March then opens.
- **Right answer:** Ann has the new fly-in and no leave, and weighs 23, since the sheet didn't change her leave. That's what happens if the admin moves the flight with the roster form's own call, and not with a sheet.
- **What it did:** the leave came back into Meg's form, with no mark and no question about it. The second press said "Saved Ann's roster", and Ann's weight was fixed at 15. The first press does say "Please check it and try again", and the leave is there to be seen, but those are the same words as when her removal is kept.
- **If Meg shortens the leave** to 5 to 6 March instead, she's told "A row was removed while you were editing", though none was. "Keep mine" then saves both the long leave and the short one, so Ann weighs 15 and not 21.
- **Leave can also turn into extra nights.** Import Ann's leave of 5 to 12 March, when she has none. Meg extends it to 20 March in the form. Before she saves, one import clears the leave, and another gives Ann extra nights from 5 to 12 March. Two presses save extra nights from 5 to 20 March, which nobody entered, and she isn't asked which to keep.

**2. A link in a withdrawal's reason runs off a phone's screen.** This is only cosmetic.
- **Input:** withdraw a question with the reason `See https://example.com/sites/VillageServices/SharedDocuments/GymHours2027.pdf`, and open it on a screen that's 360 pixels wide.
- **Right answer:** it wraps, as a link in a question's background does.
- **What it did:** the page was 573 pixels wide. The reason ran out of its box and off the screen, and the menu at the bottom was out of sight.

### For the owner to decide
Each of these was seen, and may be as you want it.
- **A camp on one internet connection shares 60 uses of "Forgot your password?" an hour.** After 60 from one IP address, for 60 different email addresses, Cy's first request got "There have been too many attempts. Try again later.", and no mail. The opening mail and each reminder send every invited worker to that form at once, so this could hold up a large camp, and one person on its wifi could keep the form blocked. It's the server library's limit, but rule 13 and README.md don't mention it, and the test of 1,000 workers gives each an IP address of their own.
- **An admin can keep an invited worker from voting, with no mark on the roll.** Cy's invitation had lapsed when a question opened. Once an admin made Cy a manager, "Forgot your password?" sent nothing. Cy was then made a worker again, and the roll showed nothing. Rule 5 only covers closing an account, and README.md only trusts admins with names.
- **A rotation of `2/1` is read as two nights in and one away,** though it often means weeks. From 1 March that gives 21 nights in March, where 14/7 gives 24. The preview says "2 in, 1 away", with no unit, and the import screen never says that a rotation is in nights.
- **A stray comma can turn leave into an extra night.** Under `Email,Leave,Extra nights`, the row `ann@example.com,10/3/2027, 18/3/2027,` has four cells, but it isn't a mistake, since the fourth is empty. 18 March becomes an extra night. It takes a CSV file that was typed by hand.
- **An address with a curly apostrophe,** such as `pat.o’brien@example.com` from autocorrect, is imported and mailed with that spelling. It's a likelier way to get the kind of address in the first review's bug 2.
