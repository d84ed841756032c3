# Reviews

## 9 January 2027, at fcfb668
This found three bugs. None is in the count of nights, the fixing of weights or the tally.

### What was tried
Most of it was on the built server, with a small mail relay and Chromium. Waits of a day were simulated.
- **Reminders:** 16 presses at once, a worker and a visitor, a kill during a mail outage, and a relay that defers or refuses some addresses, or all of them.
- **Sheets:** quotes, line breaks, formulas, odd dates and addresses, a sheet that's cut short or pasted twice, and importing a download. No real spreadsheet was at hand, so pasted cells were typed out.
- **The page:** double clicks, Back between two ballots, two people on one browser, a roster that changes under an open form or the "Open it" dialog, and a question that closes while it's on screen.
- **The server:** years 1 and 9999, ADMIN_EMAIL set to a worker's address, a data file cut short, wrong passwords from strangers, and 25 hours of asking for links.
- **Size:** 1,000 of the longest rosters, imported, opened and reminded through the page, and 120 questions on a roll of 1,000. Nothing took over a few seconds.

### Bugs

**1. Ditto marks in pasted cells give one worker another's roster, and drop the other.**
- **Input:** paste this under "Import a sheet", with a tab for each `→`. Crew is a column that's ignored, and `"` is a ditto mark.

      Name→Email→Crew→Rotation→Fly-in
      Ed→ed@example.com→A crew→14/7→1/3/2027
      Fi→fi@example.com→"→14/7→1/3/2027
      Gus→gus@example.com→"→7/7→8/3/2027

- **Right answer:** three new people, with Fi on 14/7 from 1 March, or else a mistake that stops the import. NOTES.md has one person to a row, and other columns ignored. The same cells in a CSV file give three people, and a lone ditto mark is refused as a stray quotation mark.
- **What it did:** the preview had two new people, with no mistake or warning. Fi had Gus's roster, "7 in, 7 away from 8 Mar 2027", and Gus was nowhere. Once it was confirmed, a question on 1 to 31 March fixed Fi's weight at 14 and not 24, and Gus had no invitation and no vote. The preview does show Fi's wrong roster, but only a check against the sheet would catch it.

**2. A worker with an accent before the @ is put on the roll, and can't sign in.**
- **Input:** import `Zoë,zoë@example.com,14/7,1/3/2027`, under `Name,Email,Rotation,Fly-in`, and open a question on March. Zoë follows her invitation, sets a password and signs in, in Chromium.
- **Right answer:** she gets in and votes, by rule 13. Or else the import lists her address as a mistake.
- **What it did:** it took the address, mailed her, accepted her password and gave her 24 nights. The sign-in form then refused to send: "A part followed by '@' should not contain the symbol 'ë'." So did "Forgot your password?". The roll has no mark, and an address can't be changed.
- **Likewise** for `al@straße.de`, which is imported and mailed. Typing that to sign in gets "Those details don't match an account."

**3. One kind of mistake doesn't stop an import if it's on a disabled person's row.** This is minor, since the row is skipped.
- **Input:** disable Bo, and preview a sheet of `Email,Leave` in which his cell has 101 dates.
- **Right answer:** a mistake, since NOTES.md says "Any mistake stops it, even on a disabled person's row". For Ann, who isn't disabled, that cell gets "A roster holds up to 100 stretches…".
- **What it did:** the preview was ready to confirm.

### For the owner to decide
Each of these was seen, and may be as you want it.
- **A reminder can reach nobody, while the manager is told that it went.** If the relay answers "552 5.2.2 Mailbox full", or a bare "550 Daily sending limit exceeded", the mail is given up after one try, and not after the three days in NOTES.md. Only the log says so. The line said 2 people, and the next press was refused for 24 hours. A press is also accepted and counted with MAIL_FROM unset, when an invitation is refused with "This site can't send email yet."
- **"Up to" is still an open question,** in NOTES.md. With Bo disabled, and everyone else having voted, a press was accepted and counted as "up to 1", where the ticket asks for a refusal.
- **A worker can get two reminders within minutes.** The 24 hours run from the press. After an outage of 23 hours 44 minutes, the held-up mail went, and the next reminder followed within 16 minutes.
- **The People screen shows managers some who haven't voted,** since anyone marked "Invited" can't have. Rule 10 has no such exception.
- **A manager can leave a worker off a roll with no trace,** by disabling them, opening the question and enabling them again. README.md says so.
- **Totals can give a vote away.** An option with one vote and 14 nights narrowed its voter to two of the 156 on the roll, so a low turnout does this even in a large camp. README.md only warns of small polls.
- **"6 am" and "6am" can be two options of one question,** though NOTES.md says that spacing doesn't make options different.
