# Notes

## Open questions
There are none.

## Rules that must always hold

### Who may see and do what
- A **visitor** can only sign in, or ask for a new password. Nobody joins without an invitation.
- A **worker** sees their own roster, every question that has been opened, its roll, how many have voted, their own ballot, and the result once voting has closed. They vote.
- A **manager** also sees and records every roster, drafts, opens and withdraws questions, names the camp and sets its time zone, and invites, renames and disables workers.
- An **admin** is a manager who also gives out roles, and can change anyone's name, including their own.

### Weights
1. My ballot weighs exactly my rostered nights within the question's dates, including both ends.
2. Weights are fixed when the question opens. No later edit of a roster changes one, and nobody is added to the roll or taken off it.
3. Everyone who has a roster when a question opens is on its roll, unless their account is disabled.
4. Only a manager can change a roster, a draft, a question or the camp's settings. The server itself only closes a question whose closing time has come.
5. If a manager closes my account while voting is open, the roll says so for good.

### Questions
6. Once a question is open, its words, options, dates and closing time never change, and it's never deleted.
7. Voting ends early only if everyone on the roll has voted, or if the question is withdrawn. A question that has ended stays as it ended.

### Ballots
8. I have one ballot on a question, and only if I'm on its roll. It's for one of the question's options.
9. Nobody else can cast, change or remove my ballot, and I can only cast or change it while voting is open.
10. Nobody else is shown my ballot, or whether I've voted. That includes managers.
11. No result shows while voting is open. Nobody sees any totals until voting has closed, and never those of a withdrawn question.
12. Every ballot is counted once, for its own option, in both the weighted result and the head count.

### Accounts
13. If I'm a worker on an open roll, and my account isn't disabled or withdrawn, I can get in and vote with only my own mailbox.
14. Asking for a link never changes anyone's name, role, roster or weight, and never tells a visitor who is listed.
15. Nobody but an admin can change the name that a manager or an admin acts under. This goes by the roles when the change is saved, and covers people who are only invited.

## Other rules
- A night goes by the date of its evening. Someone who flies in on the 1st and out on the 8th has seven nights.
- A flight stays the next one until its day is over.
- A rotation starts on a fly-in date, and repeats its swings from then until the next rotation starts. It gives no nights before that date.
- Extra nights add to the rotation, and leave takes nights away. Where they overlap, leave wins. Nothing counts after a roster's last night.
- A question has 2 to 8 different options, and covers up to 366 nights. Case, spacing and invisible characters don't make two options different, but a look-alike letter from another alphabet does.
- Voting closes at a date and time on the camp's clock, no later than the day of the question's last night. A question can't be opened once that time has passed.
- The server saves a question's closing when its time comes, or as soon as it's running again, and the result shows only after that. So setting the server's clock back never reopens a question, even one that a fast clock closed too soon.
- A question's dates may already have begun when it opens. The nights that have passed count too.
- A question can't be opened unless someone has a night in its dates.
- The option with the most nights wins. A tie is reported as a tie, and the head count doesn't break it.
- A vote is refused if another of the voter's own has been saved since the screen that it came from was drawn, so one that's held up on a phone can't undo a later one. They're told, and can press again. A change of role is refused likewise, if the role is no longer the one that was shown. A held-up change to an account still lands if that was changed and changed back meanwhile.
- Each person needs an email address of their own. An invitation's link lasts a week, and ends sooner if they're disabled. A manager can send a new one from that person's menu.
- An invited worker can also get one from "Forgot your password?", however old the invitation is. It works once, lasts a week, and ends any earlier link.
- For an invited manager or admin, that form only replaces a link that still works, and adds no time. Once it has lapsed, they need an admin's "Send a new link". This goes by their role when they ask.
- The form sends one address at most one mail in ten minutes, unless that mail's link has been used. It sends nothing to someone who is disabled, or whose invitation was withdrawn.
- Everyone on the roll is emailed when a question opens, with their weight and its closing time. Someone who hasn't accepted their invitation is also told how to get in. The roll doesn't show who has accepted.
- Withdrawing a question takes a reason, which everyone sees.
- The roll is visible to everyone, so a weighted total can give a vote away: if one voter has 17 nights, and an option gets one vote and 17 nights, that was them. The ballot warns of this.
- Someone with a roster but no nights in the dates may vote. They add one to the head count, and nothing to the weighted result.
- A manager with a roster, which they may record themselves, is on the roll and votes like anyone else.
- A manager may disable a voter, or withdraw their invitation, which stops them from voting. Their weight and any ballot stay, and each open roll says so, even if the account is enabled again.
- Managers are trusted with rosters and invitations until a question opens, and admins are trusted with names. README.md gives both limits.
- An outage doesn't extend voting, and a closed question never reopens.
