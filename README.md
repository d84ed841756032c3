# Nights in Camp Count

A poll for a fly-in, fly-out mining camp. The manager records each worker's roster, and posts questions that cover a stretch of dates. Each ballot weighs as many nights as its voter is rostered in camp during those dates, and the weights are fixed when the question opens. When voting closes, the weighted result is shown beside the plain head count. NOTES.md has the rules, and the questions that the brief left open.

## Starting it
    ADMIN_EMAIL=you@example.com ADMIN_PASSWORD=choose-a-password stet run --watch

Open http://127.0.0.1:8081 and sign in. Then:
1. Under **People**, invite the workers and any other managers, and set the camp's name and time zone. `stet run` prints each email in place of sending it.
2. Under **Rosters**, record each rotation, with any leave or extra nights.
3. Under **Questions**, write one, check its weights and open it. The result shows at its closing time, or you can count it as soon as everyone has voted.

The server also starts with no settings, but nobody can sign in until it's given an admin. Admins can demote or disable each other.

To check it, run `stet prove` and `stet test --scripts`. The tests and `--watch` need Node 22.15 or later, and one script needs Python 3.9.

## What's proved
These hold for every input, given that Stet's store and its calendar work as documented.
- **The count of nights** is the number of dates from the first to the last, including both, on which the roster has the worker in camp. share/roster_spec.stet says what that means.
- **Each saved weight is that count,** from the voter's roster at opening. Everyone who has a roster then is on the roll, unless they're disabled, and no mutation changes a roll afterward.
- **An opened question** is never reworded, extended or deleted. It can only be withdrawn or counted early while it's open, and only counted early if it has as many ballots as voters.
- **A ballot** is only saved by its own voter, who is on the roll, while voting is open, and for one of the options. It's never removed. The check that decides accepts every such ballot, though that it's then saved is only tested.
- **Only a manager** changes a roster, a draft, a question, someone else's name or the camp's settings.
- **A roll's note that a voter was shut out** is never changed or removed. That it's written is only tested.
- **The function that gives totals** does so just when voting has closed and the question wasn't withdrawn, and its head count adds up to the number of ballots. Each ballot takes its weight from the roll, the tally gives each option the nights and heads of the votes that it's handed, and the leaders are the options with the highest score above 0. That these steps are joined up correctly is only tested.

The compiler also checks that only three functions can look inside a ballot: for its own voter, for the totals, and for the rules.

## What's only tested
- **Secrecy.** Scenes are played twice, with a different ballot or roster, and what everyone else is sent has to be the same.
- **The page:** its figures, calendars, bars and messages.
- Turning a closing time in the camp's zone into an instant, the emails, and accounts.
- Lost replies, people acting at once, crashes and restarts.
- A camp of 1,000 workers, through the built server, with weights that are worked out separately in Python.

Ballots aren't anonymous to whoever runs the server: its data says how each person voted, and its log says when. In a small poll the totals can give a vote away too, as NOTES.md explains.

## Finding your way
- share/ has what the server and the page both use: rosters, the wording of a question, and the tally.
- src/ is the server. Start with state.stet and rules.stet for what's saved, and access.stet for who may see it.
- site/src/ is the page, with a file for each screen.

The page uses Stet's look, data_table, dialog, toasts, menus, combobox, relative_time, avatar and icons. It leaves out tabs, since a ballot, its weight and the roll are meant to be read together, and tooltips, which a phone can't show. This copy of Stet has no parts for charts or calendars, so those are drawn by hand.

## Putting it online
Stet's pages are experimental.

For a hosting service, run `stet release --verify --target x86_64-linux-gnu` and then `stet deploy docker`, which adds a Dockerfile and out/backup. Ship everything in out/, and give it these settings. `stet doc DEPLOY BACKUPS` has the rest.
- HOST=0.0.0.0 serves other machines, and PORT is 8080 by default. HOSTS lists the names that people call it by, separated by commas, such as notes.example.com or a router's nas.lan or nas.fritz.box. The server refuses any other, apart from an address or a local name such as localhost.
- STET_BEHIND_PROXY=https says that a proxy in front of it handles TLS. With no proxy, as on a local network, set it to `none`. Passwords and cookies then travel unencrypted.
- DATA is the folder that it saves in, which has to be on a disk that lasts. After the first start, set DATA_THERE=1, so that it won't start empty if that disk is missing. Back it up with `out/backup --from FOLDER --to NEW_FOLDER`, and never with cp.
- ADMIN_EMAIL and ADMIN_PASSWORD add an admin. Use an address that's yours, since its mail can reset the password. If no admin can sign in, a new address adds another.
- SMTP is the mail relay's HOST:PORT, and SMTP_LOGIN is user:password@HOST if it needs a login. MAIL_FROM is the sender's address, and SITE_URL is where a mail's links lead.
