# What the Bend Took

A web app for a sheet metal shop, written in Stet. Operators pool measurements of bent test strips, and it turns them into the flat length to cut for the next part.

- **Setups.** A foreman lists each metal, thickness and tooling, in millimeters or inches.
- **Tests.** Operators report a strip's flat length and both legs. Each setup plots its differences, and points out those that are far from its median. A wrong test is excluded, and stays on record.
- **Shifts and fresh starts.** When a setup's newest tests move away from its median, as with a new coil, its lengths come with a warning. A foreman can start it afresh, so that earlier tests stay on record but no longer count.
- **Cut a part.** Enter the legs, and get the cutting length, its range, a drawing and the bend lines. A part can be saved and printed, and its length follows the tests.
- **On other tooling.** Below a part is what it would need on each other setup for the same sheet. Choosing a row switches to that setup, or copies a saved part to it.

NOTES.md has the rules.

## Starting it

    ADMIN_EMAIL=you@example.com ADMIN_PASSWORD='choose a long one' stet run --watch

Open http://127.0.0.1:8081 and sign in with those. You're the foreman, so list a setup, and invite operators under People. `stet run` prints each invitation's link in place of mailing it, and needs Node 22.15 or later. A foreman can appoint others, and any of them can demote or disable the rest. That withdraws each waiting invitation that they were the last to send.

Invitations from before the app recorded their senders have no known sender, so they stay when a foreman goes. Withdraw them under People, or send them again to make them yours. A release from before then won't start while a recorded invitation is waiting.

A release from before fresh starts won't start once one has been made, even if it was undone, so take a backup before you upgrade.

    stet prove --thorough
    stet test --thorough --scripts    # needs Chromium and Python too
    stet build && slow/every_printout.py    # after a change to what's printed

share/ has the arithmetic, src/ the server and site/ the page. Start with share/bends.stet, share/cutting.stet and src/rules.stet.

## What's proved
For every change that the server can make (src/rules.stet):
- Only a foreman excludes another person's test, and never with a blank reason.
- An operator only puts back a test of their own that they excluded themselves.
- Each exclusion or putting back stays on record, with who did it and when.
- A test is saved under the account that reports it, for a setup that's in use. It's never deleted, altered or moved, and a setup's tests are numbered with no gaps.
- Only a foreman lists or changes a setup. None is deleted, and once it has a test, its metal, thickness, unit and tooling are fixed.
- Only a foreman starts a setup afresh, never with a blank reason, and only while it's in use. The start is from one of its tests or the next, and not from where it already starts. Each stays on record, with who made it and when.
- A saved part is never edited, and its setup exists. Only its author or a foreman removes it.
- Only a foreman sets someone else's name.
- Nobody records an invitation as someone else's.

For any request from someone who is signed in (src/strips.stet, src/parts.stet, src/setups.stet, src/starts.stet and src/people.stet):
- A report is accepted just when it's a possible bend, for a setup that's in use and is as the operator saw it. A bend is possible if its legs add up to more than the flat, and each is shorter than it. It's saved as it was entered, under that setup.
- A ruling, which excludes a test or puts it back, is accepted just when it's allowed as above, it changes whether the test is excluded, and the person has seen the earlier rulings. It's recorded as it was given, on that test.
- A foreman's start is accepted just when it's allowed as above, and they've seen all of the setup's tests, rulings and starts. It's recorded as it was given, is then in force, and changes no test, ruling, part or other setup.
- A part is accepted just when its setup gives it a length, and its name can be read, steers no direction and is free. It's saved as it was entered, with that length. Its author or a foreman can always remove it.
- The length and range that the server gives for a part, alone, in the list or as it's saved, are worked out as below, from that part's legs and its own setup's tests.
- The lists leave out no setup, part, test or start. Each setup is sent with its own shift, and with the start that's in force if that's after test 1. The plot is sent all of its setup's tests, and which are excluded. Telling which are before the start is only tested.
- If a foreman's change to a setup is accepted, it saves what they entered, and changes no other setup.
- Once a foreman has been disabled or demoted, no invitation is recorded as theirs. That sending one records it, and that a withdrawn link is refused, are only tested.

For any tests and any legs:
- A test counts if it isn't excluded, and isn't before its setup's latest start. A setup's median and range come from all of its own tests that count, each taken once, and from no others. If none counts, it has neither.
- There's a shift just when the newest three tests that count are each more than 3% above the median, or each more than 3% below. It includes each test before them for as long as that holds. Its count, first test and median are those of its own tests, and that median is more than 3% off too (share/shifts.stet). What it comes to over a part's bends is only tested.
- A test's difference is its two legs minus its flat length. The median is the middle difference, or halfway between the middle two. A minority of wild tests can't drag it outside the rest.
- The cutting length is the sum of the legs, minus the median once for each bend. There is one just when every leg is longer than the median.
- A part's range is the same sum with the highest and the lowest difference, but never goes below zero. Its cutting length is always above zero, and within that range.
- A length's figure is never rounded. It only leaves off zeros from beyond the unit's usual decimals.
- Each bend line is at the middle of its bend, rounded as NOTES.md says. The lines are in order, apart, and inside the flat (site/src/geometry.stet).
- The setups for "On other tooling" are all the others in use with the same metal and thickness, each once (site/src/alternatives.stet). Their order is only tested.
- Each row of that list gives the part's length and range on the row's own setup. It has none just when no test counts there, the legs are in the other unit, or a leg is too short, and the reason that it gives is true.
- A drawing's labels are clear of each other, going by an estimate of their sizes, and one is only left out if another is in its way (site/src/labels.stet). That they're clear in a real browser is only tested, in Chromium (src/drawings.tests).

Where the proofs stop:
- They take Stet's store, its sign-in and its passing of requests and replies at their word, and only cover calls that don't panic.
- They end at the server's reply, and at the functions that the page calls. The page works out the length on a part's sheet again, and those on other tooling, with the proved functions. That it passes the right setup and legs, and shows the answer, is only tested.
- What a person "has seen" is what their request says. That the page sends what it has really shown is only tested.
- They don't say which names or thicknesses count as the same, or which characters are invisible or steer direction. So it's only tested that "mild STEEL" matches "Mild steel" and "Stainless" doesn't, and that 0.125 in matches 3.175 mm and not 0.125 mm.
- They say which account made a test, ruling, start or part. The name that's shown for it is only tested.
- The rules about changes say nothing of rows that another release saved.

## What's checked at run time
- Every change is checked again against the rules in src/rules.stet. Three of those aren't proved. One is that a new name has something in it to read, and another that it has no invisible character that steers the direction of text. The third is that each recorded invitation's sender is a working foreman, and that its record stays until it's accepted or withdrawn.
- The store refuses a second setup in use with the same metal, thickness and tooling, and a second part with the same name.
- A new release won't start on saved rows in which a part has no setup, or the tests' numbers have a gap. Nor will it if two parts, or two setups in use, count as the same by its way of comparing names. Its log says which, so remove or retire one in the release that saved them.

## What's only tested
- All that the page shows, including the plot, the drawings, the units, the tables' searches and when each warning appears. The same goes for the names, notes and reasons that the server sends with a test.
- That a new part's legs last through a reload, with their unit, and get no length on a setup in the other unit. src/leg_units.tests compares that with a model.
- The figures in the form for starting afresh, which the page works out, and that its Confirm waits for them.
- That data from before fresh starts still opens, and that a shop whose names steer direction still works. test/earlier_shop.py opens shops that such releases saved.
- That the list of other tooling leaves the part's own length alone, fits a phone and isn't printed, and what choosing a row does (src/other_tooling.tests). test/printing_contents.py compares a part's PDF with and without 200 rows.
- That a shape asks before it erases a length.
- That a printed part has its setup, length, range, start, bend lines and warnings, and fits across the paper. Scenes such as src/printing.tests read it with Chromium's print styles, which don't split it into sheets. No test sees its colors.
- That each sheet ends with the part's name and the time of printing, and has more than that. test/printing_paper_sizes.py reads those from Chromium's PDFs, on A4, Letter and 50 other heights of paper. No other browser has been tried. One without CSS's `box-decoration-break` prints the foot once, at the end.
- That the answer is whole on one sheet, that each drawing is with its heading, and that a foot covers no text. test/printing_part_sizes.py prints parts of every size on A4 and Letter, upright and sideways. It tells where a drawing is by its labels.
- That scrolling and earlier printouts make no difference to the paper, and that printing leaves the screen where it was. test/printing_again.py prints many times from one tab. Its Chromium has no dialog for printing, so the script stands in for that. site/src/printout.css works round a fault of Chromium's here, so run the script with each new Chromium that the shop uses.
- That a printout in an outage says that it may be out of date, whatever was pressed, until the figures are current (src/outages.tests). If the outage's notice was dismissed, the warning goes when a call that's sent just after the screen's own is answered, which could be a moment before them.
- That a save that works shows no notice of lost typing, and that a name which is lost gets one (src/lost_typing.tests).
- That pointing, clicking or tapping at a mark gives its own test. test/plot_marks.py finds the marks in pictures from Chromium.
- That a foreman's valid changes to setups and accounts are accepted.
- That visitors see and change nothing, and that operators see no email addresses. Everything else is shared by the whole shop, so no table is `Private`.
- That no two people have one name, and that a name which steers direction is refused with its reason. Letters that only look alike, such as a Latin "o" and a Cyrillic "о", still make different names, so someone who means to can take a name that looks like a colleague's. A name that was saved before it would have been refused also shows as it did.
- Which invitations' links work, as their senders come and go. src/invitations.tests compares that with a model.
- Stale screens, simultaneous calls, lost replies, crashes and restarts. test/large_shop.py gives the built server 5,000 tests, and compares its medians with Python's. src/starts.tests compares medians and shifts with a model, through reports, rulings and starts.

## Stet's parts
The page uses the starter's look, data_table, dialog, menus, combobox, toasts, tooltips, avatar and icons. Stet has no charts, so the plot and the drawings are our own SVG. Setups are chosen with `menus.Select` and not the combobox's `SearchableSelect`, whose one line would cut off the tooling. Toolings are sorted by site/src/tooling_order.stet, which only uses text_order for their words, since that doesn't read decimals or fractions.

## Putting it online
Stet's pages are experimental.

For a hosting service, run `stet release --verify --target x86_64-linux-gnu` and then `stet deploy docker`, which adds a Dockerfile and out/backup. Ship everything in out/, and give it these settings. `stet doc DEPLOY BACKUPS` has the rest.
- HOST=0.0.0.0 serves other machines, and PORT is 8080 by default. HOSTS lists the names that people call it by, separated by commas, such as notes.example.com or a router's nas.lan or nas.fritz.box. The server refuses any other, apart from an address or a local name such as localhost.
- STET_BEHIND_PROXY=https says that a proxy in front of it handles TLS. With no proxy, as on a local network, set it to `none`. Passwords and cookies then travel unencrypted.
- DATA is the folder that it saves in, which has to be on a disk that lasts. After the first start, set DATA_THERE=1, so that it won't start empty if that disk is missing. Back it up with `out/backup --from FOLDER --to NEW_FOLDER`, and never with cp.
- ADMIN_EMAIL and ADMIN_PASSWORD add the first foreman. Use an address that's yours, since its mail can reset the password. If no foreman can sign in, a new address adds another.
- SMTP is the mail relay's HOST:PORT, and SMTP_LOGIN is user:password@HOST if it needs a login. MAIL_FROM is the sender's address, and SITE_URL is where a mail's links lead. Nobody can be invited without these.
