# What the Bend Took

This is a web app that tells a sheet metal shop how long to cut a flat sheet, so that a part comes out the right size once it's bent. It's written in Stet.

A bent sheet's outside legs add up to more than its flat length. The difference is what the bend took, and it depends on the *setup*, which is a metal, a thickness and a tooling. A foreman lists the shop's setups. Operators bend test strips to a right angle, and report what they measure. To get a new part's cutting length, the app adds up its legs and takes off the setup's median difference once for each bend.

## Your first cutting length
You need Stet, and Node 22.15 or later. Start the server from this folder:

    ADMIN_EMAIL=you@example.com ADMIN_PASSWORD='choose a long one' stet run --watch

1. Open http://127.0.0.1:8081, and sign in with that address and password. You're the foreman.
2. Press **List a setup**. Enter `Mild steel` as the metal, `1.5` as the thickness and `V12 die` as the tooling. Leave the unit as millimeters, and press **Save setup**.
3. Suppose that you've cut five strips, bent each to a right angle, and measured both of its legs on the outside. Under "Report a test strip", enter each row's three measurements, and press **Report test**. The app works out the last column.

   | Flat | Leg A | Leg B | The bend took |
   |-|-|-|-|
   | 100 | 51.30 | 51.32 | 2.62 mm |
   | 100 | 51.35 | 51.35 | 2.70 mm |
   | 100 | 51.28 | 51.30 | 2.58 mm |
   | 100 | 51.32 | 51.33 | 2.65 mm |
   | 100 | 51.34 | 51.32 | 2.66 mm |

   The page plots the five tests. Their median is 2.65 mm, and their range is 2.58 – 2.70 mm.
4. Press **Get a cutting length**, choose **Channel**, and enter legs of `20`, `100` and `30`.

The page says to cut the flat to **144.70 mm**, which is 20 + 100 + 30, less 2.65 for each of the two bends. It also says that past bends suggest **144.60 – 144.84 mm**. That's what the length would be if both bends took as much, or as little, as any test has. Below the answer are a drawing of the part and its bend lines.

## What else you can do
- **Save and print a part.** Give it a name, and press Save part. Its length then follows its setup's tests as they come and go.
- **Exclude a wrong test.** The plot points out any that's far from the median. An excluded test stays on record, and can be put back.
- **Start a setup afresh.** When its newest tests move away from its median, as with a new coil, its lengths come with a warning of that *shift*. A foreman can then start it from a later test, so that the earlier ones no longer count.
- **Compare other tooling.** Below a part is what it would need on each other setup for the same sheet. Choosing a row switches to that setup, or copies a saved part to it.
- **Invite the shop.** A foreman invites people under People, and `stet run` prints each invitation's link in place of mailing it. A foreman can appoint others, and any of them can demote or disable the rest.

NOTES.md has the rules in detail.

## What's proved, and what's only tested
What's proved holds for every input. What's checked at run time is refused when it would be broken. What's only tested has been tried on examples.

The proofs have some limits that apply throughout:
- They end at the server's reply, and at the functions that the page calls. All that the page shows is only tested, including the plot, the drawings, the units, the tables' searches and when each warning appears.
- They take Stet's store, its sign-in and its passing of requests and replies at their word, and only cover calls that don't panic.
- Those about requests are for someone who is signed in. Those about changes (src/rules.stet) cover every change that the server can make, and are checked again at run time, but they say nothing of rows that another release saved.

### The cutting length is right
These are proved:
- A test's difference is its two legs minus its flat length. It counts if it isn't excluded, and isn't before its setup's latest start.
- A setup's median and range come from all of its own tests that count, each taken once, and from no others. If none counts, it has neither. The median is the middle difference, or halfway between the middle two, and a minority of wild tests can't drag it outside the rest.
- The cutting length is the sum of the legs, minus the median once for each bend. There is one just when every leg is longer than the median.
- A part's range is the same sum with the highest and the lowest difference, but never goes below zero. Its cutting length is always above zero, and within that range.
- A length's figure is never rounded. It only leaves off zeros from beyond the unit's usual decimals.
- The length and range that the server gives for a part, alone, in the list or as it's saved, come from that part's legs and its own setup's tests.
- The page works out lengths again in the same way (site/src/outcomes.stet). It gets none just when no test counts, the legs are in the other unit, or a leg is blank or too short, and the reason that it gets is true.
- The setups under "On other tooling" are all the others in use with the same metal and thickness, each once. Each row's length and range are for the row's own setup.
- Each bend line is at the middle of its bend, rounded as NOTES.md says. The lines are in order, apart, and inside the flat.
- A drawing's labels are clear of each other, going by an estimate of their sizes, and one is only left out if another is in its way.

These are only tested:
- The page passes the right setup, legs and unit to the proved functions, and shows their answer.
- A new part's legs last through a reload, with their unit, and get no length on a setup in the other unit. src/leg_units.tests compares that with a model.
- The list of other tooling is in order, leaves the part's own length alone and fits a phone, and choosing a row does what it should.
- A drawing's labels are clear of each other in a real browser, on screen and on paper. Only Chromium has been tried.

### The record of tests can be trusted
These are proved:
- A report is accepted just when it's a possible bend, for a setup that's in use and is as the operator saw it. A bend is possible if its legs add up to more than the flat, and each is shorter than it.
- A test is saved as it was entered, under that setup and the account that reports it. It's never deleted, altered or moved, and a setup's tests are numbered with no gaps.
- Only a foreman excludes another person's test, and never with a blank reason. An operator only puts back a test of their own that they excluded themselves.
- A ruling, which excludes a test or puts it back, is accepted just when it's allowed in that way, it changes whether the test is excluded, and the person has seen the earlier rulings. It stays on that test's record as it was given, with who made it and when.
- Only a foreman lists or changes a setup. None is deleted, and once it has a test, its metal, thickness, unit and tooling are fixed. A change that's accepted saves what they entered, and changes no other setup.
- The lists leave out no setup, part, test or start. The plot is sent all of its setup's tests, and which are excluded.

These are only tested:
- What a person "has seen" is what their request says. That the page sends what it has really shown is only tested.
- The proofs say which account made a test, ruling, start or part. The name that's shown for it is only tested, and so are the notes and reasons that the server sends with a test.
- A foreman's valid changes to setups are accepted.
- Pointing, clicking or tapping at a mark on the plot gives its own test. test/plot_marks.py finds the marks in pictures from Chromium.

### A new coil is noticed, and a fresh start is safe
These are proved:
- There's a shift just when the newest three tests that count are each more than 3% above the median, or each more than 3% below. It includes each test before them for as long as that holds. Its count, first test and median are those of its own tests, and that median is more than 3% off too.
- Only a foreman starts a setup afresh, never with a blank reason, and only while it's in use. The start is from one of its tests or the next, and not from where it already starts.
- A start is accepted just when it's allowed in that way, and the foreman has seen all of the setup's tests, rulings and starts. It's then in force, and changes no test, ruling, part or other setup. It stays on record as it was given, with who made it and when.
- Each setup is sent with its own shift, and with the start that's in force if that's after test 1.

These are only tested:
- The warning says what a shift comes to over a part's bends.
- The plot and the table tell which tests are before the start.
- The form for starting afresh shows the right figures, and its Confirm waits for them.
- src/starts.tests also compares medians and shifts with a model, through reports, rulings and starts.

### Saved work isn't lost
These are proved:
- A part is accepted just when its setup gives it a length, and its name can be read, steers no direction and is free. It's saved as it was entered, with that length.
- A saved part is never edited, and its setup exists. Its author or a foreman can always remove it, and nobody else can.

These are only tested:
- Stale screens, simultaneous calls, lost replies, crashes and restarts do no harm. test/large_shop.py gives the built server 5,000 tests, and compares its medians with Python's.
- Data from before fresh starts still opens, and a shop whose names steer direction still works. test/earlier_shop.py opens shops that such releases saved.
- A shape asks before it erases a length.
- A save that works shows no notice of lost typing, and a part's name that is lost gets one.

### A printout can be cut from
All of this is only tested, and only in Chromium. No test sees a printout's colors.
- A printed part has its setup, length, range, start, bend lines and warnings, and fits across the paper. Scenes such as src/printing.tests read it with the print styles, which don't split it into sheets.
- The list of other tooling isn't printed. test/printing_contents.py compares a part's PDF with and without 200 rows.
- Each sheet ends with the part's name and the time of printing, and has more than that. The answer is whole on one sheet, each drawing is with its heading, and a foot covers no text. test/printing_part_sizes.py reads those from PDFs of parts of every size on A4 and Letter, upright and sideways, and test/printing_paper_sizes.py tries over 50 other heights of paper. They tell where a drawing is by its labels.
- Scrolling and earlier printouts make no difference to the paper, and printing leaves the screen where it was. test/printing_again.py prints many times from one tab. Its Chromium has no dialog for printing, so the script stands in for that.
- A printout in an outage says that it may be out of date, whatever was pressed, until the figures are current (src/outages.tests).

Printouts have these limits:
- An unsaved part's warnings, such as a shift, can fall on the sheet after its length, since Cut a part prints its fields first.
- Keeping the answer and the drawings whole can take one more sheet.
- If an outage's notice was dismissed, the warning goes when a call that's sent just after the screen's own is answered, which could be a moment before them.
- A browser without CSS's `box-decoration-break` prints the foot once, at the end.
- site/src/printout.css works round a fault of Chromium's in printing the foot, so run test/printing_again.py with each new Chromium that the shop uses.

### Only the shop gets in, and names can be told apart
These are proved:
- Only a foreman sets someone else's name, and nobody records an invitation as someone else's.
- Once a foreman has been disabled or demoted, no invitation is recorded as theirs.

These are checked at run time:
- A new name has something in it to read, and has no invisible character that steers the direction of text.
- The store refuses a second setup in use with the same metal, thickness and tooling, and a second part with the same name.
- Each recorded invitation's sender is a working foreman, and its record stays until it's accepted or withdrawn.

These are only tested:
- Visitors see and change nothing, nobody joins uninvited, and operators see no email addresses. Everything else is shared by the whole shop, so no table is `Private`.
- A foreman's valid changes to accounts are accepted.
- Sending an invitation records it, and a withdrawn link is refused. src/invitations.tests compares which links work with a model, as their senders come and go.
- The proofs don't say which names or thicknesses count as the same, or which characters are invisible or steer direction. So it's only tested that "mild STEEL" matches "Mild steel" and "Stainless" doesn't, and that 0.125 in matches 3.175 mm and not 0.125 mm.
- No two people have one name, and a name that steers direction is refused with its reason. One that was saved before it would have been refused shows as it did.

Letters that only look alike, such as a Latin "o" and a Cyrillic "о", still make different names. So someone who means to can take a name that looks like a colleague's.

## Changing the code
share/ has the arithmetic, src/ the server and site/ the page. Read AGENTS.md, and then start with share/bends.stet, share/cutting.stet and src/rules.stet. These commands check a change:

    stet prove --thorough
    stet test --thorough --scripts    # needs Chromium and Python too
    stet build && slow/every_printout.py    # after a change to what's printed

### Stet's parts
The page uses the starter's look, data_table, dialog, menus, combobox, toasts, tooltips, avatar and icons. Stet has no charts, so the plot and the drawings are our own SVG. Setups are chosen with `menus.Select` and not the combobox's `SearchableSelect`, whose one line would cut off the tooling. Toolings are sorted by site/src/tooling_order.stet, which only uses text_order for their words, since that doesn't read decimals or fractions.

## Putting it online
Stet's pages are experimental.

For a hosting service, run `stet release --verify --target x86_64-linux-gnu` and then `stet deploy docker`, which adds a Dockerfile and out/backup. Ship everything in out/, and give it these settings. `stet doc DEPLOY BACKUPS` has the rest.
- HOST=0.0.0.0 serves other machines, and PORT is 8080 by default. HOSTS lists the names that people call it by, separated by commas, such as notes.example.com or a router's nas.lan or nas.fritz.box. The server refuses any other, apart from an address or a local name such as localhost.
- STET_BEHIND_PROXY=https says that a proxy in front of it handles TLS. With no proxy, as on a local network, set it to `none`. Passwords and cookies then travel unencrypted.
- DATA is the folder that it saves in, which has to be on a disk that lasts. After the first start, set DATA_THERE=1, so that it won't start empty if that disk is missing. Back it up with `out/backup --from FOLDER --to NEW_FOLDER`, and never with cp.
- ADMIN_EMAIL and ADMIN_PASSWORD add the first foreman. Use an address that's yours, since its mail can reset the password. If no foreman can sign in, a new address adds another.
- SMTP is the mail relay's HOST:PORT, and SMTP_LOGIN is user:password@HOST if it needs a login. MAIL_FROM is the sender's address, and SITE_URL is where a mail's links lead. Nobody can be invited without these.

## Upgrading
Take a backup before you upgrade, since you may not be able to go back.
- A new release won't start on saved rows in which a part has no setup, or the tests' numbers have a gap. Nor will it if two parts, or two setups in use, count as the same by its way of comparing names. Its log says which, so remove or retire one in the release that saved them.
- Invitations from before the app recorded their senders have no known sender, so they stay when a foreman goes. Withdraw them under People, or send them again to make them yours. A release from before then won't start while a recorded invitation is waiting.
- A release from before fresh starts won't start once one has been made, even if it was undone.
