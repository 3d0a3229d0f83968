# Patent Families With Gaps

A client asks a patent clerk which inventions are granted in one country, pending in another and missing from a third. This page answers that. It groups filings into **families** by their links to earlier applications, finds the families that meet a search, and writes them up on a sheet for each client.

It runs in the browser with no server, and your records never leave the browser. It's written in Stet, whose pages are experimental, and it has been tried only in Chromium.

## From a search to a client's sheet

Run `stet run --watch`, which needs Node 22.15 or later, and open the address that it prints. The page starts with a sample of 168 made-up filings. Your own records go in a **docket,** which is a CSV file like this one:

```csv
Number,Title,Client,Kind,Status,Filed,Earlier,Deadlines
"US 17/204,118",Folding sail,Acme,,granted,2021-03-17,,Maintenance fee @ 2030-09-01
EP 22100200.1,Folding sail,Acme,,pending,2022-03-10,"US 17/204,118",Reply to examiner
"US 17/300,001",Lifting keel,Acme,,granted,2021-06-01,,Maintenance fee @ 2031-01-15
EP 22100300.5,Lifting keel,Acme,,pending,2022-05-20,"US 17/300,001",Renewal fee @ 2030-05-31
JP 2022-081234,Lifting keel,Acme,,pending,2022-05-20,"US 17/300,001",Reply @ 2030-02-01
```

Each row is a filing. Its number begins with its country's code or PCT, and its status is granted, pending, expired, abandoned or refused. Earlier has the numbers that it links to, and Deadlines has its open actions. Both take several, with semicolons between them.

1. Save those lines as docket.csv. Under **Records,** press **Open a CSV file** and choose it.
2. Go to the **Finder.** It starts with three conditions: Some granted in the US, Some pending in Europe, and None in Japan. You can change those, and narrow by client, deadline or gap. Each result has a mark for every filing and a box for each gap. Folding sail matches, and Lifting keel is "One condition away", since it was filed in Japan.
3. Click **Folding sail** to see its tree, with the filings that met the search in yellow. Press **Add to the client list,** which is the same as ticking it in the finder.
4. Go to the **Client list,** where Acme now has a sheet to copy, download or print. On March 1, 2027, **Copy as text** gives this. On another day, the first date and the count of days differ.

```text
Patent families for Acme, as of 2027-03-01

Gaps
   Invention | Country | Outlook | Filing | Open until
   Folding sail | Japan | No route on record

1. Folding sail (2 filings)
   Granted in the US: US 17/204,118 (granted).
   Pending in Europe: EP 22100200.1 (pending).
   Missing from Japan: No filing on record in Japan.
   Gap in Japan: No route on record.
   Maintenance fee for US 17/204,118: 2030-09-01 (in 1,280 days)
   Deadline missing for EP 22100200.1
```

## Before you rely on it

**The treaty lists haven't been checked against the official ones.** There are two, in site/src/rules/countries.stet. The list of states outside the PCT has only the larger ones, so a gap in Ethiopia or Nepal, for example, may be called Open wrongly. Regional patents other than the European, such as the Eurasian, give no caution and cover no gap.

**Take care with what goes in a docket:**

- **Only application numbers will do.** A patent's or a publication's number can be taken for an unrelated application's, as “US 10,123,456” is for “US 10/123,456”, and join two families.
- **A slip in a number can split a family,** and show a false gap. The page doesn't catch dropped zeros (“JP 2020-1234” for “JP 2020-001234”), a check digit with no full stop, or “WO US2019/026513” for “PCT/US2019/026513”. It takes “No. 62/810,909” to be Norwegian.
- **A date inside an action isn't a deadline.** “Reply 20 Jan 2027, Fee @ 2027-09-01” is one deadline, in September, and isn't flagged. Give each its own @, with semicolons between them.
- **One national phase date counts for every country** that the PCT reaches. A date that's meant for Europe's 31 months also makes the US Open until then.
- **A provisional with no row can hide a closing gap.** A link to it makes its country "May be covered", so a search for closing gaps misses the family.

**Check what you send.** A link that's cut off between its parts runs a different search, so read its heading. The sample's sheets and copied text say that the filings are made up, but its CSV doesn't. A printout of the finder itself can lose its last columns.

## Rules that must always hold

1. Filings that any chain of links joins, in either direction, are one family, and no others are. Each filing is counted once.
2. A condition's country and status are met by the same filing.
3. Deadlines come only from the records, and missing ones are flagged. No date is ever worked out.
4. A gap is Open only by the recorded date, not yet past, of a route into that country.
5. A gap with a route, dated or not, is never "No route on record".
6. With Gaps at Any, outlooks have no say in which families are found.
7. With Ignore spent applications off, a spent application counts like any other filing.
8. A client is never told that a country has no filing on record when it has a spent one. That application is named, as spent.
9. A ticked family stays on the list until the clerk removes it, or is told that it's gone.
10. No sheet shows another client's filing unless the clerk included that very filing there.
11. A sheet that has a family has all of it.
12. A printed sheet has every filing and deadline that it has on screen.

## The other rules

### Dockets

- Opening a docket, or going back to the sample, discards the page's copy of your last one, with no Undo. Your own counts its deadlines from today, and the sample from January 8, 2027.
- A number is known by its digits and Latin letters, so “JP 特願2024-1” is “JP 2024-1”. A PCT number's year may have two digits (78 to 99 are 1978 to 1999), and its serial five, so “PCT/US19/26513” is “PCT/US2019/026513”. Records finds a filing by any such spelling.
- EP and WO count as countries, and a European grant isn't a German one. UK is read as GB, and a code that's no country's, such as EU, is refused.
- If a filing has several rows, the last gives its details, so **the newest row goes last.** A blank cell erases nothing, and the links and deadlines of all are kept.
- An application that's linked to but has no row joins a family and is drawn, but isn't counted or searched.
- Names that differ only in capitals, spacing, full stops or commas are one client, in a docket or a link, and are spelled as in the first row. Any other difference makes two, even a missing space, as in “Co.,Ltd” and “Co., Ltd”.

One bad row refuses a whole docket. That includes two links or deadlines with a comma between them, wherever the page can tell. These refuse it too, and the clerk is told of the first that applies:

1. Two numbers are the same but for non-Latin letters that disagree, as “JP 特願2024-1” and “JP 実願2024-1” are. A Latin letter has to tell them apart.
2. A link has no row but nearly names another number, as when a note follows it or its check digit is left off.
3. Two numbers, in rows or links, differ only by a note in round brackets, a closing kind code (A or B with one digit) or a check digit after a full stop. Both are named.
4. Two rows of one filing have different Filed dates.

### Searches

- **Some** means that a filing in a ticked country has a ticked status, and **None** that no filing there has. **All** means that every filing there has, and that each of those countries has a filing.
- Ticking no countries means any country, and likewise for statuses. A condition with nothing ticked is ignored. Any country can be added by its code.
- "Missing from" a country means that not even an abandoned filing is on record there. To find where nothing is alive, tick None with Granted and Pending.
- A search for one client finds the families in which that client has a filing.
- Any filing can meet the deadline filter for its family. A window has both today and its last day in it, and Overdue is a choice of its own. The finder shows the earliest deadline that was asked for, or else the earliest of all.
- A deadline is **missing** if a granted or pending filing has none, or if an action has no date. A past one still counts, and stays overdue until the docket drops it, whatever the filing's status.
- **One condition away** has the families that fail just one of several conditions, and meet the rest of the search.
- **Can't be ruled out** has those that are in doubt on deadlines, gaps or both, and meet the rest. It says which. A family is in doubt on deadlines if none fits and one is missing.
- A filing is highlighted if it meets the deadline filter, or fits a Some or an All that its family meets. So is a route or a live European filing for a gap that meets a Gaps choice other than Any.
- The search is in the address, so it can be bookmarked. A link whose conditions, deadline choice, Gaps choice or switch are damaged is refused.

### Gaps

A **gap** is a country that a None names, and in which the family has no filing that counts. A **route** is a way in which the client may still file there:

| Route | Reaches | Dated by deadlines whose action contains |
|-|-|-|
| A pending PCT application | where the PCT does | "national phase" or "national stage" |
| A priority right | everywhere | "priority year" |

A filing of any status has a priority right if it has such a deadline, or if it links to no other application and its Filed date is at most 366 days ago or still to come. A route's date is the earliest that's recorded, even if it's past, and it may have none. **Only those words are understood,** in capitals or not, and wherever they stand. So "30-month deadline" dates no route, but "International phase" does.

A gap's **outlook** is the first of these that applies:

1. **May be covered:** a live European filing reaches the country, or the family links to an application there that has no row.
2. **Open:** a route's date is today or later. The earliest such date is the gap's.
3. **Check:** a route's date is missing or past, or the family links to a PCT or European application that has no row and would reach the country.
4. **No route on record.**

A family's page and its sheet give every reason for an outlook. They also give a None a **caution** if a pending PCT application, a live European one or an application with no row may fill it.

The **Gaps** choice asks for an outlook, or for an Open gap that's closing within 30, 60, 90 or 180 days, both ends included. One gap that meets it is enough, and the finder still counts all the gaps of the matches. Under Open or Closing, a family with no such gap but a Check one is in doubt. While no None names a country, the choice stays in the form and the address, but is no part of the search.

### Spent applications

Provisionals and PCT applications are meant to expire. A filing is **spent** when it's expired, another filing links to it, and either it's a PCT application or its Kind begins with "provisional", in capitals or not. **No other Kind is understood,** so "US provisional" isn't one.

The switch **Ignore spent applications** is off at first, and an example or Clear all turns it off. It's part of the search even with no conditions. While it's on:

- A spent application neither meets nor spoils a condition, and doesn't stop its country from being a gap. A family that has only spent ones meets no All.
- Its links, client, deadlines and priority right still count. So it can be highlighted as a route or for a deadline.
- The finder fades its mark. The answers to conditions and to the Gaps choice say that they ignore spent applications, and a condition or a gap names those in its countries, in exports and a sheet's table too. If one is a route, the gap says that it doesn't count as a filing there, and not that it's ignored.

### The client list

- A tick belongs to its **question,** which is the whole search but for the client. So a family is listed once, with the answers and gaps of each of its ticks. Its entry has its overdue, next and missing deadlines, and any that a question asked about.
- A listed family goes to the sheet of each client that has a filing in it. A sheet opens with a table of its gaps, each once: Open ones, soonest first, then Check, May be covered and No route on record. Ties keep the sheet's order, and then the finder's order of countries. The table is printed and copied too, and the CSV's last column has each family's gaps.
- **Remove** and **Empty this sheet** affect that sheet alone, held-back families included. Their message names the client, and offers Undo for about ten seconds.
- A family stays ticked while any sheet has it or holds it back. A new tick, under any question, starts it over on every sheet. "Add all" leaves alone a family that's already ticked under that question.
- A double click on anything that removes acts once. That includes a family's tick, but not a checkbox in the search form.
- The notices that are described below are never printed or exported.

**Shared families.** One mistyped link can put a client's unpublished application in another's family. So a family with several clients is **held back** from each one's sheet, and a notice names it, the other clients and their filings.

- **Include** puts the family on that sheet alone, and covers only the filings that the notice named. It lapses for good if the family gains a further filing of another client's, or if an included one passes to yet another client.
- "No client" isn't a client, so a blank Client never holds a family back or lapses an inclusion. The sheet headed "No client" does hold back a family that has a client.

**When another docket is opened,** a tick lists every family that holds any filing that its family had when it was ticked.

- After a split, each part is listed, and can be removed alone. Earlier removals stand. If parts join again, the family is on each sheet that any of them would put it on.
- A filing that's out of the docket stays ticked, until the rest of its family has been removed.
- A notice names a family, or a listed part of one, that has no filing left, or that's left only with clients whose sheets it was removed from. That includes the sample's. The notice stays until the family is back, or until **Dismiss,** which forgets the tick and has no Undo.

### Paper and small screens

On Letter and A4, a sheet or a family's page prints each tree whole, however it was zoomed, with its numbers in 5 points or more. A tree that's over 5 cards wide or 13 tall, or has a number too long for its card, is printed as a list with the same links, statuses, dates and highlights.

On a phone, a tree starts at full size on its first highlighted filing, and Show all fits it in. If the finder's countries don't fit, they scroll sideways between the invention and its deadline.

### Old links, ticks and dockets

- A link or a tick with no Gaps choice means Any, and one with no switch means off.
- A tick that was saved with only one filing goes by that filing.
- An inclusion that was saved without its filings has lapsed.
- If the saved list can't be read, its screen says so, and the next tick starts a new one.
- A saved docket that's now refused gives way to the sample, with a warning. Opening its file again says why.

## What's proved, and what's only tested

Stet proves the following for every input, by the claims in site/src/rules. The proofs begin once a docket has been read into rows, and take its numbers and the treaty lists as given. They stop short of the wording, the screens and the exports, and don't show that the page always finishes without an error.

- **Families.** Rule 1 is proved, and so are the merging of a filing's rows and which applications have no row. A docket never opens with two Filed dates for one filing.
- **Searches.** Rules 2 and 6 are proved, and for rule 7, conditions leave out no filing while the switch is off. Conditions, spent filings, the three groups of results and the highlights are exactly as described. So the deadline filter never hides a would-be match whose deadline is missing, though it can hide a near miss. In a match, each Some, All and deadline filter highlights a filing.
- **Answers.** Each condition, deadline filter and Gaps choice gets an answer, which counts as met exactly when the family meets it. For rule 8, a condition's answer has a line for each spent application that it ignores, and never counts a country as empty when it has a filing.
- **Gaps.** Rules 4 and 5 are proved. A search, or several together, finds exactly the gaps described, each once, with its routes, outlook and date. The Gaps choice is met as described. A sheet's table loses and adds none, and is in order of outlook and date.
- **Deadlines.** For rule 3, only a recorded date meets a window, and a filing is flagged exactly when it has a missing deadline. The finder's deadline for a family is chosen as described. A listed family comes with its overdue, next and missing deadlines. Its text has a line for each, and an answer's sentence has all its cautions.
- **Ticks.** For rule 9, a new tick keeps all its family's filings, and dividing ticks among a new docket's families loses none from any sheet. The list has exactly the families that the ticks list. A tick has a notice if it lists none, each notice is for such a tick, and Dismiss forgets only those.
- **Sheets.** For rules 10 and 11, a family goes whole to each of its clients' sheets that it wasn't removed from, and to no other. It's held back exactly when it has other clients' filings, and no saved inclusion on that sheet names them all. Including changes nothing for another family or sheet, and ticking includes nothing.

The rest is only tested:

- **Reading a docket.** Tests check its other refusals, that a good one opens, a number's country, whether two spellings are one number or one client, and what stands in for blank cells.
- **The question.** Tests check today's date, the search in the address, and that a family's entry answers the question that it was ticked under.
- **The clerk's choices.** Tests check that ticking, Add all, Include, Remove and Undo do what they say and are saved, that only Include makes an inclusion, and that a lapsed one stays lapsed. They also check that clients' choices are kept apart, that the list catches up with a new docket, and how a family's parts are removed and join again.
- **All wording.** That includes the filings and cautions that an answer cites, which condition a near miss fails, and which doubt a family is in.
- **All that's drawn, copied, downloaded or printed.** That includes rule 12, double clicks, the counts of gaps, the order of ties, and **that a held-back family and the notices stay off a sheet.**

The tests compare searches, outlooks and the client list with slow models, read generated dockets and the screens back, and run the example above. test/paper.mjs prints trees of about a hundred shapes, and compares the paper with the screen.

## For programmers

    stet test           # needs Chromium
    stet test --scripts # also prints the built site, and reads the PDFs back
    stet prove
    stet release        # writes site/dist

Serve site/dist at the top of a site that answers unknown paths with index.html.

In site/src, portfolio.stet and client_list.stet hold what's saved, and views/ has the screens. The rules are in rules/, which has no vars or views. These are its main modules, in the order that a docket goes through them:

| Job | Start with |
|-|-|
| Reading a docket | docket, cells, numbers, lookalikes |
| Making families | merging, kinship, family |
| Searching | question, search, condition, deadlines, gaps, spent |
| Keeping the client list | ticks, saved_tick, listing, following |
| Writing a sheet | entries, findings, sheets, report, wording |

A spec function or a slow model repeats its rule on purpose, so never merge one with the code that it checks. Before you add a control that removes something, read views/double_click.stet.

The page uses Stet's look, data_table, zoomable, tabs, toasts, tooltips, uploads and icons. It leaves these:

- **tree_view,** since a filing can have several parents, and an outline allows one.
- **MultiSelect** and **combobox,** since a dozen countries are quicker to tick when they're all in view, and most of the rest have only a code to suggest.
- **panes,** since the search form needs only one width, and **dialog,** since removals from a sheet have Undo.
- **data_table** for a tree's printed list, since that's only on paper, and its lines have to wrap.
