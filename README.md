# Patent Families With Gaps

Which inventions are granted in one country, pending in another and missing from a third? This page groups patent filings into families, and filters whole families by what some, all or none of their members have done. It runs in the browser with no server, and comes with 168 made-up filings. It's written in Stet, whose pages are experimental and have been tried mostly in Chromium.

    stet run --watch    # serves it, and prints the address
    stet test           # needs Node 22.15 or later, and Chromium
    stet test --scripts # also prints the built site, and reads the PDFs back
    stet prove
    stet release        # writes site/dist

Serve site/dist at the top of a site that answers unknown paths with index.html.

## Using it

- **Finder.** Tick countries and statuses, and mark each condition Some, All or None. Any country can be added to a condition by its code, though nothing was filed there. Narrow by client, by deadline or by the outlook of a gap, and choose whether to ignore spent applications. Each result has a mark for every filing, and a box for each gap that you asked for. If the countries don't fit, they scroll sideways between the invention and its deadline. Families that fail just one condition are listed apart. The search is in the address, so you can bookmark it, and a link whose conditions, deadline choice, Gaps choice or switch are damaged is refused.
- **A family.** Click a title for its tree, with the filings that met the search in yellow. On a phone, a tree starts at full size on its first highlighted filing, and Show all fits it in. Each gap has its outlook and every reason for it. A None gets a caution if a pending PCT application or a live European one may fill it. Reasons and cautions are here and on the sheet.
- **Client list.** Tick results, and they're written up on a sheet for each client, to copy, download or print. A tick belongs to the question that you asked, so one family can be listed with several answers. If the saved list can't be read, its screen says so, and the next tick starts a new one.
- **Records.** Look up any filing, by any spelling that a docket reads as its number, or open a CSV docket of your own. That and the client list stay in the browser. Opening another docket, or going back to the sample, discards the page's copy of yours, with no Undo.

A double click on anything that removes acts once. That includes a family's tick, but a tick in the search form is a plain checkbox.

**The treaty lists haven't been checked against the official ones.** The outlooks and cautions rely on two in site/src/rules/countries.stet. The list of states outside the PCT has only the larger ones, and other regional patents, such as the Eurasian, give no caution and cover no gap.

**Take care with what goes in a docket:**

- **Only application numbers will do.** A patent's or a publication's number can be taken for an unrelated application's, as “US 10,123,456” is for “US 10/123,456”, and join two families.
- **A date inside an action isn't a deadline.** “Reply 20 Jan 2027, Fee @ 2027-09-01” is one deadline, in September, and isn't flagged. Give each its own @, with semicolons between them.
- **One national phase date counts for every country** that the PCT reaches. A date that's meant for Europe's 31 months also makes the US Open until then.
- **Other slips in a number can still split a family,** and show a false gap. Dropped zeros do, as in “JP 2020-1234” for “JP 2020-001234”, and so can a check digit with no full stop.

## On paper

This always holds:

- A printed sheet has every filing and deadline that it has on screen.

On Letter and A4, a sheet or a family's page prints each tree whole, however it was zoomed, with its numbers in 5 points or more. A tree that's over 5 cards wide or 13 tall is printed as a list of its filings and their links, with the same statuses, dates and highlights. So is one that has a number too long for its card.

## Gaps that can still be filled

A **gap** is a country that a None names, and in which the family has no filing, or only spent ones that the search ignores. These always hold:

- A gap is Open only by the recorded date, not yet past, of a route into that country. No date is ever worked out.
- A gap with a route, dated or not, is never "No route on record".
- With Gaps at Any, outlooks have no say in which families are found.

There are two kinds of **route**. A route's date is the earliest of those recorded, even if it's past, and it may have none.

| Route | Reaches | Dated by deadlines whose action contains |
|-|-|-|
| A pending PCT application | where the PCT does | "national phase" or "national stage" |
| A priority right. A filing of any status has one if it has such a deadline, or if it links to nothing and was filed at most 366 days ago | everywhere | "priority year" |

**Only these words are understood,** in capitals or not. "30-month deadline" or "Paris Convention date" dates no route. They count wherever they stand, so "International phase" on a pending PCT application does date one.

A gap's **outlook** is the first of these that applies:

1. **May be covered:** a live European filing reaches the country, or the family links to an application there that has no row.
2. **Open:** a route's date is today or later. The earliest such date is the gap's.
3. **Check:** a route's date is missing or past, or the family links to a PCT or European application that has no row and would reach the country.
4. **No route on record.**

The **Gaps** choice asks for an outlook, or for an Open gap that's closing in 30, 60, 90 or 180 days, both ends included.

- A match or a near miss needs one gap that meets it. The routes of each such gap are highlighted, and so are the live European filings that reach it. Any highlights nothing.
- Under Open or Closing, a family that has no such gap but has a Check one is in doubt. "Can't be ruled out" has the families that are in doubt on Gaps, deadlines or both, and meet the rest of the search. It says which.
- It's ignored while no None names a country. It then stays in the form and the address, but is no part of the heading or a tick's question. Old links and ticks mean Any.
- The finder counts all the gaps of the matches, including those that don't meet the choice.

A sheet opens with a table of its families' gaps, each once. Open ones come first, soonest first, then Check, May be covered and No route on record. Ties keep the sheet's order, and then the finder's order of countries. The table is printed and copied too, and the CSV's last column has each family's gaps.

## Spent applications

Provisionals and PCT applications are meant to expire. A filing is **spent** when it's expired, another filing links to it, and either it's a PCT application or its Kind begins with "provisional", in capitals or not. **No other Kind is understood,** so "US provisional" isn't one. The switch **Ignore spent applications** is off at first. These always hold:

- With the switch off, a spent application counts like any other filing, in every search and on every sheet.
- A client is never told that a country has no filing on record when it has a spent one. That application is named, as spent.

While the switch is on:

- Conditions go by a family's other filings, so a spent application neither meets nor spoils a Some, All or None. If links run in a circle and leave no other filing, the family meets no All.
- A country whose only filings are spent is a gap if a None names it, with an outlook like any other.
- **A spent application can still be a route,** by a priority right, since a gap with a route is never "No route on record". Its links still count too, and so do its client and its deadlines. So it can be highlighted as a route or for a deadline, but never for a condition.
- The finder fades spent applications' marks, and the legend says why.
- On a family's page and its sheet entry, copied and downloaded too, the answer to each condition and to the Gaps choice says that it ignores spent applications. A condition's answer names those in its countries. A gap names those in its country, in the sheet's table too. If one of them is a route, the gap says that it doesn't count as a filing there, and not that it's ignored.

The switch is part of the heading, the address and a tick's question, even with no conditions. Old links and ticks mean off, and an example or Clear all turns it off. A family with several ticks has the gaps that each finds by its own switch.

## From one docket to the next

This always holds:

- A ticked family stays on the list until the clerk removes it, or is told that it's gone.

When another docket is opened:

- A tick lists every family that holds any filing that its family had when it was ticked. A tick that an older page saved goes by its one filing.
- After a split, each part is listed, and can be removed alone. Earlier removals stand. If parts join again, the family is on each sheet that any of them would put it on.
- A filing that's out of the docket stays ticked, until the rest of its family has been removed.
- If none of a tick's filings is left, the client list names the family in a **notice,** which is never printed or exported. That stays until the family is back, or until **Dismiss,** which forgets the tick and has no Undo. The sample's ticks get notices too, while your own docket is open.
- A part that was listed after a split gets its own notice if it goes. So does a family whose remaining filings are all of clients whose sheets it was removed from.

## Shared families

One mistyped link can put a client's unpublished application in another's family. So these always hold:

- No sheet shows another client's filing unless the clerk included that very filing there.
- A sheet that has a family has all of it, and each filing is counted once.

A listed family whose filings name several clients is **held back** from each one's sheet: on screen, copied, downloaded and printed. A notice beside the sheet, which is never printed or exported, names the family, the other clients and their filings.

- **Include,** in the notice, puts the whole family on that sheet alone. The choice is saved, and covers only the other clients' filings that the notice named. It lapses for good if the family gains a further one, or if one of those passes to yet another client. The sheet's own client's filings, and those with no client, never lapse it. Inclusions that were saved without their filings, by an older page, have lapsed.
- **"No client"** isn't a client, so a family of Acme's with a blank Client in it goes on Acme's sheet. The sheet headed "No client" holds that family back, since it would show Acme's filings.
- **Remove** and **Empty this sheet** affect that sheet alone, held-back families included. Their notice names the client, and has Undo.
- A family stays ticked while any sheet has it or holds it back. A new tick, under any question, starts it over on every sheet. "Add all" leaves alone a family that's already ticked.

## What the brief left open

- **All** means that every filing in the ticked countries has a ticked status, *and* that each of those countries has a filing. So "all granted in Japan" isn't true of a family that never filed there.
- Ticking no countries means any country, and likewise for statuses. A condition with nothing ticked is ignored.
- **Missing from** a country means that no filing there is on record, not even an abandoned one, apart from spent ones that the search ignores. To find where nothing is alive, tick None with Granted and Pending.
- EP and WO count as countries. A European grant isn't taken to be a German one. UK is read as GB, and a code that's no country's, such as EU, is refused.
- An application that's linked to but has no row joins a family and is drawn, but isn't counted or searched.
- A number is known by its digits and Latin letters, so “JP 特願2024-1” is “JP 2024-1”. A docket that also has “JP 実願2024-1” is refused until a Latin letter tells them apart.
- A PCT number is one number whether its year has two digits or four, and with or without the zero before a five-digit serial. So “PCT/US19/26513” is “PCT/US2019/026513”. The years 78 to 99 are 1978 to 1999.
- If a filing has several rows, the last gives its status, client and other details, so **the newest row goes last**. A blank cell erases nothing, and the links and deadlines of all are kept. If two of them have different Filed dates, the docket is refused.
- A deadline is **missing** if a granted or pending filing has none, or if an action has no date.
- A past deadline stays overdue until the docket drops it, whatever the filing's status, and counts as having one.
- The deadline filter can be met by any member of the family. A window has both today and its last day in it, and overdue deadlines are a choice of their own.
- A filing that links only to itself links to nothing, and one whose Filed date is still to come was filed at most 366 days ago. So each may have a priority right.
- The sample counts from January 8, 2027, the date of its records. Your own docket counts from today. The sample's sheets and copied text say that the filings are made up.
- Names that differ only in capitals, spacing, full stops or commas are one client, in a docket or a link, and are spelled as in the first row. Any other difference makes two, even a missing space, as in “Co.,Ltd” and “Co., Ltd”.
- One bad row refuses a whole docket. That includes two links or deadlines with a comma in place of a semicolon, wherever the page can tell. It also includes a link that has no row but nearly names another number, as when a note follows it or its check digit is left off.
- A docket is also refused, with both numbers named, if two different numbers in its rows or links are the same without these: a note in round brackets, a closing kind code (A or B with one digit), and a check digit after a full stop. A saved docket that's now refused gives way to the sample, with a warning, and opening its file again says why.

## The rules, and what's proved

The rules in these tables are proved, in the named files of site/src/rules. The proofs begin once a docket has been read into rows, and don't cover the wording, the screens or the exports. They don't show that the page always finishes, or never stops with an error. What they leave out is under [What's only tested](#whats-only-tested).

### Families

These go by each number as it was read. A misspelled link that isn't refused can still split a family, and show a false gap.

| Rule | Where |
|-|-|
| Two filings are in one family exactly when a chain of links joins them, in either direction. | family, kinship, chains |
| Each filing is in exactly one family, once, however many rows repeat it. | family |
| Merging a filing's rows loses no link or deadline, and makes none up. Its status and date are its last row's. Its title, client and kind each come from the last row that has one. | merging |
| A docket never opens if two rows of one filing have different Filed dates. | docket, lookalikes |
| The applications with no row are exactly those that a family links to and has no filing for. | family |

### Searches

| Rule | Where |
|-|-|
| A condition's country and status are met by the same filing, and Some, All and None mean what's said above. An All is never met without a filing that fits it. | condition |
| The spent filings are exactly those described above. Conditions leave out just those while the switch is on, and nothing while it's off. | spent, search |
| The matches are exactly the families that meet the client, every condition, the deadline filter and the Gaps choice. | search |
| The near misses are exactly the families that fail just one of several conditions, and meet the rest of the search. | search |
| "Can't be ruled out" has exactly the families that are in doubt on Gaps, deadlines or both, and meet the rest. So the deadline filter never hides a would-be match whose deadline is missing. It can hide a near miss. | search |
| With Gaps at Any, outlooks have no say in which families are found. | search |
| A search for one client finds only families in which that client has a filing. | search |
| A filing is highlighted exactly when it meets the deadline filter, fits a Some or an All that its family meets, or is a route or a live European filing for a gap that meets the Gaps choice. An ignored spent application fits no condition. | search |
| In a match, each Some, All and deadline filter highlights at least one filing. | search |
| Each condition, deadline filter and Gaps choice gets an answer, which counts as met exactly when the family meets it. | findings |
| A condition's answer has a line for each spent application that it ignores in its countries. It never counts a country as having no filing when there's one, spent or not. | findings |

### Gaps

These take the two treaty lists as given, and those are unchecked.

| Rule | Where |
|-|-|
| A search finds a gap exactly where a None names a country in which the family has no filing, or only spent ones while the switch is on. Each gap is found once, and lists those spent applications. | search |
| Several searches of a family together have exactly the gaps that each finds by its own switch, each once. | picks |
| A gap has all its routes and other reasons, and no more. Its outlook and dates are as described above. | gaps |
| A gap is Open only by a recorded date, today or later, of a route into that country. One with a route is never "No route on record". | gaps |
| A gap meets Closing exactly when it's Open with its date in the window, both ends included. | gaps |

### Deadlines

| Rule | Where |
|-|-|
| Only a recorded date can meet a deadline window. | deadlines |
| A family's deadline is its earliest recorded date that the filter asks for, or else its earliest of all. It has none only if no date is recorded. | deadlines |
| A filing is flagged exactly when it has a missing deadline. | deadlines |

### The client list

These go by the saved ticks, removals and inclusions. That the page saves them, and brings them up to date when a docket opens, is only tested.

| Rule | Where |
|-|-|
| Ticking one family keeps every one of its filings, unless it's already ticked under that question. | listing |
| When ticks are divided among a new docket's families, each family that a tick lists keeps those filings, for the same sheets. A tick that lists none keeps all its filings. | following |
| The list has each family that holds any of a tick's filings, once, unless it's been removed from all its clients' sheets. It has no other. | picks |
| Each tick lists a family or is named in a notice, and each notice is for a tick that lists none. | following |
| Dismiss forgets just the ticks that its notice is about, and so takes no family off the list. | following |
| A listed family comes with every overdue deadline, all those on its next date, and every filing whose deadline is missing. It has no date that isn't recorded. | picks |
| A listed family goes to the sheet of each client that has a filing in it, unless it was removed there, and to no other. It's either shown whole or held back. | sheets |
| A family is held back exactly when it has other clients' filings, and that sheet has no saved inclusion that names each of them, with its client. | sheets |
| Including a family changes no choice for another family or another sheet, and ticking includes nothing. | listing |
| A sheet's table loses none of the gaps that it's given, and adds none. They're in order of outlook, with open ones soonest first. | sheets |
| A line of text is written for each deadline on a sheet, dated or missing, and an answer's sentence has all its cautions. | report |

### What's only tested

- **Reading a docket:** the CSV, its other refusals, and that a good one opens. Also a number's country, whether two spellings are one number or one client, and the title and kind of a filing whose rows have none.
- **The question:** today's date, and the search and its switch in the address.
- **Saving the clerk's choices:** that Tick, Include, Remove, Undo and starting over do what they say, that only Include makes an inclusion, that it names just the notice's filings, and that a lapsed one stays lapsed. Also that different clients' choices are kept apart, that a tick's part brings back no removed family, that parts are removed alone and join again, and that ticking several families at once is like ticking each.
- **A sheet's answers:** that a listed family gets the answers, gaps, highlights and later deadlines of the question that it was ticked under.
- **All wording:** including that a spent application is named as spent, and which answers say that they ignore those. Also the other filings that an answer cites, which cautions it gets, which condition a near miss fails, and which doubt a family is in.
- **All that's drawn, copied, downloaded or printed:** including that it's for the right family, search and client, that a notice is on screen and nowhere else, that a double click acts once, that it has every deadline, gap and caution, and **that a held-back family stays out of it**. Also the counts of gaps, the order of ties and the tree's layout.

The tests also compare searches, outlooks and the client list with slow models, read generated dockets and the screens back, and open a docket of 5,000 filings. test/paper.mjs has Chromium print trees of about a hundred shapes, and compares the paper with the screen. REVIEWS.md has what the reviews found, and which of that still stands.

## The code

site/src/rules has no vars or views. portfolio.stet and client_list.stet hold what's saved, and site/src/views has the screens.

The page uses Stet's look, data_table, zoomable, tabs, toasts, tooltips, uploads and icons. It leaves these:

- **tree_view,** since a filing can have several parents, and an outline allows one.
- **MultiSelect** and **combobox,** since a dozen countries are quicker to tick when they're all in view, and most of the rest have only a code to suggest.
- **panes,** since the search form needs only one width, and **dialog,** since removals from a sheet have Undo.
- **data_table** for a tree's printed list, since that's only on paper, and its lines have to wrap.
