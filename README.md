# Patent Families With Gaps

Which inventions are granted in one country, pending in another and missing from a third? This page groups patent filings into families, and filters whole families by what some, all or none of their members have done. It runs in the browser with no server, and comes with 168 made-up filings. It's written in Stet, whose pages are experimental and have been tried mostly in Chromium.

    stet run --watch    # serves it, and prints the address
    stet test           # needs Node 22.15 or later, and Chromium
    stet prove
    stet release        # writes site/dist

Serve site/dist at the top of a site that answers unknown paths with index.html.

## Using it

- **Finder.** Tick countries and statuses, and mark each condition Some, All or None. Narrow by client or by deadline. Each result has a mark for every filing, and a dashed box for each gap that you asked for. Families that fail just one condition are listed apart. The search is in the address, so you can bookmark it.
- **A family.** Click a title for its tree, with the filings that met the search in yellow. A gap gets a caution if a pending PCT application or a live European one may fill it.
- **Client list.** Tick results, and they're written up on a sheet for each client, to copy, download or print. A tick belongs to the question that you asked, so one family can be listed with several answers.
- **Records.** Look up any filing, or open a CSV docket of your own. That and the client list stay in the browser.

## What the brief left open

- **All** means that every filing in the ticked countries has a ticked status, *and* that each of those countries has a filing. So "all granted in Japan" isn't true of a family that never filed there.
- Ticking no countries means any country, and likewise for statuses. A condition with nothing ticked is ignored.
- **Missing from** a country means that no filing there is on record, not even an abandoned one. To find where nothing is alive, tick None with Granted and Pending.
- EP and WO count as countries. A European grant isn't taken to be a German one.
- An application that's linked to but has no row joins a family and is drawn, but isn't counted or searched.
- If a filing has several rows, the last gives its status, and the links and deadlines of all are kept.
- A deadline is **missing** if a granted or pending filing has none, or if an action has no date.
- The deadline filter can be met by any member of the family. A window has both today and its last day in it, and overdue deadlines are a choice of their own.
- The sample counts from January 8, 2027, the date of its records. Your own docket counts from today.
- A family whose filings name several clients goes, whole, on the sheet of each.

## The rules, and what's proved

These are proved for any rows, in site/src/rules.

| Rule | Where |
|-|-|
| Two filings are in one family exactly when a chain of links joins them, in either direction. | family, kinship, chains |
| Each filing is in exactly one family, once, however many rows repeat it. | family |
| Merging a filing's rows loses no link or deadline, and makes up no link, deadline or status. | merging |
| A condition's country and status are met by the same filing, and Some, All and None mean what's said above. | condition |
| The matches are exactly the families that meet the client, every condition and the deadline filter. | search |
| A gap is never found in a country where the family has a filing. | search |
| Only a recorded date can meet a deadline window, or be chosen as a family's deadline. | deadlines |
| A filing is flagged exactly when a deadline of its is missing. | deadlines |
| A missing deadline never makes a family vanish from a search by deadline. It's a match, or is set aside as "Can't be ruled out". | search |

The rest is only tested: reading the CSV, telling that two spellings are one number, which row's status wins, the search in the address, which filings are highlighted, the near misses, the wording and cautions, the tree's layout, the client list and its exports, and all that the screens draw. The tests compare searches with a slow model, read the screens back, and open a docket of 5,000 filings.

## The code

site/src/rules has no vars or views. portfolio.stet and client_list.stet hold what's saved, and site/src/views has the screens.

The page uses Stet's look, data_table, zoomable, tabs, toasts, tooltips, uploads and icons. It leaves these:

- **tree_view,** since a filing can have several parents, and an outline allows one.
- **MultiSelect,** since a dozen countries are quicker to tick when they're all in view.
- **panes,** since the search form needs only one width, and **dialog,** since removals have Undo.
