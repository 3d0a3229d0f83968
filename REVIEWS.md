# Reviews

Bugs 2 to 5 have since been mended, and so has bug 1 for notes, kind codes and check digits after a full stop. Its other inputs can still split a family, as README.md warns. Questions 1, 5, 8, 11 and 12 led to changes, and so did the first half of 14. On the rest, the owner has chosen to leave the page as it is, and README.md warns of 2, 6, 10 and 13.

## 2027-01-08, of de53a6a

Three bugs, each seen in the built page in Chromium.

**Tried:** the ticket's searches of the sample, damaged links, and odd, doubled and cut dockets. 320 random searches of 8 random dockets all agreed with a separate model, under all three headings. I also tried changing the docket after ticking, two tabs, Undo, reloads, two time zones, full storage (the page warns), copying, downloading and printing. With 20,000 filings, no step took over 5 s. I didn't try a phone or another browser.

Rows below go under `Number,Title,Client,Kind,Status,Filed,Earlier,Deadlines`.

### Bugs, worst first

**1. A link with the wrong check digit splits a family, and the client is told of a false gap.**

    EP 18837778.2,Sail,Acme,,granted,2018-02-23,,Fee @ 2027-05-01
    "US 16/221,665",Sail,Acme,,granted,2019-02-19,EP 18837778.3,Fee @ 2027-05-01

- Input: open that, search None, US, and add all to the client list.
- Right: the docket is refused. README.md refuses "a link that has no row but nearly names another number". The page does refuse the link `EP 18837778`, and these same two numbers as rows.
- Seen: it opens as two families. Acme's copied text says of Sail "No filing on record in the US" and "Gap in the US: No route on record", with no caution, though Sail is granted there.
- These also open as two families, with a false gap. The first three have slips that README.md names, a note or a check digit left off.
  - The row `EP 18837778.2`, and the link `EP 18837778 (parent)`.
  - The row `CN 2018800152003`, and the link `CN 201880015200`.
  - The links `US 62/810,909 (provisional)` and `US 62/810,909 (priority)` in two filings, where that application has no row.
  - The row `EP 3456789 B1`, and the link `EP 3456789 A1`.

**2. A ticked family drops off the client list, without a word, when its earliest filing changes.**

    "US 63/100,200",Sail,Acme,Provisional,expired,2024-01-10,,
    EP 25100200.1,Sail,Acme,,pending,2025-01-06,"US 63/100,200",Reply @ 2027-01-20

- Input: open that, and tick Sail under None, JP. Then open it again without the expired provisional's row, as a docket that drops dead cases would be.
- Right: Sail stays on Acme's sheet, or the clerk is told that it went. It's still in the records, the clerk didn't remove it, and README.md says that the client list has each picked family.
- Seen: "Nothing is on the list yet". If other families are listed, the sheet just lacks Sail and its reply, due in 12 days.
- The same happens when the earliest filing's number is corrected, and when a mistyped link is mended, as the held-back notice advises. I ticked Acme's Sail while it wrongly linked to Brill's older Keel. Once the link was gone, Acme had no sheet, and Brill's had Keel.

**3. A tree that was zoomed on screen is cut off on the printed sheet.**

- Input: in the sample's first search, tick the bubble curtain. On the client list, press Zoom in twice, and print.
- Right: the whole tree, as a phone's enlarged tree is printed. README.md says "A sheet that has a family has all of it".
- Seen, in the PDF: the tree is one corner of one card, "Filed Aug 4, 2022". None of its six numbers is in it, nor any highlight.

### For the owner to decide

I saw each of these. Each follows README.md or a ticket, or is a gap that was already known, but could hurt a client.

1. **An inclusion covers the other client's later filings too.** Include an Acme and Brill family on Acme's sheet. Then open a docket in which another of Brill's applications links to it by mistake. That one goes on Acme's sheet with no notice. Should an inclusion lapse when the family gains another client's filing?
2. **One national phase date opens every country.** A pending PCT application has only "National phase EP (31 months)", due in 20 days. The client is told that the US is Open until then, though a 30-month limit has passed. The gap's reason drops the action's words.
3. **The short list of states outside the PCT gives false Opens.** That same application makes ET, LB, MM and NP Open. From memory, none has joined. A granted Eurasian patent leaves RU at "No route on record", with no caution.
4. **A provisional with no row hides a closing gap.** A pending PCT application has its national phase in 10 days, and links to US 63/100,200, which has no row. The US is "May be covered". So under None, US and Closing in 30 days, the family is under no heading, even with the switch on.
5. **A spent application can open a gap that says it ignores it.** Give a spent US provisional "Priority year ends" in 25 days. With the switch on, the sheet says "Gap in the US: Open until 2027-02-02. US 63/100,200 is spent, so this gap ignores it. Priority year of US 63/100,200: 2027-02-02." The ticket has gaps go by the other filings, and README.md keeps this route.
6. **Leading zeros matter outside the PCT.** The link `JP 2020-1234` misses the row `JP 2020-001234`, with a false gap as in bug 1. And rows for `BR 112019012345-6` and `BR 112019012345` are two filings, since that check digit follows a hyphen.
7. **A link that's cut between its parts runs another search.** `?ask=some.US.granted_none` finds all 19 families granted in the US, and `?ask=none.US&spen` has the switch off. The heading does show the search that ran.
8. **Records doesn't find a number in its other form.** In the sample, `PCT/US25/33564` and `UK 2612365.3` find nothing, though both are there.
9. **The CSV from a sample sheet doesn't say that it's made up,** as the sheet and its text do.

## 2027-01-08, second review, of bd04db1

Two more bugs, each seen in the built page in Chromium 156. The code hasn't changed since the first review, so its bugs stand, and the numbers here go on from its.

**Tried,** where the first review didn't:

- Printing tall and long families, on Letter and A4, in dark mode, and with Undo on screen.
- Double clicks, several Undos at once, Back, and changing the search while on a later page of results.
- Inclusions and removals through three dockets, as a client leaves, comes back or buys the family.
- Odd headers, separators, years, titles and client names, and five browser languages.
- All four screens at a phone's size.
- A sheet with 1,495 gaps, which had them all, and 10,000 ticked families of 1,500 clients. The slowest step was opening one sheet of 3,000 families, in 8 s.

I didn't try a real phone or another browser.

### Bugs, worst first

**4. A tall family loses filings on the printed sheet, and can lose its deadlines, with no zooming.**

    PCT/US2019/026513,Sail,Acme,,expired,2019-04-01,,
    US 2020100,Sail,Acme,,granted,2020-10-01,PCT/US2019/026513,Fee @ 2027-09-01
    ZA 2020100,Sail,Acme,,granted,2020-10-01,PCT/US2019/026513,Reply @ 2027-01-20
    US 17300001,Keel,Acme,,granted,2021-01-01,,Fee @ 2027-02-01

- Input: before the ZA row, repeat Sail's US row for CA, MX, BR, EP, GB, DE, FR, IT, ES, NL, CH, SE, FI, CN, KR, IN, AU and NZ. That makes 20 national filings. Open it, add all under None, JP, and print the sheet on Letter paper.
- Right: all 21 of Sail's filings, and "Reply for ZA 2020100", due in 12 days. README.md says "A sheet that has a family has all of it".
- Seen, in the PDF: one page is an empty frame, and the tree then stops after NL. Nine filings are missing. **The reply is nowhere on the paper,** so Sail seems to have nothing due until September. The heading "2. Keel" is hidden too, so Keel's gap and fee read as Sail's.
- Eight national filings print whole. **With nine, the frame is empty, and no card is printed.** With twelve, three are printed, or two on A4. A family's own page is cut in the same way.
- The copied text has the reply, and so does the paper with Show trees off. No family in the sample is tall enough to show this.

**5. A double click on "Empty this sheet" empties the next client's sheet too.**

- Input: in the sample, add all under None, JP. On the client list, double-click "Empty this sheet" on Halyard Marine's.
- Right: Halyard Marine's six families go, and no others. README.md says that it affects "that sheet alone". A double click on Include or Remove does act just once.
- Seen: Kiln & Coil's four families go as well. Two notices say "Removed 6 families from that sheet" and "Removed 4 families from that sheet", and neither names a client. Each has an Undo that works, but they're gone after about 10 s, and the ticks with them.
- In the first search, a double click on condition 1's × likewise removes conditions 1 and 2.

**More inputs for bug 1.** Each of these also opens as two families, with a false gap:

- The row `US 62/810,909`, and the link `No. 62/810,909`, whose "No" is Norway's code.
- The row `WO US2019/026513`, and the link `PCT/US2019/026513`.

### For the owner to decide

I saw each of these. README.md allows each, or says nothing, but it could hurt a client.

10. **A date inside an action can hide a deadline, with no flag.** `Reply 20 Jan 2027, Fee @ 2027-09-01` and `Reply 2027-01-20 and fee @ 2027-09-01` are each read as one deadline, in September. Under Next 30 days, the family is neither a match nor in "Can't be ruled out". Should an action that has a date in it be flagged?
11. **Two rows of one filing count twice if one has a suffix.** A pending `EP 3456789 A1` and a granted `EP 3456789 B1`, with one title and Filed date, are two families. None, EP, Granted then finds one of them. With `US 17/204,118` and `US 17/204,118 (granted)`, the client is told "Nothing granted in the US". Should these be refused, as check digits are?
12. **An inclusion outlives the client that it was made for.** Include an Acme and Brill family on Acme's sheet, and then open a docket without Brill's filing. In a third docket, a different application of Brill's links to the family by mistake. It goes on Acme's sheet with no notice, though the family has just gained a client. This goes with question 1.
13. **A US patent's number can be taken for an application's.** The link `US 10/123,456`, which has no row, joins the unrelated row `US 10,123,456`. The client is told that a Japanese filing's invention is granted in the US. Should Records say that only application numbers will do?
14. **Some prints can't be read in full.** A chain of 12 continuations is shrunk to one thin line of cards on the sheet. The finder, printed from the browser with 40 countries, loses the last of them and its Deadline column.
