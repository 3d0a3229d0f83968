# Reviews

## 2027-01-08, of de53a6a

Three bugs, each seen in the built page in Chromium.

**Tried:** the ticket's searches of the sample, damaged links, and odd, doubled and cut dockets. 320 random searches of 8 random dockets all agreed with a separate model, under all three headings. I also tried changing the docket after ticking, two tabs, Undo, reloads, two time zones, full storage (the page warns), copying, downloading and printing. With 20,000 filings, no step took over 5 s. I didn't try a phone or another browser.

Rows below go under `Number,Title,Client,Kind,Status,Filed,Earlier,Deadlines`.

### Bugs, worst first

**1. A link with the wrong check digit splits a family, and the client is told of a false gap.**

    EP 18837778.2,Sail,Acme,,granted,2018-02-23,,Fee @ 2027-05-01
    "US 16/221,665",Sail,Acme,,granted,2019-02-19,EP 18837778.3,Fee @ 2027-05-01

- Input: open that, search None, US, and add all to the client list.
- Right: the docket is refused. README.md refuses "a link that has no row but nearly names another number". The page does refuse the link `EP 18837778`, and these same two numbers as rows.
- Seen: it opens as two families. Acme's copied text says of Sail "No filing on record in the US" and "Gap in the US: No route on record", with no caution, though Sail is granted there.
- These also open as two families, with a false gap. The first three have slips that README.md names, a note or a check digit left off.
  - The row `EP 18837778.2`, and the link `EP 18837778 (parent)`.
  - The row `CN 2018800152003`, and the link `CN 201880015200`.
  - The links `US 62/810,909 (provisional)` and `US 62/810,909 (priority)` in two filings, where that application has no row.
  - The row `EP 3456789 B1`, and the link `EP 3456789 A1`.

**2. A ticked family drops off the client list, without a word, when its earliest filing changes.**

    "US 63/100,200",Sail,Acme,Provisional,expired,2024-01-10,,
    EP 25100200.1,Sail,Acme,,pending,2025-01-06,"US 63/100,200",Reply @ 2027-01-20

- Input: open that, and tick Sail under None, JP. Then open it again without the expired provisional's row, as a docket that drops dead cases would be.
- Right: Sail stays on Acme's sheet, or the clerk is told that it went. It's still in the records, the clerk didn't remove it, and README.md says that the client list has each picked family.
- Seen: "Nothing is on the list yet". If other families are listed, the sheet just lacks Sail and its reply, due in 12 days.
- The same happens when the earliest filing's number is corrected, and when a mistyped link is mended, as the held-back notice advises. I ticked Acme's Sail while it wrongly linked to Brill's older Keel. Once the link was gone, Acme had no sheet, and Brill's had Keel.

**3. A tree that was zoomed on screen is cut off on the printed sheet.**

- Input: in the sample's first search, tick the bubble curtain. On the client list, press Zoom in twice, and print.
- Right: the whole tree, as a phone's enlarged tree is printed. README.md says "A sheet that has a family has all of it".
- Seen, in the PDF: the tree is one corner of one card, "Filed Aug 4, 2022". None of its six numbers is in it, nor any highlight.

### For the owner to decide

I saw each of these. Each follows README.md or a ticket, or is a gap that was already known, but could hurt a client.

1. **An inclusion covers the other client's later filings too.** Include an Acme and Brill family on Acme's sheet. Then open a docket in which another of Brill's applications links to it by mistake. That one goes on Acme's sheet with no notice. Should an inclusion lapse when the family gains another client's filing?
2. **One national phase date opens every country.** A pending PCT application has only "National phase EP (31 months)", due in 20 days. The client is told that the US is Open until then, though a 30-month limit has passed. The gap's reason drops the action's words.
3. **The short list of states outside the PCT gives false Opens.** That same application makes ET, LB, MM and NP Open. From memory, none has joined. A granted Eurasian patent leaves RU at "No route on record", with no caution.
4. **A provisional with no row hides a closing gap.** A pending PCT application has its national phase in 10 days, and links to US 63/100,200, which has no row. The US is "May be covered". So under None, US and Closing in 30 days, the family is under no heading, even with the switch on.
5. **A spent application can open a gap that says it ignores it.** Give a spent US provisional "Priority year ends" in 25 days. With the switch on, the sheet says "Gap in the US: Open until 2027-02-02. US 63/100,200 is spent, so this gap ignores it. Priority year of US 63/100,200: 2027-02-02." The ticket has gaps go by the other filings, and README.md keeps this route.
6. **Leading zeros matter outside the PCT.** The link `JP 2020-1234` misses the row `JP 2020-001234`, with a false gap as in bug 1. And rows for `BR 112019012345-6` and `BR 112019012345` are two filings, since that check digit follows a hyphen.
7. **A link that's cut between its parts runs another search.** `?ask=some.US.granted_none` finds all 19 families granted in the US, and `?ask=none.US&spen` has the switch off. The heading does show the search that ran.
8. **Records doesn't find a number in its other form.** In the sample, `PCT/US25/33564` and `UK 2612365.3` find nothing, though both are there.
9. **The CSV from a sample sheet doesn't say that it's made up,** as the sheet and its text do.
